import ./runs { refusal }
import ./sheet { usual_part_size }

test "a column is refused at its first cell of a second kind, wherever the file is cut" {
  cells = ["", "N/A", "0", "1.3", "yes", "NO"]
  (column, part_size) = (each("ram+", "kg-"), each(1, 20, usual_part_size))
  for code in 0..cells.size.pow(4) {
    var text = "product,price,floor,{column},os=\n", kinds = Set<Int>(), first_mixed: Int? = none
    for p in 0..4 {
      chosen = code / cells.size.pow(p) % cells.size
      text.add("p{p},1,0,{cells[chosen]},{cells[2 + p]}\n")  // Labels can be of both kinds.
      if chosen >= 2 { kinds.add(chosen / 2) }
      if kinds.size == 2 and first_mixed is none { first_mixed = p + 2 }
    }

    answer = refusal(text, part_size: part_size)
    if first_mixed is some(line) {
      expect answer.starts_with("{line}: {column} is") and answer.ends_with("can't be mixed")
    } else {
      expect answer == "accepted"
    }
  }
}
