import random
import ./catalog { products_in }
import ./plain_files { look_alikes }
import ./runs { refusal }
import ./samples
import ./sheet { Mistake }

// Reads two products that differ only in one column, and says whether the first is the better.
fn first_is_better(column: Str, first: Str, second: Str) -> Bool {
  found = products_in("product,price,floor,{column}\na,1,0,{first}\nb,1,0,{second}\n")
  found[0].is_better_than(found[1])
}

test "a column's mark says which way is better" {
  expect first_is_better("ram+", "16", "8") and not first_is_better("ram+", "8", "16")
  expect first_is_better("kg-", "1.25", "1.3") and not first_is_better("kg-", "1.3", "1.25")
  expect first_is_better("touch+", "Yes", "no")
  expect not first_is_better("kg-", "1.30", "1.3")
  expect first_is_better("cold-", "-9223372036854.775808", "9223372036854.775807")
}

test "products that differ in a column that must match aren't compared" {
  expect first_is_better("ram+,os=", "16,Linux", "8,linux")
  expect not first_is_better("ram+,os=", "16,Linux", "8,Mac")
  expect not first_is_better("ram+,os=", "8,Linux", "16,Mac")
  expect not first_is_better("ram+,os=", "8,Linux", "8,Linux")
}

test "labels that read the same match" {
  expect first_is_better("ram+,kind=", "16,TÉLÉVISEUR", "8,Téléviseur")
  expect first_is_better("ram+,kind=", "16,Caf\u{e9}", "8,Cafe\u{301}")
  expect first_is_better("ram+,os=", "16,Mac\u{a0}OS", "8,Mac OS")
  expect first_is_better("ram+,os=", "16,\u{200e}Linux", "8,Linux")
  expect first_is_better("ram+,kind=", "16,\u{149} Tas", "8,\u{2bc}N TAS")
}

// A reader would tell any two of these apart, and none is a placeholder.
const labels: List<Text> = [
  "Mac OS",
  "MacOS",
  "Café crème",
  "Cafe creme",
  "Ноутбук 15",
  "Ноутбук 1 5",
  "Οθόνες",
  "노트북",
  "NA",
  "none",
  "N / A",
  "N/A 2",
  "#NA",
  "unknöwn",
  "T B D",
  "??",
  "--",
  "-1",
  "Men's",
  "Mens",
  "wi-fi",
  "wifi",
  "wi fi",
  `13"`,
  "13'",
  "13''",
  "13",
]

// Types a label in one of the ways that leave it reading the same.
fn respelled(edit rng: random.Rng, label: Str) -> Text {
  var text = ""
  for c in label.chars {
    spellings = if c == ' ' {
      List<Text>() + [" ", "  ", "\t", "\u{a0}", "\u{202f}", "\u{3000}"]
    } else if look_alikes.first_where(marks => marks.contains("{c}")) is some(alike) {
      alike.char_list().map(mark => "{mark}")
    } else {
      List<Text>() + [unicode.lower("{c}"), unicode.upper("{c}"), unicode.nfd("{c}")]
    }

    text.add(spellings[rng.below(spellings.size)])
    if rng.below(8) == 0 {
      text.add(["\u{ad}", "\u{200b}", "\u{200f}", "\u{0}"][rng.below(4)])
    }
  }

  text
}

fn quoted(cell: Str) -> Text { `"` + cell.replace(`"`, `""`) + `"` }

test "products are compared just if their labels read the same, however they're typed" (seed: u64) {
  var rng = random.new(seed)
  chosen = List.filled_by(16, _ => labels[rng.below(labels.size)])
  var text = "product,price,floor,ram+,kind=\n"
  for p, label in chosen {
    text.add("p{p},1,0,{p},{quoted(respelled(edit rng, label))}\n")
  }

  found = products_in(text, 1 + rng.below(500))
  for a in 0..found.size {
    for b in 0..a {
      expect found[a].is_better_than(found[b]) == (chosen[a] == chosen[b])
    }
  }

  expect found == plain_files.read_products(text)
}

test "two marks read the same just if they're listed together" {
  marks = (look_alikes.join("") + "`´ʹʻ‚‛„\u{201f}‴\u{2035}⁃«»﹣－＇\u{ff02}_~").char_list()
    .map(mark => "{mark}")
  var text = "product,price,floor,ram+,kind=\n"
  for p, mark in marks { text.add("p{p},1,0,{p},{quoted("a{mark}b")}\n") }
  found = products_in(text)
  for a in 0..found.size {
    for b in 0..a {
      expect found[a].is_better_than(found[b])
        == look_alikes.any(alike => alike.contains(marks[a]) and alike.contains(marks[b]))
    }
  }
}

test "curly quotes and dashes differ from plain ones in names and numbers" {
  start = "product,price,floor,ram+\n"
  expect products_in("{start}Men's,1,0,8\nMen\u{2019}s,1,0,8")[1].name == "Men\u{2019}s"
  expect refusal("{start}a,1,0,{each("\u{2014}", "\u{2212}1")}").starts_with("2: ram+ is")
}

test "a label that can't be seen is refused" {
  expect catalog.read("product,price,floor,ram+,os=\na,1,0,8,\u{200e}\n") fails Mistake {
    line: 2,
    ..,
  }
}

test "a blank is missing, and not zero" {
  column = each("ram+,disk+", "ram+,kg-", "ram+,os=")
  expect not first_is_better(column, "16,", "8,1")
  expect not first_is_better(column, "16,1", "8,")
  expect not first_is_better(column, "16,", "8, ")
}

test "two products that both have N/A aren't known to match" {
  expect not first_is_better("ram+,os=", "16,N/A", "8,N/A")
}

fn in_any_case(edit rng: random.Rng, word: Str) -> Text {
  word.upper_ascii().bytes
    .map(c => if rng.below(2) == 0 { c } else { c.lower_ascii() })
    .utf8_lossy()
}

test "a placeholder in any column reads as a blank does, however it's typed" (seed: u64) {
  var rng = random.new(seed)
  var blanks = "product,price,floor,ram+,kg-,os=", filled = copy blanks
  for p in 0..12 {
    blanks.add("\np{p},1,0")
    filled.add("\np{p},1,0")
    for is_label in [false, false, true] {
      word = samples.placeholders[rng.below(samples.placeholders.size)]
      typed = if is_label { respelled(edit rng, word) } else { in_any_case(edit rng, word) }
      space = ["", " ", "\u{a0}", "\u{200b}"][rng.below(4)]
      score = rng.below(4)
      blanks.add(if score == 0 { "," } else { ",{score}" })
      filled.add(if score == 0 { ",{space}{typed}{space}" } else { ",{score}" })
    }
  }

  expect products_in(filled, 1 + rng.below(300)) == products_in(blanks)
  expect plain_files.read_products(filled) == products_in(blanks)
}

test "a placeholder means nothing in a name, a price or a floor" {
  start = "product,price,floor,ram+\n"
  for word in samples.placeholders {
    expect products_in("{start}{word},1,0,8")[0].name == word
    expect refusal("{start}a,{word},0,8").starts_with("2: price is")
    expect refusal("{start}a,1,{word},8").starts_with("2: floor is")
    expect refusal("{start},,,{word}").starts_with("2: product is")
  }
}

test "a no-break space is a space like any other" {
  expect not first_is_better("ram+,os=", "16,\u{a0}", "8,\u{a0}")
  expect first_is_better("ram+,os=", "16,Linux\u{a0}", "8,Linux")
  start = "product,price,floor,ram+\na,1,1,1\n"
  expect refusal(start + "a\u{a0},1,1,1") == `3: "a" is listed twice`
  expect refusal(start + "\u{a0},1,1,1")
    == `3: product is "", but has to be a name, without control characters`
}
