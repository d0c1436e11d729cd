import random
import ./plain_files
import ./products { Product }
import ./runs { refusal }
import ./samples
import ./sheet { Mistake }

pub fn products_in(text: Str, part_size: Size = usual_part_size) -> List<Product> {
  stock = read(text, part_size).stock
  List.filled_by(stock.size(), p => stock.product(p))
}

test "reads a sheet as a spreadsheet exports it" {
  expect products_in(
    "\u{feff}Floor, Product ,price,RAM+\r\n700,\"Air, 13\"\"\", 799.5 ,8\r\n,,,\r\n"
  ) == [Product { name: "Air, 13\"", regular: 79_950, floor: 70_000, scores: [8_000_000] }]
}

test "a mistake in the header is refused" {
  expect refusal("product,price,ram+\n") == "1: there's no column called floor"
  expect refusal("") == "1: there's no column called product"
  expect refusal("product,price,floor,os=\n")
    == "1: no column ends in + or -, so there's nothing to compare"
  expect refusal("product,price,floor,ram+,kg\n")
    == `1: the column "kg" has to end in + (more is better), - (less is) or = (must match)`
  expect read("product,price,floor,ram+,RAM+\n") fails Mistake { line: 1, .. }
}

test "a file with only CR line endings, or with empty cells above its header, is refused" {
  text = each("product,price,floor,ram+\ra,1,0,8\r", ",,,\nproduct,price,floor,ram+\na,1,0,8\n")
  expect read(text) fails Mistake { line: 1, .. }
}

test "a mistake in a row is refused with its line" {
  start = "product,price,floor,ram+\na,1,1,1\n"
  expect refusal(start + "a,1,1,1") == `3: "a" is listed twice`
  expect refusal(start + "b,9.999,1,1")
    == `3: price is "9.999", but has to be an amount in whole cents, such as 799.50. `
      + plain_files.amount_rule
  expect refusal(start + "b,1,1,8GB")
    == `3: ram+ is "8GB", but has to be a number with at most 6 decimal places, yes, no or blank`
  row = each(
    "b,1,,1",
    "b,1,-1,1",
    ",1,1,1",
    "\"b\nc\",1,1,1",
    "b\u{1b},1,1,1",
    "b,1,1",
    "\"b,1,1,1",
  )
  expect read(start + row) fails Mistake { line: 3, .. }
}

test "parts of any size give the products that the plain reader does" (seed: u64, part_size: u8) {
  var rng = random.new(seed)
  text = samples.any_files(edit rng, 1 + rng.below(60)).products
  expect products_in(text, 1 + Int(part_size) * 4) == plain_files.read_products(text)
}

test "a column keeps its scores on both sides of the most levels that fit in a byte" {
  count = each(255, 256, 257)
  rows = List.filled_by(count, n => "p{n},1,0,{n * 7 % count},{n},os{n}\n")
  text = "product,price,floor,ram+,kg-,os=\nblank,1,0,,,\n" + rows.join("")
  expect products_in(text, each(500, usual_part_size)) == plain_files.read_products(text)
}
