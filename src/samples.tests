// Products, terms and files for the tests of several modules.
import csv
import random
import ./compare { GradeLimit }
import ./lineup { Lineup }
import ./money { Cents }
import ./names { Names }
import ./products { Product }
import ./stock { Respect, Stock }
import ./terms { Terms }

// Returns a product for a test in which only its scores matter.
pub fn scoring(scores: List<Int?>) -> Product {
  Product { name: "p", regular: 0, floor: 0, scores }
}

pub fn lineup_of(products: [Product], grade_limit: GradeLimit = compare.max_grades) -> Lineup {
  var names = Names()
  for product in products { names.push(product.name) }
  respects = List.filled_by(products.first()?.scores.size else 0, k => {
    levels = Set.of(products.filter_map(product => product.scores[k])).keys().sorted()
    ranks = products.map(
      product => u32(levels.count(level => product.scores[k] is some(score) and level <= score))
    )
    Respect(levels, ranks, must_match: false)
  })

  stock = Stock {
    names,
    regular: products.map(product => product.regular),
    floors: products.map(product => product.floor),
    respects,
  }

  Lineup(stock.select(stock.in_order()), grade_limit)
}

// Each of the products is better than the one before.
pub fn ladder(count: Size) -> Lineup { lineup_of(List.filled_by(count, i => scoring([i]))) }

// Scores come from few values, so that ties, twins and long chains are all common.
pub fn any_products(edit rng: random.Rng, count: Size) -> List<Product> {
  width = 1 + rng.below(if rng.below(4) == 0 { 20 } else { 4 })
  levels = 2 + rng.below(9)
  missing_in_20 = rng.below(3)
  var found = List<Product>()
  for number in 0..count {
    var scores = List<Int?>()
    quality = rng.below(levels)
    for _ in 0..width {
      // With many respects, scores have to go together, or no product would be better than another.
      score = if width > 4 { quality + rng.below(3) } else { rng.below(levels) }
      scores.push(if rng.below(max(20, 5 * width)) < missing_in_20 { none } else { score - 3 })
    }

    found.push(Product { ..scoring(scores), name: "p{number}" })
  }

  found
}

// One product in `lock_odds` is locked, and one in `floor_odds` has a floor.
pub fn any_terms(
  edit rng: random.Rng,
  count: Size,
  amounts: [Cents],
  lock_odds: Int,
  floor_odds: Int = 3,
) -> List<Terms> {
  var terms = List<Terms>()
  for _ in 0..count {
    floor = if rng.below(floor_odds) == 0 { amounts[rng.below(amounts.size)] } else { 0 }
    price = amounts[rng.below(amounts.size)]
    terms.push(Terms { price, floor, is_locked: rng.below(lock_odds) == 0 })
  }

  terms
}

pub fn amounts_below(limit: Size) -> List<Cents> { List<Cents>.filled_by(limit, cents => cents) }

pub const offers_header = "promotion,product,from,to,deal,locked\n"

// The text of a products file and of an offers file.
pub data Files { products: Text, offers: Text }

fn one_of(edit rng: random.Rng, choices: [Str]) -> Text { choices[rng.below(choices.size)] }

// Names are of many lengths, and some need quotes.
fn any_name(edit rng: random.Rng, stem: Str, is_tidy: Bool) -> Text {
  match rng.below(12) {
    0 => "{stem} {"x".repeat(rng.below(150))}y"
    1 => "é{stem}"
    2 if not is_tidy => "\"{stem}, 13\"\"\""
    else => stem
  }
}

pub const placeholders: List<Text> = ["N/A", "#N/A", "unknown", "TBD", "?", "-"]

fn any_cell(edit rng: random.Rng, column: Str, levels: Int) -> Text {
  if rng.below(40) == 0 { return one_of(edit rng, ["", " "]) }
  if rng.below(40) == 0 { return placeholders[rng.below(placeholders.size)] }
  if column.ends_with("=") {
    return one_of(edit rng, ["a", "A", "b", "c", "d"][..levels.clamp(2, 5)])
  }

  if column is "touch+" | "fan-" { return one_of(edit rng, ["yes", "YES", "no", "No"]) }
  if rng.below(10) == 0 { return one_of(edit rng, ["-1", " 1.5", "2e0", "1.000001"]) }

  "{rng.below(levels)}"
}

// Every character that the library calls blank.
pub const spaces: List<Text> =
  List.filled_by(0x10000, code => "{Char.of(u32(code)) else 'x'}").filter(text => text.is_blank())

fn any_deal(edit rng: random.Rng, dollars: Int) -> Text {
  if rng.below(10) == 0 {
    words = one_of(edit rng, ["raised to ", "Raised \u{a0}TO\t"])
    return "{words}{dollars + rng.below(dollars / 8 + 2)}.50"
  }

  match rng.below(4) {
    0 => "{rng.below(5) * 10}% off"
    1 => "{rng.below(50)}.{rng.below(100)}%{one_of(edit rng, [" ", "\u{a0}", "\t "])}OFF"
    2 => "{rng.below(dollars / 2 + 1)}{one_of(edit rng, ["", ".0", ".0000"])} oFf"
    else => "{dollars - rng.below(dollars / 2 + 1)}.00"
  }
}

// Returns rows whose cells are in the given order, with the oddities that spreadsheets produce.
fn as_csv(edit rng: random.Rng, rows: [List<Text>], is_tidy: Bool) -> Text {
  var order = List.filled_by(rows[0].size, k => k)
  var text = one_of(edit rng, ["", "\u{feff}", "\u{feff}\r\n\n"])
  rng.shuffle(edit order)
  ending = one_of(edit rng, ["\n", "\r\n"])
  for at, row in rows {
    text.add(order.map(k => row[k]).join(","))
    if at < rows.size - 1 or rng.below(2) == 0 { text.add(ending) } else { break }
    if rng.below(20) == 0 { text.add(",".repeat(row.size - 1) + ending) }
    if not is_tidy and rng.below(20) == 0 { text.add(ending) }
  }

  text
}

// Returns valid files for a sale of `count` products. Prices may be close, so that many are equal,
// or as far apart as amounts can be.
pub fn any_files(edit rng: random.Rng, count: Size, most_promotions: Size = 3) -> Files {
  is_tidy = rng.below(2) == 0
  var columns: List<Text> = ["ram+"]
  for column in ["kg-", "disk+", "touch+", "fan-", "os=", "range="] {
    if rng.below(2) == 0 { columns.push(column) }
  }

  levels = 2 + rng.below(6)
  step = [1, 1, 37, 9_000_000_000_000_000][rng.below(4)]
  var products: List<List<Text>> = [List<Text>() + ["product", "Price", "floor"] + columns]
  var dollars = List<Int>()
  floor_share = rng.below(8)
  for p in 0..count {
    dollars.push(step * (4 + rng.below(6)))
    floor = rng.below(dollars[p] * floor_share / 10 + 1)
    var row: List<Text> = [any_name(edit rng, "p{p}", is_tidy), "{dollars[p]}", "{floor}.0"]
    for column in columns { row.push(any_cell(edit rng, column, levels)) }
    products.push(row)
  }

  var offers: List<List<Text>> = [["promotion", "product", "from", "to", "deal", "locked", "note"]]
  lock_odds = 2 + rng.below(60)
  for number in 0..1 + rng.below(most_promotions) {
    promotion = any_name(edit rng, "Sale {number}", is_tidy)
    first = 10 + rng.below(4)
    last = first + rng.below(3)
    for _ in 0..1 + rng.below(count) {
      p = rng.below(count)
      offers.push([
        promotion,
        products[p + 1][0],
        "2027-12-{first}",
        "2027-12-{last + Int(rng.below(30) == 0)}",
        any_deal(edit rng, dollars[p]),
        if rng.below(lock_odds) == 0 { "Yes" } else { one_of(edit rng, ["no", ""]) },
        if is_tidy { "" } else { one_of(edit rng, ["", "", "\"two\nlines\""]) },
      ])
    }
  }

  Files { products: as_csv(edit rng, products, is_tidy), offers: as_csv(edit rng, offers, is_tidy) }
}

// Writes a valid file again, with each of its cells as `retype` returns it.
pub fn retyped(text: Str, retype: fn(Str) -> Text) -> Text {
  var out = csv.Writer.for_programs(',')
  for row in csv.rows(text, ',') catch _ { panic("the file is valid") } {
    out.write_row(row.map(cell => retype(cell)))
  }

  out.take_text()
}

// Locks some of the offers that say they aren't, so that most sales have conflicts.
pub fn with_more_locks(edit rng: random.Rng, offers: Str) -> Text {
  retyped(offers, cell => if cell == "no" and rng.below(2) == 0 { "yes" } else { cell })
}

// Changes one byte of a valid file, or cuts the file off there.
pub fn damaged(text: Str, position: u16, new_byte: u8?) -> Text {
  var bytes = copy text.bytes
  at = Int(position) % bytes.size
  if new_byte is some(byte) { bytes[at] = byte } else { bytes.truncate(at) }
  bytes.utf8_lossy()
}

// Returns a sale with more columns than a sieve holds, more levels than a byte does, and more
// products than a page. Specifications and prices go together, so that there are long chains.
pub fn wide_files(edit rng: random.Rng) -> Files {
  var products = "product,price,floor,os=", offers: Text = offers_header
  for k in 0..10 {
    products.add(if k % 3 == 0 { ",c{k}-" } else { ",c{k}+" })
  }

  for p in 0..560 {
    quality = rng.below(400)
    fair = 10 + quality / 50
    products.add("\np{p},{fair + rng.below(2)},{fair - 1 - rng.below(3)},{Int(rng.below(40) == 0)}")
    for k in 0..10 {
      score = quality + rng.below(60)
      products.add(
        if rng.below(500) == 0 { "," } else if k % 3 == 0 { ",-{score}" } else { ",{score}" }
      )
    }

    if p % 8 == 0 {
      deal = if p % 64 == 0 { "{fair},yes" } else { "{rng.below(4)} off," }
      offers.add("Sale,p{p},2027-12-01,2027-12-01,{deal}\n")
    }
  }

  Files { products, offers }
}
