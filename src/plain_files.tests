// The plain way to read the two files, a row at a time by the CSV library. The program's own
// readers are compared with this, down to the words and the line of each mistake.
import csv
import time { Date }
import unicode
import ./products { Product }
import ./sheet { Mistake }

pub data Offer { promotion: Text, first: Date, last: Date, price: Int, is_locked: Bool }

type Hundredths = Decimal(2)
type Millionths = Decimal(6)

type Rows { reader: csv.Reader }

fn malformed(error: csv.ParseError) -> Mistake {
  Mistake { line: error.line, message: "{error.kind.message()}" }
}

pub fn trimmed(text: Str) -> Str { unicode.trim_where(text, c => "{c}".is_blank()) }

fn Rows.new(text: Str, required: [Str]) -> Rows {
  var reader = csv.named_reader(text, ',') catch e { fail malformed(e) }
  reader.rename_columns(name => trimmed(name).lower_ascii()) catch e { fail malformed(e) }
  rows = Rows { reader }
  for column in required {
    if not rows.reader.names.has(column) { fail rows.mistake("there's no column called {column}") }
  }

  rows
}

fn Rows.next(edit self) -> Bool {
  loop {
    has_row = @reader.next() catch e { fail malformed(e) }
    if not has_row { return false }
    if @reader.row.any(cell => not cell.is_blank()) { return true }
  }
}

fn Rows.mistake(self, message: Str) -> Mistake { Mistake { line: @reader.line, message } }

fn Rows.cell(self, column: Str) -> Str { trimmed(@reader.get(column) else panic("it's a column")) }

fn Rows.bad_cell(self, column: Str, expected: Str) -> Mistake {
  @mistake("{column} is \"{@cell(column)}\", but has to be {expected}")
}

fn hundredths_in(text: Str) -> Int? {
  units = (try Hundredths.read(text)).units
  if units < 0 { none } else { units }
}

pub fn dollars(cents: i128) -> Text { "{cents / 100}.{Int(cents % 100).zero_pad(2)}" }

pub const amount_rule =
  "An amount is just digits, with at most one point, and never exactly three digits after it"

fn cents_in(text: Str) -> Int? {
  (whole, places) = text.cut('.')
  digits = whole + (places else "")
  if places?.size == 3 or not digits.chars.all(c => c is '0'..='9') { return none }
  hundredths_in(text)
}

fn Rows.amount(self, column: Str) -> Int {
  cents_in(@cell(column))
    else fail @bad_cell(column, "an amount in whole cents, such as 799.50. {amount_rule}")
}

fn Rows.name(self, column: Str) -> Text {
  name = @cell(column)
  if name.is_empty() or name.chars.any(c => c.is_unsafe_to_print()) {
    fail @bad_cell(column, "a name, without control characters")
  }

  name
}

fn is_placeholder(text: Str) -> Bool {
  text.upper_ascii()[..] is "N/A" | "#N/A" | "UNKNOWN" | "TBD" | "?" | "-"
}

// `kinds` says what each column has held so far.
fn Rows.measure(self, column: Str, edit kinds: Map<Text, Text>) -> Int? {
  if is_placeholder(@cell(column)) { return none }
  text = match @cell(column).lower_ascii() {
    "" => return none
    "yes" => "1"
    "no" => "0"
    else => @cell(column)
  }

  measure = Millionths.read(text)
    else fail @bad_cell(column, "a number with at most 6 decimal places, yes, no or blank")
  kind: Text = if text == @cell(column) { "numbers" } else { "yes and no" }
  held = kinds.get_or_insert(column, kind)
  if kind != held {
    fail @mistake(
      "{column} is \"{@cell(column)}\", but the column holds {held},"
        + " and the two kinds can't be mixed"
    )
  }

  measure.units
}

// The marks of each of these read the same in a label.
pub const look_alikes: List<Text> = [
  "'\u{2018}\u{2019}\u{2bc}\u{2032}",
  "\"\u{201c}\u{201d}\u{2033}",
  "-\u{2010}\u{2011}\u{2012}\u{2013}\u{2014}\u{2015}\u{2212}",
]

fn Rows.label(self, column: Str) -> Text {
  words = unicode.words(@cell(column)).map(word => {
    unicode
      .split_where(word, c => unicode.is_default_ignorable(c) or c.is_unsafe_to_print())
      .join("")
  })

  label = words.filter(word => not word.is_empty()).join(" ")
  if label.is_empty() { fail @bad_cell(column, "a label that can be seen, or blank") }
  var key = unicode.name_key(label)
  for marks in look_alikes {
    for mark in marks.chars { key = key.replace("{mark}", marks.first_bytes(1)) }
  }

  key
}

fn Rows.date(self, column: Str) -> Date {
  Date.parse(@cell(column)) else fail @bad_cell(column, "a date such as 2027-11-26")
}

pub fn read_products(text: Str) -> List<Product> {
  var rows = Rows(text, ["product", "price", "floor"])
  columns = rows.reader.names.filter(column => column[..] is not "product" | "price" | "floor")
  for column in columns {
    if column.bytes.last() is some('+' | '-' | '=') { continue }
    fail rows.mistake(
      "the column \"{column}\" has to end in + (more is better), - (less is) or = (must match)"
    )
  }

  if columns.all(column => column.ends_with("=")) {
    fail rows.mistake("no column ends in + or -, so there's nothing to compare")
  }

  var found = List<Product>(), labels = Map<Text, Int>(), kinds = Map<Text, Text>()
  while rows.next() {
    name = rows.name("product")
    if found.any(other => other.name == name) { fail rows.mistake("\"{name}\" is listed twice") }
    var product = Product {
      name,
      regular: rows.amount("price"),
      floor: rows.amount("floor"),
      scores: [],
    }

    for column in columns {
      score: Int? = if not column.ends_with("=") {
        rows.measure(column, edit kinds)
      } else if rows.cell(column).is_empty() or is_placeholder(rows.label(column)) {
        none
      } else {
        labels.get_or_insert(rows.label(column), labels.size)
      }

      if not column.ends_with("-") { product.scores.push(score) }
      if not column.ends_with("+") { product.scores.push(score.map(n => ~n)) }
    }

    found.push(product)
  }

  found
}

fn price_after(deal: Str, regular: Int) -> Int? {
  spaced = deal.strip_suffix("off") else return cents_in(deal)
  discount = trimmed(spaced)
  if discount == spaced { return none }
  if discount.strip_suffix("%") is some(number) {
    off = try hundredths_in(number)
    if off > 10_000 { return none }
    return Int(i128(regular) * i128(10_000 - off) / 10_000)
  }

  regular - (try cents_in(discount))
}

fn Rows.price(self, regular: Int) -> Int {
  deal = @cell("deal").lower_ascii()
  words = unicode.split_where(deal, c => "{c}".is_blank()).filter(word => not word.is_empty())
  if words is ["raised", "to", amount] and cents_in(amount) is some(raised) {
    if raised > regular { return raised }
    fail @bad_cell("deal", "for a price above the regular {dollars(regular)}")
  }

  rule: Text = if deal.contains("%") { "" } else { ". {amount_rule}" }
  price = price_after(deal, regular)
    else fail @bad_cell("deal", "like 15% off, 50.00 off or 799.00{rule}")
  if not (0 <= price <= regular) {
    fail @bad_cell("deal", "for a price from 0.00 to the regular {dollars(regular)}")
  }

  price
}

// Returns each product's offers, in the order of `products`.
pub fn read_offers(text: Str, products: [Product]) -> List<List<Offer>> {
  var rows = Rows(text, ["promotion", "product", "from", "to", "deal", "locked"])
  var found = List.filled(products.size, List<Offer>())
  while rows.next() {
    at = products.find_where(product => product.name == rows.cell("product"))
      else fail rows.bad_cell("product", "one of those in the products file")
    (first, last) = (rows.date("from"), rows.date("to"))
    if last < first { fail rows.mistake("the offer ends before it starts") }
    is_locked = match rows.cell("locked").lower_ascii() {
      "yes" => true
      "no" | "" => false
      else => fail rows.bad_cell("locked", "yes, no or blank")
    }

    promotion = rows.name("promotion")
    price = rows.price(products[at].regular)
    found[at].push(Offer { promotion, first, last, price, is_locked })
  }

  if found.all(own => own.is_empty()) {
    fail rows.mistake("there are no offers, so there's no sale to check")
  }

  found
}
