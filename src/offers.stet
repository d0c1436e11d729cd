// Reads the offers file.
import parallel
import time { Date }
import ./catalog { Catalog }
import ./decimals
import ./money { Cents }
import ./names { Dictionary }
import ./sale { Offer, Promotion, Sale }
import ./sheet { Part, Refusal, Row, Sheet, usual_part_size }

type Percent = Decimal(2)

// The whole price, in hundredths of a percent.
const whole = 10_000

// Rounds down, so that a customer gets at least the discount that was advertised.
fn after_percent_off(regular: Cents, hundredths: Int) -> Int {
  require 0 <= hundredths <= whole
  claim result * whole <= regular * (whole - hundredths) < (result + 1) * whole

  // It's in two parts so that neither product overflows.
  regular / whole * (whole - hundredths) + regular % whole * (whole - hundredths) / whole
}

// Returns what comes before the spaces and "off", or none if the deal doesn't end in those.
inline fn discount_in(deal: [u8]) -> [u8]? {
  // Setting a letter's 0x20 bit makes it lower case.
  ending = (try deal.be32(deal.size - 4)) & 0xff_ffff
  if ending | 0x20_2020 != 0x6f_6666 { return none }
  spaced = deal[..deal.size - 3]

  // It's nearly always one plain space, and trimming is quickest when there's nothing to trim.
  discount = sheet.trimmed(spaced.strip_suffix(" ") else spaced)
  if discount.size < spaced.size { discount } else { none }
}

// Returns the price after a deal such as "15% off", "50 off" or "799". It may be negative.
inline fn price_after(deal: [u8], regular: Cents) -> Int? {
  discount = discount_in(deal) else return try money.read(deal)
  if discount.last() != '%' { return regular - (try money.read(discount)) }
  hundredths = try decimals.read_units<Percent>(discount[..discount.size - 1])
  if not (0 <= hundredths <= whole) { return none }
  after_percent_off(regular, hundredths)
}

// Returns what comes after the word and its spaces, or none if the text doesn't start with those.
fn after_word(text: [u8], word: Str) -> [u8]? {
  from text

  if not text.first_items(word.size).equals_no_case_ascii(word) { return none }
  rest = sheet.trimmed(text[word.size..])
  if rest.size < text.size - word.size { rest } else { none }
}

// Returns the price of a deal such as "raised to 850".
fn raised_price(deal: [u8]) -> Cents? {
  money.read(try after_word(try after_word(deal, "raised"), "to"))
}

// A deal's price, before it's checked against the regular one.
type Deal = raised_to(Cents) | reduced_to(Int)

// Returns none if the deal can't be read. Only a raised one starts with a word.
inline fn read_deal(text: [u8], regular: Cents) -> Deal? {
  if (try text.first()).is_letter() {
    :raised_to(try raised_price(text))
  } else {
    :reduced_to(try price_after(text, regular))
  }
}

// The rule for amounts would mislead someone who has written a percentage.
fn unreadable_deal(row: Row, column: Size) -> Refusal {
  rule: Text = if row.cell(column).has('%') { "" } else { ". {money.rule}" }
  row.bad_cell(column, "like 15% off, 50.00 off or 799.00{rule}")
}

inline fn price_in(row: Row, column: Size, regular: Cents) -> Cents {
  // No typo can put a price up. That takes a deal that says so.
  claim if succeeds {
    result <= regular or raised_price(row.cell(column)) == result
  }

  deal = read_deal(row.cell(column), regular) else fail unreadable_deal(row, column)
  match deal {
    :raised_to(price) if price > regular => price
    :raised_to(_) =>
      fail row.bad_cell(column, "for a price above the regular {money.show(regular)}")
    :reduced_to(price) if 0 <= price <= regular => price
    :reduced_to(_) =>
      fail row.bad_cell(column, "for a price from 0.00 to the regular {money.show(regular)}")
  }
}

// Returns a deal that's read as just this price.
pub fn deal_for(price: Cents, regular: Cents) -> Text {
  if price > regular { "raised to {money.show(price)}" } else { money.show(price) }
}

fn date_in(row: Row, column: Size) -> Date {
  Date.parse(row.cell(column)) else fail row.bad_cell(column, "a date such as 2027-11-26")
}

pub data Columns { promotion: Size, product: Size, from: Size, to: Size, deal: Size, locked: Size }

pub fn Columns.new(sheet: Sheet) -> Columns {
  Columns {
    promotion: sheet.column("promotion"),
    product: sheet.column("product"),
    from: sheet.column("from"),
    to: sheet.column("to"),
    deal: sheet.column("deal"),
    locked: sheet.column("locked"),
  }
}

fn promotion_in(row: Row, columns: Columns) -> Promotion {
  first = date_in(row, columns.from)
  last = date_in(row, columns.to)
  if last < first { fail Refusal { message: "the offer ends before it starts" } }
  is_locked = match row.cell(columns.locked).utf8_lossy().lower_ascii() {
    "yes" => true
    "no" | "" => false
    else => fail row.bad_cell(columns.locked, "yes, no or blank")
  }

  name = row.name(columns.promotion).utf8_lossy()
  Promotion { name, first: first.day_number(), last: last.day_number(), is_locked }
}

// The promotions in one part of the file. Each is read only once, and after that it's known by the
// numbers of its four cells' texts.
type Promotions {
  found: List<Promotion> = [],
  texts: Dictionary = Dictionary(),
  numbers: Map<(u32, u32, u32, u32), u32> = Map(),
  latest: ((u32, u32, u32, u32), u32)? = none,
}

inline fn Promotions.number_of(edit self, row: Row, columns: Columns) -> u32 {
  key = (
    @texts.add(row.cell(columns.promotion)),
    @texts.add(row.cell(columns.from)),
    @texts.add(row.cell(columns.to)),
    @texts.add(row.cell(columns.locked)),
  )
  if @latest is some((latest_key, number)) and latest_key == key { return number }
  number = @numbers.get_or_insert(key, u32(@found.size))
  @latest = (key, number)
  if number == @found.size { @found.push(promotion_in(row, columns)) }
  number
}

// What one part of the file holds. Its offers count the promotions from its own first.
pub type Batch { promotions: List<Promotion>, offers: List<Offer> }

pub fn sheet_of(text: Str) -> Sheet {
  Sheet(text, ["promotion", "product", "from", "to", "deal", "locked"])
}

fn read_part(sheet: Sheet, part: Part, catalog: Catalog) -> Batch {
  columns = Columns(sheet)
  var promotions = Promotions {}, offers = List<Offer>()
  sheet.each_row(part, row => {
    if row.peek(8, columns.product) is some(name) { catalog.numbers.prefetch_slot(name) }
    if row.peek(4, columns.product) is some(name) {
      catalog.stock.regular.prefetch(catalog.numbers.prefetch_entry(name))
    }

    product = catalog.numbers.find(row.cell(columns.product))
      else fail row.bad_cell(columns.product, "one of those in the products file")
    promotion = promotions.number_of(row, columns)
    price = price_in(row, columns.deal, catalog.stock.regular[product])
    offers.push(Offer { price, product, promotion })
  })

  Batch { promotions: promotions.found, offers: copy offers[..] }
}

// Reads a sheet that has some of the file's rows.
pub fn read_slab(text: Str, catalog: Catalog) -> Batch {
  sheet = sheet_of(text)
  read_part(sheet, sheet.all_rows(), catalog)
}

// Returns none if there are no offers.
pub fn join(take batches: List<Batch>) -> Sale? {
  var all = Map<Promotion, u32>(), offers = List<List<Offer>>()
  for batch in take batches {
    numbers = batch.promotions.map(promotion => all.get_or_insert(promotion, u32(all.size)))
    var own = take batch.offers
    for edit offer in own { offer.promotion = numbers[offer.promotion] }
    offers.push(own)
  }

  if all.size == 0 { none } else { Sale { promotions: all.keys(), offers } }
}

pub fn read(text: Str, catalog: Catalog, part_size: Size = usual_part_size) -> Sale {
  sheet = sheet_of(text)
  join(parallel.map(sheet.parts(part_size), part => read_part(sheet, part, catalog)))
    else fail sheet.mistake_at_end("there are no offers, so there's no sale to check")
}
