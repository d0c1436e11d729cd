// Reads the offers file.
import time { Date }
import ./decimals
import ./money { Cents }
import ./products { Product }
import ./sale { Offer }
import ./sheet { Refusal, Row, Sheet, usual_part_size }

type Percent = Decimal(2)

// The whole price, in hundredths of a percent.
const whole = 10_000

// Rounds down, so that a customer gets at least the discount that was advertised.
fn after_percent_off(regular: Cents, hundredths: Int) -> Int {
  require 0 <= hundredths <= whole
  claim result * whole <= regular * (whole - hundredths) < (result + 1) * whole

  // It's in two parts so that neither product overflows.
  regular / whole * (whole - hundredths) + regular % whole * (whole - hundredths) / whole
}

// Returns the price after a deal such as "15% off", "50 off" or "799". It may be negative.
inline fn price_after(deal: [u8], regular: Cents) -> Int? {
  // Setting a letter's 0x20 bit makes it lower case.
  ends_in_off = deal.be32(deal.size - 4) is some(last) and last | 0x20_2020 == 0x206f_6666
  if not ends_in_off { return try money.read(deal) }
  discount = deal[..deal.size - 4]
  if discount.last() != '%' { return regular - (try money.read(discount)) }
  hundredths = try decimals.read_units<Percent>(discount[..discount.size - 1])
  if not (0 <= hundredths <= whole) { return none }
  after_percent_off(regular, hundredths)
}

inline fn price_in(row: Row, column: Size, regular: Cents) -> Cents {
  claim if succeeds { result <= regular }

  price = price_after(row.cell(column), regular)
    else fail row.bad_cell(column, "like 15% off, 50.00 off or 799.00")
  if not (0 <= price <= regular) {
    fail row.bad_cell(column, "for a price from 0.00 to the regular {money.show(regular)}")
  }

  price
}

fn date_in(row: Row, column: Size) -> Date {
  Date.parse(row.cell(column)) else fail row.bad_cell(column, "a date such as 2027-11-26")
}

data Columns { promotion: Size, product: Size, from: Size, to: Size, deal: Size, locked: Size }

fn offer_in(row: Row, columns: Columns, regular: Cents) -> Offer {
  first = date_in(row, columns.from)
  last = date_in(row, columns.to)
  if last < first { fail Refusal { message: "the offer ends before it starts" } }
  is_locked = match row.cell(columns.locked).utf8_lossy().lower_ascii() {
    "yes" => true
    "no" | "" => false
    else => fail row.bad_cell(columns.locked, "yes, no or blank")
  }

  Offer {
    promotion: row.name(columns.promotion).utf8_lossy(),
    first,
    last,
    price: price_in(row, columns.deal, regular),
    is_locked,
  }
}

// Returns each product's offers, in the order of `products`.
pub fn read(
  text: Str,
  products: [Product],
  part_size: Size = usual_part_size,
) -> List<List<Offer>> {
  var positions = Map<List<u8>, Size>()
  for position, product in products { positions[copy product.name.bytes] = position }
  sheet = Sheet(text, ["promotion", "product", "from", "to", "deal", "locked"])
  columns = Columns {
    promotion: sheet.column("promotion"),
    product: sheet.column("product"),
    from: sheet.column("from"),
    to: sheet.column("to"),
    deal: sheet.column("deal"),
    locked: sheet.column("locked"),
  }

  var found = List.filled(products.size, List<Offer>())
  for part in sheet.parts(part_size) {
    sheet.each_row(part, row => {
      position = positions.get(row.cell(columns.product))
        else fail row.bad_cell(columns.product, "one of those in the products file")
      found[position].push(offer_in(row, columns, products[position].regular))
    })
  }

  if found.all(own => own.is_empty()) {
    fail sheet.mistake_at_end("there are no offers, so there's no sale to check")
  }

  found
}
