// Reads the offers file.
import time { Date }
import ./money { Cents }
import ./products { Product }
import ./sale { Offer }
import ./sheet { Sheet }

type Percent = Decimal(2)

// The whole price, in hundredths of a percent.
const whole = 10_000

// Rounds down, so that a customer gets at least the discount that was advertised.
fn after_percent_off(regular: Cents, hundredths: Int) -> Int {
  require 0 <= hundredths <= whole
  claim result * whole <= regular * (whole - hundredths) < (result + 1) * whole

  Int(i128(regular) * i128(whole - hundredths) / whole)
}

// Returns the price after a deal such as "15% off", "50 off" or "799". It may be negative.
fn price_after(deal: Str, regular: Cents) -> Int? {
  if deal.strip_suffix("% off") is some(number) {
    hundredths = (try Percent.read(number)).units
    if not (0 <= hundredths <= whole) { return none }
    return after_percent_off(regular, hundredths)
  }

  if deal.strip_suffix(" off") is some(amount) { return regular - (try money.read(amount)) }
  try money.read(deal)
}

fn price_in(sheet: Sheet, regular: Cents) -> Cents {
  claim if succeeds { result <= regular }

  price = price_after(sheet.cell("deal").lower_ascii(), regular)
    else fail sheet.bad_cell("deal", "like 15% off, 50.00 off or 799.00")
  if not (0 <= price <= regular) {
    fail sheet.bad_cell("deal", "for a price from 0.00 to the regular {money.show(regular)}")
  }

  price
}

fn date_in(sheet: Sheet, column: Str) -> Date {
  Date.parse(sheet.cell(column)) else fail sheet.bad_cell(column, "a date such as 2027-11-26")
}

fn offer_in(sheet: Sheet, regular: Cents) -> Offer {
  first = date_in(sheet, "from")
  last = date_in(sheet, "to")
  if last < first { fail sheet.mistake("the offer ends before it starts") }
  is_locked = match sheet.cell("locked").lower_ascii() {
    "yes" => true
    "no" | "" => false
    else => fail sheet.bad_cell("locked", "yes, no or blank")
  }

  Offer {
    promotion: sheet.name("promotion"),
    first,
    last,
    price: price_in(sheet, regular),
    is_locked,
  }
}

// Returns each product's offers, in the order of `products`.
pub fn read(text: Str, products: [Product]) -> List<List<Offer>> {
  var positions = Map<Text, Size>()
  for position, product in products { positions[product.name] = position }
  var sheet = Sheet(text, ["promotion", "product", "from", "to", "deal", "locked"])
  var found = List.filled(products.size, List<Offer>())
  while sheet.next() {
    position = positions.get(sheet.cell("product"))
      else fail sheet.bad_cell("product", "one of those in the products file")
    found[position].push(offer_in(sheet, products[position].regular))
  }

  if found.all(own => own.is_empty()) {
    fail sheet.mistake("there are no offers, so there's no sale to check")
  }

  found
}
