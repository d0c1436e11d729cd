import ./plain_files { amount_rule }
import ./runs { refusal }
import ./samples { offers_header, placeholders, spaces }

const laptops = "product,price,floor,ram+\nAir,999.99,0,1\nPro,999.99,0,1"

fn read_rows(rows: Str) -> Sale { read(offers_header + rows, catalog.read(laptops)) }

fn price_for(deal: Str) -> Int {
  read_rows("Sale,Air,2027-12-01,2027-12-01,{deal},").offers[0][0].price
}

fn unreadable(deal: Str) -> Text {
  "2: deal is \"{deal}\", but has to be like 15% off, 50.00 off or 799.00"
}

test "an offer is filed under its product" {
  first = Date.of(2027, 11, 26) else panic("that's a date")
  last = Date.of(2027, 11, 29) else panic("that's a date")
  expect read_rows("Doorbuster,Pro,2027-11-26,2027-11-29,799,Yes") == Sale {
    promotions: [
      Promotion {
        name: "Doorbuster",
        first: first.day_number(),
        last: last.day_number(),
        is_locked: true,
      },
    ],
    offers: [[Offer { price: 79_900, product: 1, promotion: 0 }]],
  }
}

test "each kind of deal gives its price" {
  expect price_for("{each("15", "+15", "15.000", "1.5e1")}% off") == 84_999
  expect price_for("12.5% OFF") == 87_499
  expect price_for("100% off") == 0
  expect price_for("50.50 off") == 94_949
  expect price_for("999.99") == 99_999
  expect price_after("0% off", Int.max_value()) == Int.max_value()
}

test "any run of spaces before off counts as one" {
  (discount, off) = (each("15%", "50.50"), each("off", "OFF"))
  expected = price_for("{discount} off")
  for first in spaces {
    for rest in spaces + ["", spaces.join("")] {
      expect price_for("\"{discount}{first}{rest}{off}\"") == expected
    }
  }
}

test "a deal needs a space before off, and can have none elsewhere" {
  shape =
    each("15%off", "50off", "15_% off", "1_5 off", "15% o_ff", "_off", "%_off", "15%\u{ad}off")
  for space in spaces {
    expect price_for("\"{shape.replace("_", space)}\"") fails sheet.Mistake { line: 2, .. }
  }
}

test "a deal that can't be read, or that isn't a discount, is refused" {
  start = "Sale,Air,2027-12-01,2027-12-01"
  percentage = each("15%", "-5% off", "101% off")
  expect refusal(laptops, "{start},{percentage},") == unreadable(percentage)
  other = each("-5 off", "0.001 off", "half", "")
  expect refusal(laptops, "{start},{other},") == "{unreadable(other)}. {amount_rule}"
  beyond = each("1000 off", "1000")
  expect refusal(laptops, "{start},{beyond},")
    == "2: deal is \"{beyond}\", but has to be for a price from 0.00 to the regular 999.99"
}

test "a raised deal has to be above the regular price" {
  expect price_for("{each("raised to", "RAISED To")} 1000") == 100_000
  expect price_for("raised to 92233720368547758.07") == Int.max_value()
  deal = "raised to {each("999.99", "999.98", "0")}"
  expect refusal(laptops, "Sale,Air,2027-12-01,2027-12-01,{deal},")
    == "2: deal is \"{deal}\", but has to be for a price above the regular 999.99"
}

test "any run of spaces in a raised deal counts as one" {
  for first in spaces {
    for rest in spaces + [""] {
      expect price_for("\"raised{first}{rest}to{rest}{first}1000.01\"") == 100_001
    }
  }
}

test "a raised deal needs both its words, their spaces and just an amount" {
  words = ["raisedto 1000", "raised to1000", "raised 1000", "to 1000", "raised", "raised to"]
  amounts = ["1000 off", "1000.001", "-1000", "1 000"]
  for deal in words.map(text => "{text}") + amounts.map(amount => "raised to {amount}") {
    expect refusal(laptops, "Sale,Air,2027-12-01,2027-12-01,{deal},")
      == "{unreadable(deal)}. {amount_rule}"
  }

  expect refusal(laptops, "Sale,Air,2027-12-01,2027-12-01,raised to 5% off,")
    == unreadable("raised to 5% off")
}

type Place = price | floor | deal | amount_off | raised_to

// Returns the cents that a text is read as, in one of the places where an amount goes.
fn cents_in(place: Place, text: Str) -> Int {
  dearest = Int.max_value()
  (cells, deal): (Text, Text) = match place {
    :price => ("{text},0", "0 off")
    :floor => ("0,{text}", "0")
    :deal => ("{money.show(dearest)},0", "{text}")
    :amount_off => ("{money.show(dearest)},0", "{text} off")
    :raised_to => ("0,0", "raised to {text}")
  }

  products = catalog.read("product,price,floor,ram+\nAir,{cells},1")
  price = read("{offers_header}Sale,Air,2027-12-01,2027-12-01,{deal},", products).offers[0][0].price
  match place {
    :floor => products.stock.floors[0]
    :amount_off => dearest - price
    :price | :deal | :raised_to => price
  }
}

test "wherever an amount goes, it's read as it's written or is refused with the rule" (
  dollars: u32,
  cents: u8,
) {
  place = each(Place.all)
  for places in 0..=6 {
    fraction = "{(cents % 100).zero_pad(2)}0000"[..places]
    text = "{Int(dollars) + 1}.{fraction}"
    var mistakes: List<Text> = [
      "+{text}",
      "-{text}",
      "-0.{fraction}",
      "{text}e0",
      "{text}E1",
      "1.{text}",
    ]
    if places == 3 {
      mistakes.push(text)
    } else {
      expect cents_in(place, text) == "{Int(dollars) + 1}{"{fraction}00"[..2]}".to_int()
    }

    for mistake in mistakes {
      answer = "{cents_in(place, mistake)}" catch e { e.message }
      expect answer.contains(mistake) and answer.ends_with(amount_rule)
    }
  }
}

test "a placeholder isn't a deal or a lock" {
  for word in placeholders {
    expect refusal(laptops, "Sale,Air,2027-12-01,2027-12-01,{word},").starts_with("2: deal is")
    expect refusal(laptops, "Sale,Air,2027-12-01,2027-12-01,1,{word}").starts_with("2: locked is")
  }
}

test "a bad product, date or lock, or a file with no offers, is refused with its line" {
  expect refusal(laptops, "Sale,Max,2027-12-01,2027-12-01,1,")
    == `2: product is "Max", but has to be one of those in the products file`
  expect refusal(laptops, "Sale,Air,2027-02-29,2027-12-01,1,")
    == `2: from is "2027-02-29", but has to be a date such as 2027-11-26`
  expect refusal(laptops, "Sale,Air,2027-12-02,2027-12-01,1,")
    == "2: the offer ends before it starts"
  expect refusal(laptops, "Sale,Air,2027-12-01,2027-12-01,1,true")
    == `2: locked is "true", but has to be yes, no or blank`
  expect refusal(laptops, "") == "1: there are no offers, so there's no sale to check"
}
