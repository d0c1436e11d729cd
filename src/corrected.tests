// Checks the corrected file against one that's made by following the plain version's report, a day
// at a time.
import random
import ./plain
import ./plain_files { Offer, dollars, trimmed }
import ./policy { Policy }
import ./runs { correct }
import ./samples { Files, offers_header }

// Most of these have few products and many promotions, so that rows overlap and repeat.
fn any_sale(seed: u64) -> Files {
  var rng = random.new(seed)
  count = 1 + rng.below(if rng.below(8) == 0 { 40 } else { 6 })
  var files = samples.any_files(edit rng, count, most_promotions: 10)
  if rng.below(3) == 0 {
    files.offers = samples.with_more_locks(edit rng, files.offers)
  }

  files
}

// A product and a day, with one of the product's rows by its number, or none for its regular price.
data Spot { product: Text, row: Int?, day: Date }

fn between(line: Str, before: Str, after: Str) -> Text {
  (line.cut_text(before).1 else panic("the line has those words")).cut_text(after).0
}

fn date_of(text: Str) -> Date { Date.parse(text) else panic("that's a date") }

// Returns the new price of all that a report's lines name.
fn named_by(report: Str, files: Files) -> Map<Spot, Int> {
  products = plain_files.read_products(files.products)
  offered = plain_files.read_offers(files.offers, products)
  var found = Map<Spot, Int>(), days = List<Date>(), product = "", price = 0
  for line in report.lines() {
    if line.starts_with("2027") {
      days.clear()
      for day in date_of(line[..10]).through(date_of(line.last_bytes(10))) { days.push(day) }
    }

    if line.starts_with("  Repair") {
      product = line["  Repair: raise ".size..].cut_text(" at ").0
      price = between(line, ") to ", ",").replace(".", "").to_int() else panic("that's a price")
    } else if not line.starts_with("    Also raise") {
      continue
    }

    own = offered[products.find_where(one => one.name == product) else panic("that's a product")]
    row = List.filled_by(own.size, k => k).first_where(k => {
      own[k].first <= days[0] <= own[k].last
        and not found.has(Spot { product, row: k, day: days[0] })
        and (line.contains(" at {dollars(own[k].price)} ({own[k].promotion}) to ")
          or line.starts_with("    Also raise {own[k].promotion} from {dollars(own[k].price)} "))
    })

    expect (row is none) == line.contains("(regular price) to")
    for day in days { found[Spot { product, row, day }] = price }
  }

  found
}

fn rows_of(text: Str) -> List<List<Text>> {
  csv.rows(text, ',')
    .map(row => row.map(cell => copy trimmed(cell)))
    .filter(row => row.any(cell => not cell.is_empty()))
}

fn line_of(cells: [Text]) -> Text {
  quoted = cells.map(cell => {
    needs_quotes = cell.bytes.any(byte => byte is ',' | '"' | '\r' | '\n')
    if needs_quotes { `"` + cell.replace(`"`, `""`) + `"` } else { cell }
  })

  quoted.join(",") + "\n"
}

// Returns a copy of the row for each run of days that have one deal.
fn lines_for(take row: Map<Text, Text>, deals: [(Date, Text)]) -> Text {
  var out = ""
  for at, (day, deal) in deals {
    if deals.get(at - 1) != (Date.from_day_number(day.day_number() - 1), deal) {
      row["from"] = "{day}"
    }

    if deals.get(at + 1) == (Date.from_day_number(day.day_number() + 1), deal) { continue }
    row["to"] = "{day}"
    row["deal"] = deal
    out.add(line_of(row.values()))
  }

  out
}

fn plain_deal(price: Int, regular: Int) -> Text {
  "{if price > regular { "raised to " } else { "" }}{dollars(price)}"
}

fn corrected_by_hand(files: Files, report: Str) -> Text {
  regular = Map.of(plain_files.read_products(files.products), one => (one.name, Int(one.regular)))
  named = named_by(report, files)
  rows = rows_of(files.offers)
  blank = Map.of(rows[0], heading => (heading.lower_ascii(), Text()))
  var out = "{if files.offers.starts_with("\u{feff}") { "\u{feff}" } else { "" }}{line_of(rows[0])}"
  var counts = Map<Text, Int>()
  for cells in rows[1..] {
    var row = copy blank
    for k, heading in rows[0] { row[heading.lower_ascii()] = cells[k] }
    product = row["product"]
    var deals = List<(Date, Text)>()
    for day in date_of(row["from"]).through(date_of(row["to"])) {
      price = named.get(Spot { product, row: counts.get(product) else 0, day })
      deals.push((day, price.map(cents => plain_deal(cents, regular[product])) else row["deal"]))
    }

    counts.increment(product)
    out.add(lines_for(row, deals))
  }

  for product, own_regular in regular {
    var row = copy blank, deals = List<(Date, Text)>()
    row["promotion"] = "Price repair"
    row["product"] = product
    row["locked"] = "no"
    for spot, price in named {
      if spot.product == product and spot.row is none {
        deals.push((spot.day, plain_deal(price, own_regular)))
      }
    }

    out.add(lines_for(row, deals))
  }

  out
}

test "the corrected file is what following the report gives, and has its verdict" (
  seed: u64,
  policy: Policy,
) {
  files = any_sale(seed)
  report = plain.report(files.products, files.offers, policy)
  (text, verdict) = correct(files, policy)
  expect text == corrected_by_hand(files, report)
  expect verdict.exit_code
    == if report.contains("  Conflict: ") {
      3
    } else if report.contains("  Repair: ") {
      1
    } else {
      0
    }
}

fn price_on(day: Date, regular: Int, own: [Offer]) -> Int {
  running = own.filter(offer => offer.first <= day <= offer.last)
  running.min_by(offer => (not offer.is_locked, offer.price))?.price else regular
}

test "a corrected file has the proposed prices and the same locks, and needs no more correcting" (
  seed: u64,
  policy: Policy,
) {
  files = any_sale(seed)
  named = named_by(plain.report(files.products, files.offers, policy), files)
  proposed = Map.of_pairs(named.map((spot, price) => ((spot.product, spot.day), price)))
  (text, verdict) = correct(files, policy)
  products = plain_files.read_products(files.products)
  before = plain_files.read_offers(files.offers, products)
  after = plain_files.read_offers(text, products)
  for p, product in products {
    expect after[p].filter(offer => offer.is_locked) == before[p].filter(offer => offer.is_locked)
    for day in date_of("2027-12-08").through(date_of("2027-12-18")) {
      expect price_on(day, product.regular, after[p])
        == (proposed.get((product.name, day)) else price_on(day, product.regular, before[p]))
    }
  }

  expect correct(Files { ..files, offers: text }, policy)
    == (text, if verdict is :conflict { verdict } else { :in_order })
}

test "ending in .99 moves only repaired prices, by 0.99 at most, and keeps the verdict" (
  seed: u64,
  excuses_conflicts: Bool,
) {
  files = any_sale(seed)
  (exact, exact_verdict) = correct(files, Policy { excuses_conflicts })
  (rounded, verdict) = correct(files, Policy { excuses_conflicts, ends_in_99: true })
  expect verdict == exact_verdict
  products = plain_files.read_products(files.products)
  versions = [files.offers, exact, rounded].map(text => plain_files.read_offers(text, products))
  for p, product in products {
    for day in date_of("2027-12-08").through(date_of("2027-12-18")) {
      prices = versions.map(offered => price_on(day, product.regular, offered[p]))
      expect (prices[2] - prices[1]).abs() <= if prices[1] == prices[0] { 0 } else { 99 }
    }
  }
}

const air_and_pro = "product,price,floor,ram+\nAir,900,0,8\nPro,1000,0,16\n"

test "of two rows that are the same, a lowering changes the first, and a raise both" {
  lock = "Door,Pro,2027-12-01,2027-12-01,700,yes\nDoor,Air,2027-12-02,2027-12-02,900,yes\n"
  (air, pro) = ("Sale,Air,2027-12-01,2027-12-01", "Sale,Pro,2027-12-02,2027-12-02")
  sale = "{offers_header}{lock}{air},800,\n{air},800,\n{pro},800,\n{pro},800,\n"
  expect correct(Files { products: air_and_pro, offers: sale }, Policy {}).0
    == "{offers_header}{lock}{air},700.00,\n{air},800,\n{pro},900.00,\n{pro},900.00,\n"
}

test "a deeper offer that a lock shuts out stays as it was" {
  sale =
    "{offers_header}Door,Air,2027-12-01,2027-12-01,800,yes\nSale,Air,2027-12-01,2027-12-01,1,no\n"
  expect correct(
    Files { products: air_and_pro, offers: sale },
    Policy { excuses_conflicts: each(false, true) },
  ) == (sale, :in_order)
}

test "a row can be split at either end of the calendar" {
  locks = "A,Air,0001-01-01,0001-01-01,900,yes\nZ,Air,9999-12-31,9999-12-31,900,yes\n"
    + "Sale,Air,0001-01-01,9999-12-31,1,\n"
  sale = "{offers_header}{locks}Sale,Pro,0001-01-01,9999-12-31,2,\n"
  expect correct(Files { products: air_and_pro, offers: sale }, Policy {}).0
    == "{offers_header}{locks}Sale,Pro,0001-01-01,0001-01-01,900.00,\n"
      + "Sale,Pro,0001-01-02,9999-12-30,2,\nSale,Pro,9999-12-31,9999-12-31,900.00,\n"
}

test "any heading or note is trimmed, and quoted only if it has to be" (picks: List<u8>) {
  parts = ["a", "B", ",", `"`, "\r", "\n", " ", "\t", "\u{a0}", "\u{feff}", "=", "#", `\.`, "\u{0}"]
  note = picks.first_items(5).map(pick => parts[pick % parts.size]).join("")
  cell = `"` + note.replace(`"`, `""`) + `"`
  row = "Sale,Air,2027-12-01,2027-12-01,1,\n"
  tidy = line_of([trimmed(note)]).trim_suffix("\n")
  expected = "{tidy},{offers_header}{tidy},{row}"
  for sale in ["{cell},{offers_header}{cell},{row}", expected] {
    expect correct(Files { products: air_and_pro, offers: sale }, Policy {}).0 == expected
  }
}

test "a conflict holds back the repairs of a range that's on another shelf, unless it's excused" {
  var products = "product,price,floor,ram+,os=\nAir,900,800,1,a\n"
  for p in 0..600 { products.add("p{p},10,5,1,b\n") }
  start = "{offers_header}Door,Air,2027-12-01,2027-12-01,700,yes\nSale,p0,2027-12-01,2027-12-01"
  files = Files { products, offers: "{start},4,\n" }
  expect correct(files, Policy {}) == (files.offers, :conflict)
  expect correct(files, Policy { excuses_conflicts: true }) == ("{start},5.00,\n", :conflict)
}
