// Compares the report, or the first mistake, with the plain version's, byte for byte.
import random
import ./plain
import ./runs { fast_report }
import ./samples { Files, damaged, offers_header, retyped }

test "damaged input is read or refused, and never panics" (
  in_products: Bool,
  position: u16,
  new_byte: u8?,
) {
  var products =
    "product,price,floor,ram+,pen+,kg-,os=\n\"Air\",800,7.50,8,no,1.3,a\nPro,900,0,1,yes,,b\n"
  var sale =
    offers_header + "A,Air,2027-12-01,2027-12-03,5% off,yes\nB,Pro,2027-12-02,2027-12-09,1 off,\n"
  if in_products {
    products = damaged(products, position, new_byte)
  } else {
    sale = damaged(sale, position, new_byte)
  }

  expect_plain_answer(Files { products, offers: sale })
}

// The answer is the whole report, or else the first mistake.
fn expect_plain_answer(files: Files) {
  expected = plain.report(files.products, files.offers) catch e { "{e.line}: {e.message}" }
  expect (fast_report(files) catch e { "{e.line}: {e.message}" }) == expected
}

const example_products: [u8] = embed "../example/products.csv"
const example_offers: [u8] = embed "../example/offers.csv"

test "the example gets the plain version's report" {
  expect_plain_answer(Files {
    products: example_products.utf8_lossy(),
    offers: example_offers.utf8_lossy(),
  })
}

test "a generated sale gets the plain version's report" (seed: u64, count: u8) {
  var rng = random.new(seed)
  files = samples.any_files(edit rng, 1 + count % 100)
  expect fast_report(files) == plain.report(files.products, files.offers)
}

test "a sale with excused conflicts gets the plain version's report" (seed: u64, count: u8) {
  var rng = random.new(seed)
  var files = samples.any_files(edit rng, 1 + count % 100)
  files.offers = samples.with_more_locks(edit rng, files.offers)
  policy = Policy { excuses_conflicts: true }
  expect fast_report(files, policy) == plain.report(files.products, files.offers, policy)
}

test "a sale with rounded repairs gets the plain version's report" (
  seed: u64,
  count: u8,
  excuses_conflicts: Bool,
) {
  var rng = random.new(seed)
  files = samples.any_files(edit rng, 1 + count % 60)
  policy = Policy { excuses_conflicts, ends_in_99: true }
  expect fast_report(files, policy) == plain.report(files.products, files.offers, policy)
}

test "a wide sale with excused conflicts gets the plain version's report" {
  var rng = random.new(1)
  var files = samples.wide_files(edit rng)
  files.offers = files.offers.replace("3 off,", "3 off,yes")
  policy = Policy { excuses_conflicts: true, ends_in_99: each(false, true) }
  report = fast_report(files, policy)
  expect report == plain.report(files.products, files.offers, policy)
  expect ["are excused", "Repair: lower", "Repair: raise"].all(line => report.contains(line))
}

test "a sale with many columns, levels and products gets the plain version's report" {
  var rng = random.new(each(1, 2))
  files = samples.wide_files(edit rng)
  report = fast_report(files)
  expect report == plain.report(files.products, files.offers)
  expect ["Not compared", "Upside down", "Repair: lower", "Repair: raise"].all(
    line => report.contains(line)
  )
}

test "the first of several mistakes is the one that the plain version finds" (seed: u64) {
  var rng = random.new(seed)
  var files = samples.any_files(edit rng, 1 + rng.below(20))
  edit text = if rng.below(2) == 0 { files.products } else { files.offers }
  for _ in 0..1 + rng.below(3) {
    byte = rng.choice("\",\n\r\t .-%01a\u{7f}".bytes)
    text = damaged(text, u16(rng.below(text.size)), byte)
  }

  expect_plain_answer(files)
}

test "no kind of space, around any cell, changes the report" (seed: u64) {
  var rng = random.new(seed)
  files = samples.any_files(edit rng, 1 + rng.below(8))
  expected = fast_report(files)
  for space in samples.spaces {
    var padded = copy files
    edit text = if rng.below(2) == 0 { padded.products } else { padded.offers }
    text = retyped(text, cell => "{space.repeat(rng.below(3))}{cell}{space.repeat(rng.below(3))}")
    expect (fast_report(padded) catch e { e.message }) == expected
  }
}
