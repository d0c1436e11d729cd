// Checks each stretch of the sale, and writes what it finds as it goes.
import io
import ./bits { each_in }
import ./changes { Change }
import ./conflicts { Chain }
import ./lineup { Lineup }
import ./ordering { ascending }
import ./money
import ./pairs { Pairs }
import ./products { Product }
import ./repair
import ./sale { Promotion }
import ./shelf { Shelf }
import ./terms { Terms }

// From the best to the worst.
pub table Verdict | exit_code: u8 {
  in_order        | 0
  repairable      | 1
  conflict        | 3
}

// A product as it's sold during one stretch. With no offer, it's at its regular price.
type Listing { product: read Product, terms: Terms, promotion: Promotion? }

fn Listing.price(self) -> Int { @terms.price }

fn Listing.describe(self) -> Text {
  start = "{@product.name} at {money.show(@price())}"
  promotion = @promotion else return "{start} (regular price)"
  "{start} ({promotion.name}{if promotion.is_locked { ", locked" } else { "" }})"
}

// Returns the worst verdict of any stretch.
pub fn write(edit shelf: Shelf, promotions: [Promotion], add: fn([u8]) fails io.Error) -> Verdict {
  products = shelf.lineup.products()
  for product in products {
    if not product.is_fully_specified() {
      add("Not compared, since a specification is missing: {product.name}\n")
    }
  }

  var worst = Verdict.in_order
  for stretch in sale.stretches(promotions) {
    add("{stretch.first}{if stretch.last > stretch.first { " to {stretch.last}" } else { "" }}\n")
    shelf.move_to(stretch.first.day_number(), promotions)
    var listings = List<Listing>()
    for p, product in products {
      listings.push(Listing {
        product,
        terms: shelf.terms[p],
        promotion: promotions.get(Int(shelf.sources[p]) - 1),
      })
    }

    verdict = write_stretch(shelf.lineup, listings, add)
    if verdict.exit_code > worst.exit_code { worst = verdict }
  }

  worst
}

fn write_stretch(lineup: Lineup, listings: [Listing], add: fn([u8]) fails io.Error) -> Verdict {
  prices = listings.map(listing => listing.price())
  by_price = ascending(prices)
  pairs = lineup.upside_down(prices, by_price)
  write_pairs(pairs, by_price, listings, add)
  terms = listings.map(listing => listing.terms)
  match repair.solve(lineup, terms, pairs) {
    :repaired(repaired) =>
      write_repair(changes.trace_causes(lineup, terms, repaired), listings, add)
    :impossible(chains) => {
      for chain in chains { write_conflict(chain, listings, add) }
      add("  No consistent prices exist, so no repair is proposed.\n")
      :conflict
    }
  }
}

fn write_pairs(pairs: Pairs, by_price: [u32], listings: [Listing], add: fn([u8]) fails io.Error) {
  // A product can be in thousands of pairs or in none, so it's described once, when it's needed.
  var descriptions = List.filled(listings.size, Text()), line = ""
  for worse in by_price {
    each_in(pairs.above(worse), better => {
      for product in [better, Size(worse)] {
        if descriptions[product].is_empty() { descriptions[product] = listings[product].describe() }
      }

      line.clear()
      line.add("  Upside down: {descriptions[better]} is better than {descriptions[worse]}\n")
      add(line)
    })
  }
}

fn write_repair(found: [Change], listings: [Listing], add: fn([u8]) fails io.Error) -> Verdict {
  if found.is_empty() {
    add("  Prices are in order.\n")
    return :in_order
  }

  var total = i128(0)
  for change in found {
    add("  Repair: {describe_change(change, listings)}\n")
    total += (change.price - listings[change.product].price()).abs()
  }

  noun = if found.size == 1 { "repair" } else { "repairs" }
  add("  {found.size} {noun}, moving prices by {money.show(total)} in all.\n")
  :repairable
}

fn describe_change(change: Change, listings: [Listing]) -> Text {
  listing = listings[change.product]
  verb = if change.price < listing.price() { "lower" } else { "raise" }
  reason = match change.cause {
    :own_floor => "its floor"
    :capped_by(better) => "to cost no more than {listings[better].product.name}"
    :held_up_by(worse) => "to cost no less than {listings[worse].product.name}"
  }

  warning = if change.price > listing.product.regular { " (above its regular price)" } else { "" }
  "{verb} {listing.describe()} to {money.show(change.price)}, {reason}{warning}"
}

fn write_conflict(chain: Chain, listings: [Listing], add: fn([u8]) fails io.Error) {
  top = listings[chain[chain.size - 1]]
  bottom = listings[chain[0]]
  lowest = bottom.terms.lowest()
  add("  Conflict: {top.describe()} can't cost less than {money.show(lowest)}, because\n")
  for link in reverse 1..chain.size {
    better = listings[chain[link]].product
    add("    {better.name} is better than {listings[chain[link - 1]].product.name}\n")
  }

  limit = if lowest == bottom.product.floor { "has a floor of" } else { "is locked at" }
  add("    {bottom.product.name} {limit} {money.show(lowest)}\n")
}
