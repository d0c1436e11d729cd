// Rounds a repair's prices to end in .99, wherever the floors and the order of the range allow it.
import ./bits { include, tile_size }
import ./conflicts
import ./excused { Excused }
import ./lineup { Lineup }
import ./money { Cents }
import ./ordering { ascending }
import ./repair { Repair }
import ./terms { Terms }

// Carries a change from `was` to `price` on to the nearest amount that ends in .99, if there's one.
fn onward(was: Cents, price: Cents) -> Cents {
  cents = price % 100
  if price == was or cents == 99 { return price }
  if price > was { return price.checked_add(99 - cents) else price }
  Cents.of(price - cents - 1) else price
}

// Rounds each of a least repair's changes, unless that would take the price under its floor or turn
// a pair upside down.
pub fn end_in_99(lineup: Lineup, terms: [Terms], least: Repair) -> Repair {
  require terms.size == lineup.size()

  wanted = List<Cents>.filled_by(terms.size, p => {
    rounded = onward(terms[p].price, least.prices[p])
    if rounded >= terms[p].floor { rounded } else { least.prices[p] }
  })

  // One pass is enough. If a price is held back, and so is in the way of another, then both wanted
  // the same amount, and whatever stopped the first stops the second too.
  held_by = conflicts.supports(lineup, wanted)
  is_too_dear = over_a_better(lineup, least.excused, wanted)
  prices = List<Int>.filled_by(terms.size, p => {
    is_held = if wanted[p] < least.prices[p] {
      wanted[p] < wanted[held_by[p]]
    } else {
      is_too_dear[p]
    }

    if is_held { least.prices[p] } else { wanted[p] }
  })

  by_price = repair.check(lineup, terms, least.excused, prices)
  Repair { prices, by_price, excused: least.excused }
}

// Marks each product that costs more than a better one that isn't excused. A sweep would list all
// those pairs, which could take memory for the square of the lineup's size.
simd fn over_a_better(lineup: Lineup, excused: Excused, prices: [Cents]) -> List<Bool> {
  var found = List.filled(prices.size, false)
  var cheaper = List.filled(lineup.comparer.page_count, [u32(0); 16])
  for product in ascending(prices.map(price => Int(price))) {
    found[product] = lineup.comparer.first_better(product, cheaper) is not none
    if not excused.includes(product) { include(edit cheaper[product / tile_size], product) }
  }

  found
}
