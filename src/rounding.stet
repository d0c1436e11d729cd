// Rounds a repair's prices to end in .99, wherever the floors and the order of the range allow it.
import ./bits { empty_tile, holds, include, tile_size }
import ./conflicts
import ./excused { Excused }
import ./lineup { Lineup }
import ./money { Cents }
import ./ordering { ascending }
import ./repair { Repair }
import ./stock { Stock }
import ./terms { Terms, fits_around }

// `amount` is the first that ends in .99, going on from `price` the way that it moved from `was`.
spec fn is_next_99(was: Int, price: Int, amount: Int) -> Bool {
  0 <= amount <= Int.max_value()
    and amount % 100 == 99
    and (was < price <= amount <= price + 99 or price - 99 <= amount <= price < was)
}

// With the repair's other prices, this one would be under its floor or in an upside-down pair.
spec fn is_barred(
  stock: Stock,
  terms: [Terms],
  excused: Excused,
  prices: [Int],
  p: Int,
  amount: Int,
) -> Bool {
  (terms.get(p) is some(own) and amount < own.floor) or any other, price in prices {
    (stock.is_better(p, other) and amount < price)
      or (stock.is_better(other, p) and not excused.has(other) and price < amount)
  }
}

// Each price goes on to end in .99 unless that's barred, and otherwise stays.
pub spec fn is_rounding(stock: Stock, terms: [Terms], least: Repair, rounded: [Int]) -> Bool {
  least.prices.size == terms.size and rounded.size == terms.size and every p, own in terms {
    (rounded[p] == least.prices[p] or is_next_99(own.price, least.prices[p], rounded[p]))
      and every amount: Int {
        if is_next_99(own.price, least.prices[p], amount) {
          rounded[p] == amount or is_barred(stock, terms, least.excused, rounded, p, amount)
        }
      }
  }
}

// Carries a change from `was` to `price` on to the nearest amount that ends in .99, if there's one.
fn onward(was: Cents, price: Cents) -> Cents {
  cents = price % 100
  if price == was or cents == 99 { return price }
  if price > was { return price.checked_add(99 - cents) else price }
  Cents.of(price - cents - 1) else price
}

// Rounds each of a least repair's changes, unless that would take the price under its floor or turn
// a pair upside down.
pub fn end_in_99(lineup: Lineup, terms: [Terms], least: Repair) -> List<Int> {
  require terms.size == lineup.size(), least.prices.size == terms.size
  claim fits_around(lineup.stock, terms, least.excused, result)
  claim is_rounding(lineup.stock, terms, least, result)

  wanted = List<Cents>.filled_by(terms.size, p => {
    rounded = onward(terms[p].price, least.prices[p])
    if rounded >= terms[p].floor { rounded } else { least.prices[p] }
  })

  // One pass is enough. If a price is held back, and so is in the way of another, then both wanted
  // the same amount, and whatever stopped the first stops the second too.
  held_by = conflicts.supports(lineup, wanted)
  is_too_dear = over_a_better(lineup, least.excused, wanted)
  prices = List<Int>.filled_by(terms.size, p => {
    is_held = if wanted[p] < least.prices[p] {
      wanted[p] < wanted[held_by[p]]
    } else {
      is_too_dear[p]
    }

    if is_held { least.prices[p] } else { wanted[p] }
  })

  _ = repair.check(lineup, terms, least.excused, prices)
  prices
}

// Marks each product that costs more than a better one that isn't excused. A sweep would list all
// those pairs, which could take memory for the square of the lineup's size.
simd fn over_a_better(lineup: Lineup, excused: Excused, prices: [Cents]) -> List<Bool> {
  require prices.size == lineup.size()
  claim result.size == prices.size and every p in 0..prices.size {
    if result[p] {
      any better, price in prices {
        lineup.stock.is_better(better, p) and not excused.has(better) and price < prices[p]
      }
    }
  }

  var found = List.filled(prices.size, false)
  var cheaper = List.filled(lineup.comparer.page_count, empty_tile())
  by_price = ascending(prices.map(price => Int(price)))
  for at, product in by_price {
    invariant cheaper.size == lineup.comparer.page_count and every p in 0..prices.size {
      if holds(cheaper[p / tile_size], p) {
        not excused.has(p) and any k in 0..at { by_price[k] == p }
      }
    }

    found[product] = lineup.comparer.first_better(product, cheaper) is not none
    if not excused.includes(product) { include(edit cheaper[product / tile_size], product) }
  }

  found
}
