// Follows floors and locked prices up the range, to find the locked offers that can't stand.
import ./bits { exclude, has, tile_size }
import ./lineup { Lineup }
import ./money { Cents }
import ./ordering { ascending }
import ./terms { Terms, a_conflict_rules_out_all_prices, fits, is_conflict, is_hopeless }

// Positions in a lineup, from the worst product to the best.
pub type Chain = List<Size>

// Returns the product that holds up each product's price: of itself and all those that it's better
// than, the one whose lowest allowed price is the highest.
pub simd fn supports(lineup: Lineup, lowest: [Cents]) -> List<u32> {
  require lowest.size == lineup.size()
  claim result.size == lowest.size
  claim every p, support in result { support == p or lineup.stock.is_better(p, support) }

  var found = List.filled_by(lowest.size, product => u32(product))
  var unsettled = List.filled(lineup.comparer.page_count, [u32.max_value(); 16])
  var held_up = List<Size>()
  for support in reverse ascending(lowest.map(price => Int(price))) {
    // Whatever settled this product also settled all those that are better.
    if not has(unsettled[support / tile_size], support) { continue }
    held_up.clear()
    held_up.push(support)
    lineup.comparer.each_better(support, unsettled, product => {
      invariant every p in held_up { p == support or lineup.stock.is_better(p, support) }

      held_up.push(product)
    })

    for product in held_up {
      found[product] = support
      exclude(edit unsettled[product / tile_size], product)
    }
  }

  found
}

// Returns a chain for each locked offer that's too low. If there are none, consistent prices exist,
// since every product could cost what its support's lowest price is. Unless `are_whole`, each
// has just its ends, since all the steps could take memory for the square of the lineup's size.
pub fn chains(lineup: Lineup, terms: [Terms], are_whole: Bool = true) -> List<Chain> {
  claim every chain in result { is_conflict(lineup.products(), terms, chain) }
  claim if not result.is_empty() { is_hopeless(lineup.stock, terms) }

  held_by = supports(lineup, terms.map(own => own.lowest()))
  var found = List<Chain>()
  for top, own in terms {
    if not own.is_locked or own.price >= terms[held_by[top]].lowest() { continue }
    bottom: Size = held_by[top]
    found.push(
      if are_whole or bottom == top { lineup.comparer.climb(bottom, top) } else { [bottom, top] }
    )
  }

  if found.is_empty() { return found }
  products = lineup.products()
  for chain in found {
    if not is_conflict(products, terms, chain) { panic("a support leads to a conflict") }
  }

  // Any one of the chains is enough.
  prove every prices: List<Int> { not fits(lineup.stock, terms, prices) } by {
    a_conflict_rules_out_all_prices(products, terms, found[0], prices)
  }

  found
}
