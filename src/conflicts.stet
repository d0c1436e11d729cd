// Follows floors and locked prices up the range, to find the locked offers that can't stand.
import ./bits { exclude, has, tile_size }
import ./lineup { Lineup }
import ./money { Cents }
import ./ordering { ascending }
import ./stock { Stock }
import ./terms { Terms, is_conflict, is_hopeless }

// The product `top` is locked at less than `bottom` may cost. That's a worse product, or itself.
pub data Conflict { bottom: Size, top: Size }

pub spec fn Conflict.is_real(self, stock: Stock, terms: [Terms]) -> Bool {
  (@top == @bottom or stock.is_better(@top, @bottom))
    and terms.get(@top) is some(lock)
    and terms.get(@bottom) is some(limit)
    and lock.is_locked
    and lock.price < limit.lowest()
}

pub spec fn tops_one(p: Int, conflicts: [Conflict]) -> Bool {
  any conflict in conflicts { conflict.top == p }
}

// The products along a conflict, from its bottom to its top.
pub type Chain = List<Size>

// Returns the product that holds up each product's price: of itself and all those that it's better
// than, the one whose lowest allowed price is the highest.
pub simd fn supports(lineup: Lineup, lowest: [Cents]) -> List<u32> {
  require lowest.size == lineup.size()
  claim result.size == lowest.size
  claim every p, support in result { support == p or lineup.stock.is_better(p, support) }

  var found = List.filled_by(lowest.size, product => u32(product))
  var unsettled = List.filled(lineup.comparer.page_count, [u32.max_value(); 16])
  var held_up = List<Size>()
  for support in reverse ascending(lowest.map(price => Int(price))) {
    // Whatever settled this product also settled all those that are better.
    if not has(unsettled[support / tile_size], support) { continue }
    held_up.clear()
    held_up.push(support)
    lineup.comparer.each_better(support, unsettled, product => {
      invariant every p in held_up { p == support or lineup.stock.is_better(p, support) }

      held_up.push(product)
    })

    for product in held_up {
      found[product] = support
      exclude(edit unsettled[product / tile_size], product)
    }
  }

  found
}

// Returns a conflict for each locked offer that's too low. If there are none, consistent prices
// exist, since every product could cost what its support's lowest price is.
pub fn find(lineup: Lineup, terms: [Terms]) -> List<Conflict> {
  claim every conflict in result { conflict.is_real(lineup.stock, terms) }
  claim if not result.is_empty() { is_hopeless(lineup.stock, terms) }

  held_by = supports(lineup, terms.map(own => own.lowest()))
  var found = List<Conflict>()
  for top, own in terms {
    if own.is_locked and own.price < terms[held_by[top]].lowest() {
      found.push(Conflict { bottom: held_by[top], top })
    }
  }

  found
}

// Fills in the steps of each conflict. Only the report needs them, and they can take memory for the
// square of the lineup's size. The climb isn't proved, so the plain comparison checks it.
pub fn chains(lineup: Lineup, terms: [Terms], conflicts: [Conflict]) -> List<Chain> {
  claim every chain in result { is_conflict(lineup.products(), terms, chain) }
  claim result.size == conflicts.size
    and every at, chain in result { chain.last() == conflicts[at].top }

  if conflicts.is_empty() { return [] }
  var found = List<Chain>()
  for conflict in conflicts {
    found.push(lineup.comparer.climb(conflict.bottom, conflict.top))
  }

  products = lineup.products()
  for chain in found {
    if not is_conflict(products, terms, chain) { panic("a support leads to a conflict") }
  }

  found
}
