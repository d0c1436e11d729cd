// Traces each repaired price to the neighbor in the range that forced it.
import ./lineup { Lineup }
import ./ordering { ascending }
import ./terms { Terms }

pub type Cause = own_floor | capped_by(Size) | held_up_by(Size)

pub data Change { product: Size, price: Int, cause: Cause }

// Lists the changes from the dearest product down. `prices` has to be a least repair, in which a
// price moves no further than it must: it stops at its floor, or level with another product's.
pub fn trace_causes(lineup: Lineup, terms: [Terms], prices: [Int]) -> List<Change> {
  var found = List<Change>()
  for level in ascending(prices).chunks_by(product => prices[product]) {
    for at, product in level {
      price = prices[product]
      if price == terms[product].price { continue }
      cause = cause_of(lineup, terms[product], price, level, at)
        else panic("a least repair moves no price without a cause")
      found.push(Change { product, price, cause })
    }
  }

  found.reverse()
  found
}

// `level` has the products that end up at this price, worst first, and the changed one is at `at`.
// The nearest of them is chosen, so that the causes lead along the range a step at a time.
fn cause_of(lineup: Lineup, terms: Terms, price: Int, level: [u32], at: Size) -> Cause? {
  product = level[at]
  if price < terms.price {
    :capped_by(try level[at + 1..].first_where(other => lineup.is_better(other, product)))
  } else if price == terms.floor {
    :own_floor
  } else {
    :held_up_by(try level[..at].last_where(other => lineup.is_better(product, other)))
  }
}
