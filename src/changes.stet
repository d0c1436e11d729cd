// Traces each repaired price to the neighbor in the range that forced it.
import ./bits { exclude, include, tile_size }
import ./lineup { Lineup }
import ./proposal { Proposal }
import ./repair { Repair }
import ./terms { Terms }

pub type Cause = own_floor | above_own_floor | capped_by(Size) | held_up_by(Size)

pub data Change { product: Size, price: Int, cause: Cause }

// Lists a proposal's changes at their final prices, from the cheapest up.
pub fn proposed(lineup: Lineup, terms: [Terms], proposal: Proposal) -> List<Change> {
  var found = trace_causes(lineup, terms, proposal.least), has_moved = false
  for edit change in found {
    price = proposal.prices[change.product]
    if price == change.price { continue }
    if change.cause is :own_floor { change.cause = :above_own_floor }
    (change.price, has_moved) = (price, true)
  }

  if has_moved { found.sort_by_int(change => change.price) }
  found
}

// Lists the changes from the cheapest product up. This has to be a least repair, in which a price
// moves no further than it must: it stops at its floor, or level with another product's. Of those
// that end up level with it, the nearest is chosen, so that the causes lead along the range a step
// at a time. That's nearly always within `reach` of it in the order of price. An excused lock caps
// nothing.
pub simd fn trace_causes(
  lineup: Lineup,
  terms: [Terms],
  repair: Repair,
  reach: Size = 256,
) -> List<Change> {
  var changed = List.filled(terms.size, u32(0)), count: Size = 0
  for at, product in repair.by_price {
    changed[count] = u32(at)
    count += Int(repair.prices[product] != terms[product].price)
  }

  var found = List<Change>(), distant = Map<u32, Neighbors>()
  found.reserve(count)
  for at in changed[..count] {
    product = repair.by_price[at]
    price = repair.prices[product]
    is_lowered = price < terms[product].price
    if not is_lowered and price == terms[product].floor {
      found.push(Change { product, price, cause: :own_floor })
      continue
    }

    var neighbor: u32? = if is_lowered {
      repair.by_price[at + 1..].first_items(reach).first_where(
        other => lineup.is_better(other, product) and not repair.excused.includes(other)
      )
    } else {
      repair.by_price[..at].last_items(reach).last_where(other => lineup.is_better(product, other))
    }

    if neighbor is none {
      if not distant.has(product) { distant = neighbors_at(lineup, repair, price) }
      neighbor = if is_lowered {
        distant.get(product)?.better else none
      } else {
        distant.get(product)?.worse else none
      }
    }

    other = neighbor else panic("a least repair moves no price without a cause")
    if repair.prices[other] != price { panic("a least repair stops level with its cause") }
    found.push(Change {
      product,
      price,
      cause: if is_lowered { :capped_by(other) } else { :held_up_by(other) },
    })
  }

  found
}

// The nearest products to one, of those that have its price.
data Neighbors { better: u32? = none, worse: u32? = none }

// Finds them for all the products at a price at once, in case there are thousands.
simd fn neighbors_at(lineup: Lineup, repair: Repair, price: Int) -> Map<u32, Neighbors> {
  start = repair.by_price.partition_point(product => repair.prices[product] < price)
  end = repair.by_price.partition_point(product => repair.prices[product] <= price)
  var level = List.filled(lineup.comparer.page_count, [u32(0); 16])
  for product in repair.by_price[start..end] {
    if not repair.excused.includes(product) { include(edit level[product / tile_size], product) }
  }

  var found = Map<u32, Neighbors>(), unheld = copy level, held = List<Size>()
  for worse in reverse repair.by_price[start..end] {
    found[worse] = Neighbors { better: lineup.comparer.first_better(worse, level) }
    held.clear()
    lineup.comparer.each_better(worse, unheld, better => held.push(better))
    for better in held {
      found.get_or_insert(u32(better), Neighbors {}).worse = worse
      exclude(edit unheld[better / tile_size], better)
    }
  }

  found
}
