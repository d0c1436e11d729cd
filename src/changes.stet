// Traces each repaired price to the neighbor in the range that forced it.
import ./lineup { Lineup }
import ./repair { Repair }
import ./terms { Terms }

pub type Cause = own_floor | capped_by(Size) | held_up_by(Size)

pub data Change { product: Size, price: Int, cause: Cause }

// Lists the changes from the cheapest product up. This has to be a least repair, in which a price
// moves no further than it must: it stops at its floor, or level with another product's.
pub simd fn trace_causes(lineup: Lineup, terms: [Terms], repair: Repair) -> List<Change> {
  var changed = List.filled(terms.size, u32(0)), count: Size = 0
  for at, product in repair.by_price {
    changed[count] = u32(at)
    count += Int(repair.prices[product] != terms[product].price)
  }

  changed[..count].map(at => {
    product = repair.by_price[at]
    cause = cause_of(lineup, terms[product], repair, at)
      else panic("a least repair moves no price without a cause")
    Change { product, price: repair.prices[product], cause }
  })
}

// The changed product is at `at` in the order of price. Of those that end up level with it, the
// nearest is chosen, so that the causes lead along the range a step at a time.
inline fn cause_of(lineup: Lineup, terms: Terms, repair: Repair, at: Size) -> Cause? {
  product = repair.by_price[at]
  price = repair.prices[product]
  if price < terms.price {
    better = try repair.by_price[at + 1..].first_where(other => lineup.is_better(other, product))
    if repair.prices[better] == price { :capped_by(better) } else { none }
  } else if price == terms.floor {
    :own_floor
  } else {
    worse = try repair.by_price[..at].last_where(other => lineup.is_better(product, other))
    if repair.prices[worse] == price { :held_up_by(worse) } else { none }
  }
}
