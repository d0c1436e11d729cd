// A range of products, with all that stays the same for it from one stretch to the next.
import ./conflicts { Conflict, tops_one }
import ./lineup { Lineup }
import ./money { Cents }
import ./pairs { Pairs }
import ./policy { Policy }
import ./repair { Repair, are_floors_below, cents_moved }
import ./rounding
import ./sale { Bundle, Offer, Promotion, Tag }
import ./terms { Terms, fits, fits_around, is_hopeless }
import ./undercuts

pub type Shelf {
  pub readonly lineup: Lineup,
  pub readonly positions: List<u32>,       // where each product is in the order of all the products
  pub readonly least_prices: List<Cents>,  // the highest floor at or below each product
  // Each offer names its product by its position in the lineup.
  pub readonly bundles: List<Bundle> = [],
}
  claim are_floors_below(@lineup.stock, @least_prices)

pub spec fn Shelf.is_dated_by(self, promotions: [Promotion]) -> Bool {
  every bundle in @bundles { bundle.is_dated_by(promotions) }
}

pub fn Shelf.new(take lineup: Lineup, take positions: List<u32>) -> Shelf {
  claim identical(result.lineup, lineup)
    and result.positions == positions
    and result.bundles.is_empty()

  floors = lineup.stock.floors
  least_prices = conflicts.supports(lineup, floors).map(support => floors[support])
  Shelf { lineup, positions, least_prices }
}

pub fn Shelf.set_offers(edit self, take bundles: List<Bundle>) { @bundles = bundles }

// All that's decided about a shelf for one day. The rest of the program only puts it into words.
pub data Review {
  tags: List<Tag>,
  terms: List<Terms>,
  pairs: Pairs,
  conflicts: List<Conflict>,
  repair: Repair?,
  unrounded: Repair?,        // what the repair was at first, if it has been rounded
  also_raised: List<Offer>,  // the offers that a repair raises, besides those that set the tags
}

pub fn Shelf.review(self, day: Int, promotions: [Promotion], policy: Policy) -> Review {
  proved require @is_dated_by(promotions)
  spec stock = @lineup.stock
  spec tags = result.tags
  spec least = result.unrounded else result.repair

  // The terms are the day's prices and locks, and the products' own floors.
  claim tags == sale.tags_on(day, stock.regular, @bundles, promotions)
  claim result.terms.size == tags.size and every p, own in result.terms {
    own.price == tags[p].price
      and own.is_locked == tags[p].is_locked
      and own.floor == stock.floors[p]
  }

  // The report goes by the lists' heads, so each has to be the product whose list it is.
  claim result.pairs.is_filed()

  // A pair is listed once if the better product costs less that day, and otherwise not at all.
  claim every a in 0..tags.size {
    every b in 0..tags.size {
      result.pairs.times_listed(a, b)
        == Int(stock.is_better(a, b) and tags[a].price < tags[b].price)
    }
  }

  // Without a conflict, there's a repair, which is consistent, and was the smallest until rounded.
  claim if result.conflicts.is_empty() {
    result.repair is some(found) and fits(stock, result.terms, found.prices)
  }

  claim if result.conflicts.is_empty() {
    least is some(found) and fits(stock, result.terms, found.prices) and every others: List<Int> {
      if fits(stock, result.terms, others) {
        cents_moved(result.terms, found.prices) <= cents_moved(result.terms, others)
      }
    }
  }

  // There are conflicts only if no consistent prices exist, and every one is real.
  claim if not result.conflicts.is_empty() {
    is_hopeless(stock, result.terms)
      and every conflict in result.conflicts { conflict.is_real(stock, result.terms) }
  }

  // Then there's a repair only on request. It excuses just the locks that have conflicts.
  claim (result.repair is not none) == (result.conflicts.is_empty() or policy.excuses_conflicts)
  claim if result.repair is some(found) {
    fits_around(stock, result.terms, found.excused, found.prices)
      and least is some(exact)
      and exact.excused == found.excused
      and exact.is_least(stock, result.terms)
      and every p: Int { found.excused.has(p) == tops_one(p, result.conflicts) }
  }

  // It's rounded only on request.
  claim (result.unrounded is not none) == (policy.ends_in_99 and result.repair is not none)
  claim if result.unrounded is some(exact) and result.repair is some(found) {
    rounding.is_rounding(stock, result.terms, exact, found)
  }

  // That moves a repaired price by 0.99 at most, and never changes one that has no repair.
  claim if least is some(exact) and result.repair is some(found) {
    every p, tag in tags {
      (found.prices[p] - exact.prices[p]).abs() <= if exact.prices[p] == tag.price { 0 } else { 99 }
    }
  }

  // No offer undercuts a repaired price, once the one on the tag and those listed have been raised.
  claim if result.repair is some(found) {
    every bundle in @bundles {
      every offer in bundle.offers {
        if promotions[offer.promotion].runs_on(day) {
          offer.price >= found.prices[offer.product]
            or undercuts.sets_tag(offer, tags)
            or result.also_raised.has(offer)
        }
      }
    }
  }

  // Each such row is listed once, even if it repeats another, and nothing else is.
  claim undercuts.are_by_product_and_price(result.also_raised)
  claim if result.repair is some(found) {
    every one: Offer {
      result.also_raised.count(row => row == one)
        == if one.is_under(found.prices, day, promotions) {
          max(one.rows_in(@bundles) - Int(undercuts.sets_tag(one, tags)), 0)
        } else {
          0
        }
    }
  }

  today = sale.tags_on(day, @lineup.stock.regular, @bundles, promotions)
  terms = List.filled_by(today.size, p => Terms {
    price: today[p].price,
    floor: @lineup.stock.floors[p],
    is_locked: today[p].is_locked,
  })

  pairs = @lineup.upside_down(today.map(tag => Int(tag.price)))
  var conflicts = List<Conflict>(), proposed: Repair? = none
  match repair.solve(@lineup, terms, @least_prices, pairs) {
    :repaired(found) => proposed = found
    :impossible(found) => {
      conflicts = found
      if policy.excuses_conflicts { proposed = repair.solve_around(@lineup, terms, conflicts) }
    }
  }

  unrounded = if policy.ends_in_99 { proposed.take() } else { none }
  if unrounded is some(exact) { proposed = rounding.end_in_99(@lineup, terms, exact) }

  also_raised: List<Offer> = match proposed {
    some(found) => undercuts.find(found.prices, today, day, @bundles, promotions)
    none => []
  }

  Review { tags: today, terms, pairs, conflicts, repair: proposed, unrounded, also_raised }
}
