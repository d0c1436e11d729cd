// A shelf is what one core reviews at a time. It has the lineup of one large range or of several
// small ones, their offers, and all else that stays the same from one stretch to the next.
import ./conflicts { Conflict, tops_one }
import ./lineup { Lineup }
import ./money { Cents }
import ./pairs { Pairs }
import ./policy { Policy }
import ./proposal { Proposal, are_final, final_prices }
import ./repair { are_floors_below }
import ./sale { Bundle, Offer, Promotion, Tag }
import ./terms { Terms, fits_around, is_hopeless }
import ./undercuts

pub type Shelf {
  pub readonly lineup: Lineup,
  pub readonly positions: List<u32>,       // where each product is in the order of all the products
  pub readonly least_prices: List<Cents>,  // the highest floor at or below each product
  // Each offer names its product by its position in the lineup.
  pub readonly bundles: List<Bundle> = [],
}
  claim are_floors_below(@lineup.stock, @least_prices)

pub spec fn Shelf.is_dated_by(self, promotions: [Promotion]) -> Bool {
  every bundle in @bundles { bundle.is_dated_by(promotions) }
}

pub fn Shelf.new(take lineup: Lineup, take positions: List<u32>) -> Shelf {
  claim identical(result.lineup, lineup)
    and result.positions == positions
    and result.bundles.is_empty()

  floors = lineup.stock.floors
  least_prices = conflicts.supports(lineup, floors).map(support => floors[support])
  Shelf { lineup, positions, least_prices }
}

pub fn Shelf.set_offers(edit self, take bundles: List<Bundle>) { @bundles = bundles }

// What's found on one shelf for one day. A conflict on another shelf may still withhold its
// proposal.
pub data Review {
  tags: List<Tag>,
  terms: List<Terms>,
  pairs: Pairs,
  conflicts: List<Conflict>,
  proposal: Proposal?,
}

pub fn Review.has_changes(self) -> Bool {
  some(proposal) = @proposal else return false
  for p, tag in @tags {
    if proposal.prices[p] != tag.price { return true }
  }

  false
}

// The terms are the tags' prices and locks, and the products' own floors.
spec fn are_terms_for(tags: [Tag], floors: [Cents], terms: [Terms]) -> Bool {
  terms.size == tags.size and every p, own in terms {
    own.price == tags[p].price and own.is_locked == tags[p].is_locked and floors.get(p) == own.floor
  }
}

pub fn Shelf.review(self, day: Int, promotions: [Promotion], policy: Policy) -> Review {
  proved require @is_dated_by(promotions)
  spec stock = @lineup.stock
  spec tags = result.tags

  // It goes by the day's own prices and locks.
  claim tags == sale.tags_on(day, stock.regular, @bundles, promotions)
    and are_terms_for(tags, stock.floors, result.terms)

  // A pair is listed once if the better product costs less that day, and otherwise not at all.
  claim result.pairs.is_filed() and every a in 0..tags.size {
    every b in 0..tags.size {
      result.pairs.times_listed(a, b)
        == Int(stock.is_better(a, b) and tags[a].price < tags[b].price)
    }
  }

  // There are conflicts only if no consistent prices exist, and every one is real.
  claim if not result.conflicts.is_empty() {
    is_hopeless(stock, result.terms)
      and every conflict in result.conflicts { conflict.is_real(stock, result.terms) }
  }

  // There's a proposal just if there's no conflict, or conflicts are excused.
  claim (result.proposal is not none) == (result.conflicts.is_empty() or policy.excuses_conflicts)

  // Its prices keep to the floors, the locks and the order, apart from just the locks that
  // conflict.
  claim if result.proposal is some(own) {
    fits_around(stock, result.terms, own.least.excused, own.prices)
      and every p: Int { own.least.excused.has(p) == tops_one(p, result.conflicts) }
  }

  // No smaller change would have done, apart from rounding that was asked for.
  claim if result.proposal is some(own) {
    own.least.is_least(stock, result.terms)
      and are_final(stock, result.terms, own.least, policy, own.prices)
      and own.is_near_least(result.terms)
  }

  // It lists just the other rows that have to be raised, so that no offer is left to undercut it.
  claim if result.proposal is some(own) {
    undercuts.are_just(own.also_raised, own.prices, tags, day, @bundles, promotions)
      and undercuts.are_enough(own.also_raised, own.prices, tags, day, @bundles, promotions)
  }

  today = sale.tags_on(day, @lineup.stock.regular, @bundles, promotions)
  terms = List.filled_by(today.size, p => Terms {
    price: today[p].price,
    floor: @lineup.stock.floors[p],
    is_locked: today[p].is_locked,
  })

  pairs = @lineup.upside_down(today.map(tag => Int(tag.price)))
  var conflicts = List<Conflict>()
  least = match repair.solve(@lineup, terms, @least_prices, pairs) {
    :repaired(found) => found
    :impossible(found) => {
      conflicts = found
      if not policy.allows_repairs(has_conflicts: true) {
        return Review { tags: today, terms, pairs, conflicts, proposal: none }
      }

      repair.solve_around(@lineup, terms, conflicts)
    }
  }

  prices = final_prices(@lineup, terms, least, policy)
  also_raised = undercuts.find(prices, today, day, @bundles, promotions)
  Review { tags: today, terms, pairs, conflicts, proposal: Proposal(least, prices, also_raised) }
}
