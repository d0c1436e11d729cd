// Repairs one stretch's prices, or finds that it can't be done.
import ./bits { each_in }
import ./conflicts { Chain }
import ./fit
import ./lineup { Lineup }
import ./ordering { ascending }
import ./pairs { Pairs }
import ./terms { Terms, is_conflict }

pub type Outcome = repaired(List<Int>) | impossible(List<Chain>)

// Returns the consistent prices that change the fewest cents in total, and of those, the lowest.
// `pairs` are those that are upside down before the repair.
pub fn solve(lineup: Lineup, terms: [Terms], pairs: Pairs) -> Outcome {
  require terms.size == lineup.size()

  // A repair never goes under a floor, and never touches a locked offer.
  claim if result is :repaired(prices) {
    prices.size == terms.size and every p in 0..terms.size {
      prices[p] >= terms[p].floor and (if terms[p].is_locked { prices[p] == terms[p].price })
    }
  }

  claim if result is :impossible(chains) {
    chains.size > 0 and every chain in chains { is_conflict(lineup.products(), terms, chain) }
  }

  supports = conflicts.supports(lineup, terms)
  chains = conflicts.chains(lineup, terms, supports)
  if not chains.is_empty() { return :impossible(chains) }
  prices = fit.nearest_in_order(pairs, within_limits(terms, pairs, supports))
  check(lineup, terms, prices)
  :repaired(prices)
}

// Makes the changes that any repair has to: up to the floors and locks below a product, and down to
// the locks above it. These limits rise along the range, so the nearest prices in order to ones
// that are within them are within them too, and the fit needn't know about them.
// Nor can they turn over a pair that was in order.
fn within_limits(terms: [Terms], pairs: Pairs, supports: [Size]) -> List<Int> {
  var targets =
    List.filled_by(terms.size, p => Int(max(terms[p].price, terms[supports[p]].lowest())))
  for worse, edit target in targets {
    each_in(pairs.above(worse), better => {
      if terms[better].is_locked { target = min(target, terms[better].price) }
    })
  }

  targets
}

// The search isn't proved, so its answer is checked before anybody sees it.
fn check(lineup: Lineup, terms: [Terms], prices: [Int]) {
  claim prices.size == terms.size and every p in 0..terms.size { terms[p].allows(prices[p]) }

  if prices.size != terms.size { panic("a repair has a price for each product") }
  for p, own in terms {
    if not own.allows(prices[p]) { panic("a repair keeps to the floors and locks") }
  }

  if not lineup.upside_down(prices, ascending(prices)).words.is_empty() {
    panic("a repair leaves no pair upside down")
  }
}
