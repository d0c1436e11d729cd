import random
import ./changes
import ./products { Product }
import ./samples { amounts_below, any_terms, lineup_of }

fn outcome(lineup: Lineup, terms: [Terms]) -> Outcome {
  prices = terms.map(own => Int(own.price))
  least_prices = conflicts.supports(lineup, terms.map(own => own.floor)).map(p => terms[p].floor)
  solve(lineup, terms, least_prices, lineup.upside_down(prices))
}

// Tries every price from 0 to `spread - 1` for every product, and returns the consistent prices
// with the least change, and of those, the least sum.
fn by_brute_force(
  products: [Product],
  terms: [Terms],
  spread: Int,
  excused: [Size] = [],
) -> List<Int>? {
  var candidates: List<List<Int>> = [[]]
  for next, own in terms {
    var longer = List<List<Int>>()
    for prices in candidates {
      for price in 0..spread {
        var fits =
          (price >= own.floor or excused.has(next)) and (price == own.price or not own.is_locked)
        for other, other_price in prices {
          (cheap, dear) = if price < other_price { (next, other) } else { (other, next) }
          if price == other_price or excused.has(cheap) { continue }
          if products[cheap].is_better_than(products[dear]) { fits = false }
        }

        if fits { longer.push(prices + [price]) }
      }
    }

    candidates = longer
  }

  candidates.min_by(prices => {
    (List.filled_by(terms.size, p => (prices[p] - terms[p].price).abs()).sum(), prices.sum())
  })
}

test "the outcome is the one that trying all prices gives" (seed: u64, count: u8) {
  var rng = random.new(seed)
  lineup = lineup_of(samples.any_products(edit rng, count % 7))
  products = lineup.products()
  spread = 2 + rng.below(4)
  terms = any_terms(edit rng, products.size, amounts_below(spread), lock_odds: 5)
  expected = by_brute_force(products, terms, spread)
  match outcome(lineup, terms) {
    :repaired(repair) => expect expected == repair.prices
    :impossible(_) => expect expected is none
  }
}

test "excused locks cap no price, and get the repair that trying all prices gives" (seed: u64) {
  var rng = random.new(seed)
  lineup = lineup_of(samples.any_products(edit rng, 3 + rng.below(5)))
  products = lineup.products()
  spread = 2 + rng.below(3)
  terms = any_terms(edit rng, products.size, amounts_below(spread), lock_odds: 2)
  stuck = conflicts.find(lineup, terms)
  tops = conflicts.chains(lineup, terms, stuck).map(chain => chain[chain.size - 1])
  repair = solve_around(lineup, terms, stuck)
  expect by_brute_force(products, terms, spread, tops) == repair.prices

  found = changes.trace_causes(lineup, terms, repair)
  expect changes.trace_causes(lineup, terms, repair, reach: 0) == found
  expect not found.any(change => change.cause is :capped_by(p) and tops.has(p))
}

test "a large range that can be repaired is, with causes, and then needs no more" (seed: u64) {
  var rng = random.new(seed)
  lineup = lineup_of(samples.any_products(edit rng, 150))
  products = lineup.products()
  var terms = List<Terms>()
  for product in products {
    // These prices are in order, and every floor and lock allows them.
    fair = 8000 + 100 * product.scores.sum(score => score else 0)
    is_locked = rng.below(20) == 0
    price = if is_locked { fair } else { fair - 500 + rng.below(1000) }
    terms.push(Terms { price, floor: fair - rng.below(600), is_locked })
  }

  :repaired(repair) = outcome(lineup, terms) else panic("the fair prices are consistent")
  prices = repair.prices
  for a, better in products {
    for b, worse in products {
      expect prices[a] >= prices[b] or not better.is_better_than(worse)
    }
  }

  found = changes.trace_causes(lineup, terms, repair)
  expect changes.trace_causes(lineup, terms, repair, reach: rng.below(3)) == found
  for change in found {
    product = products[change.product]
    expect match change.cause {
      :own_floor => change.price == terms[change.product].floor
      :above_own_floor => false
      :capped_by(p) => prices[p] == change.price and products[p].is_better_than(product)
      :held_up_by(p) => prices[p] == change.price and product.is_better_than(products[p])
    }
  }

  applied = List.filled_by(terms.size, p => Terms { ..terms[p], price: prices[p] })
  expect outcome(lineup, applied) == :repaired(repair)
}
