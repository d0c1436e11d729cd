import random
import ./products { Product }
import ./samples { any_terms, lineup_of }

test onward {
  74_900, 72_900 => 72_899
  74_900, 72_950 => 72_899
  74_900, 72_998 => 72_899
  74_900, 72_999 => 72_999
  70_000, 80_000 => 80_099
  70_000, 80_099 => 80_099
  80_000, 80_000 => 80_000
  200, 100       => 99
  200, 50        => 50
  200, 0         => 0
  0, 1           => 99
}

expect onward(0, Int.max_value() - 7) == Int.max_value() - 7
expect onward(0, Int.max_value() - 9) == Int.max_value() - 8

fn keeps_the_rules(products: [Product], terms: [Terms], excused: Excused, prices: [Int]) -> Bool {
  for a, better in products {
    if excused.includes(a) { continue }
    if prices[a] < terms[a].floor { return false }
    for b, worse in products {
      if prices[a] < prices[b] and better.is_better_than(worse) { return false }
    }
  }

  true
}

// Amounts are crowded into a few dollars, so that they're often in each other's way.
const crowded_amounts = List<Cents>.filled_by(20, k => 100 * (k / 5) + [0, 1, 50, 98, 99][k % 5])

test "a price is rounded if any choice of the others to round would allow it" (seed: u64) {
  var rng = random.new(seed)
  lineup = lineup_of(samples.any_products(edit rng, 2 + rng.below(8)))
  products = lineup.products()
  terms = any_terms(edit rng, products.size, crowded_amounts, lock_odds: 4)
  least = repair.solve_around(lineup, terms, conflicts.find(lineup, terms))
  var expected = copy least.prices
  for chosen in 0..(1 << terms.size) {
    prices = List<Int>.filled_by(terms.size, p => {
      if (chosen >> p) & 1 == 0 { least.prices[p] } else { onward(terms[p].price, least.prices[p]) }
    })

    if not keeps_the_rules(products, terms, least.excused, prices) { continue }
    for p, price in prices {
      if price != least.prices[p] { expected[p] = price }
    }
  }

  expect end_in_99(lineup, terms, least) == expected
  expect keeps_the_rules(products, terms, least.excused, expected)
}
