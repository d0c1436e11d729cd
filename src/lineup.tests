import random
import ./bits { each_in }
import ./samples { lineup_of, scoring }

fn expect_plain_answers(lineup: Lineup) {
  products = lineup.products()
  everything = List.filled(lineup.comparer.page_count, [u32.max_value(); 16])
  for b, worse in products {
    var plain = List<Size>(), fast = List<Size>()
    for a, better in products {
      expect lineup.is_better(a, b) == better.is_better_than(worse)
      if better.is_better_than(worse) { plain.push(a) }
    }

    lineup.comparer.each_better(b, everything, a => fast.push(a))
    expect fast.sorted() == plain
    expect lineup.comparer.first_better(b, everything) == plain.first().map(a => u32(a))
  }
}

test "every pair matches the plain comparison" (seed: u64, count: u8, few_grades: Bool) {
  var rng = random.new(seed)
  found = samples.any_products(edit rng, count % 140)
  lineup = lineup_of(found, if few_grades { 2 } else { compare.max_grades })
  products = lineup.products()
  expect products == found.sorted_by(
    product => (product.scores.map(score => (score is not none, score else 0)), product.name)
  )
  expect_plain_answers(lineup)
}

test "lineups that end at the edge of a word or a tile match the plain comparison" {
  var rng = random.new(each(1, 2, 3))
  expect_plain_answers(
    lineup_of(samples.any_products(edit rng, each(0, 1, 63, 64, 65, 128, 129, 511, 512, 513, 1100)))
  )
}

test "scores of any size match the plain comparison" (rows: List<(Int?, Int?)>) {
  expect_plain_answers(lineup_of(rows.map(((a, b)) => scoring([a, b]))))
}

test "twins that fill whole words aren't better than each other" {
  count = each(128, 130)
  expect_plain_answers(lineup_of(List.filled_by(count, i => scoring([i / 129]))))
}

test "each step of a climb is to the first product that the plain comparison puts between" (
  seed: u64,
) {
  var rng = random.new(seed)
  found = samples.any_products(edit rng, 1 + rng.below(if rng.below(4) == 0 { 1200 } else { 80 }))
  lineup = lineup_of(found, if rng.below(2) == 0 { 3 } else { compare.max_grades })
  products = lineup.products()
  for _ in 0..40 {
    top = rng.below(products.size)
    bottom = rng.below(top + 1)
    if bottom != top and not products[top].is_better_than(products[bottom]) { continue }
    steps = lineup.comparer.climb(bottom, top)
    expect steps.first() == bottom and steps.find(top) == steps.size - 1
    for k in 1..steps.size {
      between = products.find_where(product => {
        product.is_better_than(products[steps[k - 1]]) and products[top].is_better_than(product)
      })

      expect steps[k] == (between else top)
    }
  }
}

fn expect_plain_pairs(edit rng: random.Rng, count: Size) {
  found = samples.any_products(edit rng, count)
  lineup = lineup_of(found, if rng.below(2) == 0 { 3 } else { compare.max_grades })
  products = lineup.products()
  spread = 1 + rng.below(40)
  var prices = List<Int>(), plain = List<(Int, Int)>(), fast = List<(Int, Int)>()
  for _ in products { prices.push(rng.below(spread)) }
  for b, worse in products {
    for a, better in products {
      if prices[a] < prices[b] and better.is_better_than(worse) { plain.push((a, b)) }
    }
  }

  pairs = lineup.upside_down(prices)
  for worse in 0..prices.size {
    each_in(pairs.above(worse), better => fast.push((better, worse)))
  }

  expect fast == plain
}

test "the upside-down pairs match the plain comparison" (seed: u64, count: u8) {
  var rng = random.new(seed)
  expect_plain_pairs(edit rng, if count == 255 { 600 } else { count % 140 })
}

test "the upside-down pairs of a lineup with several pages match the plain comparison" {
  var rng = random.new(each(1, 2, 3, 4))
  expect_plain_pairs(edit rng, each(512, 513, 1100))
}
