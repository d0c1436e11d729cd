import random
import ./bits { each_in }
import ./samples

fn expect_plain_answers(lineup: Lineup) {
  for a, better in lineup.products {
    for b, worse in lineup.products {
      expect lineup.is_better(a, b) == better.is_better_than(worse)
    }
  }
}

test "every pair matches the plain comparison" (seed: u64, count: u8, narrow_lanes: Bool) {
  var rng = random.new(seed)
  found = samples.any_products(edit rng, count % 140)
  lineup = Lineup(found, if narrow_lanes { 2 } else { compare.max_rank })
  expect lineup.products.sorted_by(product => product.name)
    == found.sorted_by(product => product.name)
  expect_plain_answers(lineup)
}

test "sizes at the edges of a word" {
  var rng = random.new(each(1, 2, 3))
  expect_plain_answers(Lineup(samples.any_products(edit rng, each(0, 1, 63, 64, 65, 128, 129))))
}

test "scores of any size" (rows: List<(Int?, Int?)>) {
  expect_plain_answers(Lineup(rows.map(((a, b)) => Product {
    name: "p",
    regular: 0,
    floor: 0,
    scores: [a, b],
  })))
}

test "twins that fill whole words aren't better than each other" {
  count = each(128, 130)
  expect_plain_answers(Lineup(List.filled_by(count, i => {
    Product { name: "p", regular: 0, floor: 0, scores: [i / 129] }
  })))
}

test "the upside-down pairs match the plain comparison" (seed: u64, count: u8) {
  var rng = random.new(seed)
  lineup = Lineup(samples.any_products(edit rng, count % 140))
  spread = 1 + rng.below(40)
  var prices = List<Int>(), plain = List<(Int, Int)>(), fast = List<(Int, Int)>()
  for _ in lineup.products { prices.push(rng.below(spread)) }
  for a, better in lineup.products {
    for b, worse in lineup.products {
      if prices[a] < prices[b] and better.is_better_than(worse) { plain.push((a, b)) }
    }
  }

  pairs = lineup.upside_down(prices)
  for worse in 0..prices.size {
    each_in(pairs.above(worse), better => fast.push((better, worse)))
  }

  expect fast.sorted() == plain
}
