import random
import ./excused { Excused }
import ./plain { find_partner }
import ./samples { ladder, lineup_of }

fn fit_chain(targets: [Int]) -> List<Int> {
  nearest_in_order(ladder(targets.size).upside_down(targets), targets).prices
}

test "the fewest cents move, and a tie goes to the lower prices" {
  expect fit_chain([]).is_empty()
  expect fit_chain([10, 20, 20]) == [10, 20, 20]
  expect fit_chain([30, 20]) == [20, 20]
  expect fit_chain([30, 40, 20]) == [30, 30, 30]
  expect fit_chain([10, 90, 20, 30, 95]) == [10, 20, 20, 30, 95]
  expect fit_chain([Int.max_value(), Int.max_value(), 0]) == List.filled(3, Int.max_value())
}

// For each cent, every one of a set of separate pairs that are upside down across it costs that
// cent. So no prices in order can be nearer than this, and any that reach it are the nearest.
fn least_possible_change(betters: [List<Int>], targets: [Int], spread: Int) -> Int {
  var total = 0
  for cent in 0..spread {
    options = betters.map(own => own.filter(b => targets[b] <= cent))
    var partners = Map<Int, Int>()
    for w, target in targets {
      var seen = Set<Int>()
      if target > cent and find_partner(options, w, edit partners, edit seen) { total += 1 }
    }
  }

  total
}

test "the prices are in order, and none could be nearer" (seed: u64, count: u8) {
  var rng = random.new(seed)
  lineup = lineup_of(samples.any_products(edit rng, count % 160))
  products = lineup.products()
  spread = 2 + rng.below(8)
  var targets = List<Int>()
  for _ in products { targets.push(rng.below(spread)) }
  all = List.filled_by(targets.size, product => product)
  betters = products.map(worse => all.filter(b => products[b].is_better_than(worse)))

  Fit { prices, couples } = nearest_in_order(lineup.upside_down(targets), targets)
  expect least.is_nearest(lineup, Excused.nothing(), targets, prices, couples)
  expect prices == plain.nearest_in_order(betters, targets)
  expect all.all(w => betters[w].all(b => prices[b] >= prices[w]))
  expect all.sum(p => (prices[p] - targets[p]).abs())
    == least_possible_change(betters, targets, spread)
}
