// Checks that no prices in order are nearer to the targets than those that the fit found.
//
// The evidence is a set of couples, each of a better and a worse product that end up level. Every
// product that came down is the worse one of a couple, and every one that went up is the better.
// Moving either back toward its target would take its partner as far the other way.
import ./excused { Excused }
import ./lineup { Lineup }
import ./terms { are_in_order_around }

pub data Couple { better: u32, worse: u32 }

spec fn at(values: [Int], p: Int) -> Int { values.get(p) else 0 }

spec fn gap(prices: [Int], others: [Int], p: Int) -> Int { (at(prices, p) - at(others, p)).abs() }

// The total change in cents.
pub spec fn distance(prices: [Int], others: [Int]) -> Int {
  range_list(0, prices.size).sum(p => gap(prices, others, p))
}

// A product's pull is the number of couples in which it's the worse one, less those in which it's
// the better.
spec fn pulled(pulls: [i32], prices: [Int], others: [Int], p: Int) -> Int {
  (pulls.get(p) else 0) * (at(prices, p) - at(others, p))
}

spec fn total_pulled(pulls: [i32], prices: [Int], others: [Int]) -> Int {
  range_list(0, pulls.size).sum(p => pulled(pulls, prices, others, p))
}

pub fn is_nearest(
  lineup: Lineup,
  excused: Excused,
  targets: [Int],
  prices: [Int],
  couples: [Couple],
) -> Bool {
  require targets.size == lineup.size(), prices.size == targets.size
  claim every others: List<Int> {
    if result and are_in_order_around(lineup.stock, excused, others) {
      distance(targets, prices) <= distance(targets, others)
    }
  }

  var pulls = List.filled(prices.size, i32(0))
  for couple in couples {
    invariant pulls.size == prices.size and every others: List<Int> {
      if are_in_order_around(lineup.stock, excused, others) {
        total_pulled(pulls, prices, others) >= 0
      }
    }

    Couple { better, worse } = couple
    if not lineup.is_better(better, worse) or prices[better] != prices[worse] { return false }
    if excused.includes(better) { return false }
    spec before = pulls
    pulls[worse] += 1
    spec between = pulls
    pulls[better] -= 1
    prove every others: List<Int> {
      if are_in_order_around(lineup.stock, excused, others) {
        total_pulled(pulls, prices, others) >= 0
      }
    } by {
      one_pull_changes(before, between, worse, 1, prices, others)
      one_pull_changes(between, pulls, better, -1, prices, others)
    }
  }

  var is_tight = true
  for p, pull in pulls {
    invariant is_tight == every q in 0..p { explains(pulls[q], targets[q], prices[q]) }

    is_tight = is_tight & explains(pull, targets[p], prices[p])
  }

  prove every others: List<Int> {
    if is_tight and are_in_order_around(lineup.stock, excused, others) {
      distance(targets, prices) <= distance(targets, others)
    }
  } by {
    pulls_bound_the_distance(pulls, targets, prices, others)
  }

  is_tight
}

inline fn explains(pull: i32, target: Int, price: Int) -> Bool {
  (-1 <= pull)
    & (pull <= 1)
    & ((price >= target) | (pull == 1))
    & ((price <= target) | (pull == -1))
}

proof fn one_pull_changes(
  before: [i32],
  after: [i32],
  p: Int,
  step: Int,
  prices: [Int],
  others: [Int],
) {
  require 0 <= p < before.size, after.size == before.size, step == 1 or step == -1
  require every q in 0..before.size {
    after[q] == before[q] + if q == p { step } else { 0 }
  }

  claim total_pulled(after, prices, others)
    == total_pulled(before, prices, others) + step * (at(prices, p) - at(others, p))

  sum_differs_at(
    range_list(0, before.size),
    p,
    q => pulled(before, prices, others, q),
    q => pulled(after, prices, others, q),
  )
}

proof fn pulls_bound_the_distance(pulls: [i32], targets: [Int], prices: [Int], others: [Int]) {
  require targets.size == pulls.size, prices.size == pulls.size, others.size == pulls.size
  require every p, pull in pulls { explains(pull, targets[p], prices[p]) }
  claim distance(targets, prices) + total_pulled(pulls, prices, others) <= distance(targets, others)

  prove every p in 0..pulls.size {
    gap(targets, prices, p) + pulled(pulls, prices, others, p) <= gap(targets, others, p)
  }
}

// Going by way of targets that every repair has to pass costs nothing extra.
pub proof fn nearest_to_forced_targets(start: [Int], targets: [Int], prices: [Int], others: [Int]) {
  require targets.size == start.size, prices.size == start.size, others.size == start.size
  require every p in 0..start.size {
    min(start[p], others[p]) <= targets[p] <= max(start[p], others[p])
  }

  require distance(targets, prices) <= distance(targets, others)
  claim distance(start, prices) <= distance(start, others)

  spec all = range_list(0, start.size)
  sum_le(
    all,
    p => gap(start, prices, p) + gap(targets, others, p),
    p => gap(start, others, p) + gap(targets, prices, p),
  )
}
