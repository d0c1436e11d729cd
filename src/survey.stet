// Walks the stretches of the sale, and makes the decisions that take more than one shelf. The
// report and the corrected file both come from this walk, so they can't disagree about those.
import parallel
import ./policy { Policy }
import ./sale { Promotion, Stretch }
import ./shelf { Review, Shelf }

// From the best to the worst.
pub table Verdict | exit_code: u8 {
  in_order        | 0
  repairable      | 1
  conflict        | 3
}

// What's decided about one stretch. The shelves' proposals only stand if it `has_repairs`.
pub table Decision     | verdict: Verdict | has_repairs: Bool {
  in_order             | :in_order        | false
  repaired             | :repairable      | true
  withheld             | :conflict        | false
  excused              | :conflict        | false
  excused_and_repaired | :conflict        | true
}

// A conflict on any shelf withholds the repairs of all of them, unless it's excused.
fn decide(has_conflicts: Bool, has_changes: Bool, policy: Policy) -> Decision {
  claim result.has_repairs == (has_changes and (policy.excuses_conflicts or not has_conflicts))
  claim result.verdict.exit_code == if has_conflicts { 3 } else { Int(has_changes) }

  if not policy.allows_repairs(has_conflicts) { return :withheld }
  match (has_conflicts, has_changes) {
    (false, false) => :in_order
    (false, true) => :repaired
    (true, false) => :excused
    (true, true) => :excused_and_repaired
  }
}

// Reviews every shelf for every stretch, and returns the worst verdict.
//
// `digest` takes what's wanted from a review, while that's still in its core's cache. `combine`
// puts one stretch's digests together, on any core. `use` gets those results in date order, on one
// core, while the others review what comes next. A small sale's stretches are taken together, up to
// `products_at_once` in all.
pub fn walk<D: Owned, R: Owned, E>(
  shelves: [Shelf],
  promotions: [Promotion],
  policy: Policy,
  products_at_once: Size = 0,
  digest: pure fn(Shelf, take Review) -> D,
  combine: pure fn(Stretch, Decision, take List<D>) -> R,
  use: nonblocking fn(R) fails E,
) -> Verdict {
  proved require every shelf in shelves { shelf.is_dated_by(promotions) }

  var ready = List<R>(), worst = Verdict.in_order
  for stretches in sale.stretches(promotions).chunks(stretches_at_once(shelves, products_at_once)) {
    (_, next) = parallel.both_complete(
      () => for one in ready { use(one) },
      () => parallel.map(stretches, stretch => {
        (decision, digests) = review_all(stretch, shelves, promotions, policy, digest)
        (decision.verdict, combine(stretch, decision, digests))
      }),
    )
    ready.clear()
    for (verdict, one) in take next {
      ready.push(one)
      if verdict.exit_code > worst.exit_code { worst = verdict }
    }
  }

  for one in ready { use(one) }
  worst
}

fn review_all<D: Owned>(
  stretch: Stretch,
  shelves: [Shelf],
  promotions: [Promotion],
  policy: Policy,
  digest: pure fn(Shelf, take Review) -> D,
) -> (Decision, List<D>) {
  proved require every shelf in shelves { shelf.is_dated_by(promotions) }

  reviewed = parallel.map(shelves, shelf => {
    review = shelf.review(stretch.first.day_number(), promotions, policy)
    (not review.conflicts.is_empty(), review.has_changes(), digest(shelf, review))
  })

  var has_conflicts = false, has_changes = false, digests = List<D>()
  for (own_conflicts, own_changes, own_digest) in take reviewed {
    has_conflicts = has_conflicts or own_conflicts
    has_changes = has_changes or own_changes
    digests.push(own_digest)
  }

  (decide(has_conflicts, has_changes, policy), digests)
}

// It takes about this many cores to review as fast as one can print.
const reviewing_cores = 3

// One stretch is enough to keep them busy, unless much of the work is on one shelf.
fn stretches_at_once(shelves: [Shelf], products_at_once: Size) -> Size {
  sizes = shelves.map(shelf => Int(shelf.lineup.size()))
  enough = (reviewing_cores * (sizes.max() else 0)).ceil_div(sizes.sum())
  max(enough, products_at_once / sizes.sum())
}
