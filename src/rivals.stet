// Finds, for each of some sorted products, where those that could be better than it begin.

// `respects[k][p]` is product p's rank in respect k, or 0 if that's missing.
pub spec fn rank_in(ranks: [u32], p: Int) -> u32 { ranks.get(p) else 0 }

pub spec fn is_no_lower(respects: [List<u32>], a: Int, b: Int) -> Bool {
  every ranks in respects { rank_in(ranks, a) >= rank_in(ranks, b) }
}

pub spec fn are_twins(respects: [List<u32>], a: Int, b: Int) -> Bool {
  every ranks in respects { rank_in(ranks, a) == rank_in(ranks, b) }
}

// Returns the first product after each one's twins. The products have to be sorted by their first
// rank, then by their second, and so on. The sort isn't proved, so this checks it.
pub fn first_rivals(respects: [List<u32>], count: Size) -> List<u32> {
  require respects.all(ranks => ranks.size == count)
  claim result.size == count and every b in 0..count { b < result[b] <= count }

  // Of the products that are no lower than one, this leaves out its twins and no others.
  claim every a in 0..count {
    every b in 0..count {
      if is_no_lower(respects, a, b) { (a >= result[b]) == not are_twins(respects, a, b) }
    }
  }

  var differs_from_last = List.filled(count, false)
  for k, ranks in respects {
    // The runs are those of the respects so far, and each respect cuts them finer.
    invariant differs_from_last.size == count and marks_runs(respects[..k], differs_from_last)

    spec before = differs_from_last
    mark_differences(ranks, edit differs_from_last)
    proof marks_one_more(respects[..k], ranks, before, differs_from_last)
  }

  found = ends_of_runs(differs_from_last)

  found
}

spec fn is_one_run(differs_from_last: [Bool], first: Int, last: Int) -> Bool {
  0 <= first
    and last < differs_from_last.size
    and every p in first + 1..last + 1 { not differs_from_last[p] }
}

// The products of a run are twins, and each product is lower in some respect than any of a later
// run.
spec fn marks_runs(respects: [List<u32>], differs_from_last: [Bool]) -> Bool {
  every last in 0..differs_from_last.size {
    every first in 0..last + 1 {
      if is_one_run(differs_from_last, first, last) {
        are_twins(respects, first, last)
      } else {
        not is_no_lower(respects, first, last)
      }
    }
  }
}

// Within each run of `before`, the ranks never fall, and `after` cuts it wherever they rise.
spec fn cuts_runs(ranks: [u32], before: [Bool], after: [Bool]) -> Bool {
  ranks.size == before.size and after.size == before.size and every p in 1..ranks.size {
    after[p] == (before[p] or ranks[p] != ranks[p - 1]) and (before[p] or ranks[p] >= ranks[p - 1])
  }
}

fn mark_differences(ranks: [u32], edit differs_from_last: [Bool]) {
  require ranks.size == differs_from_last.size
  claim cuts_runs(ranks, old differs_from_last, differs_from_last)

  var is_sorted = true
  for p in 1..ranks.size {
    is_sorted = is_sorted & (differs_from_last[p] | (ranks[p] >= ranks[p - 1]))
    differs_from_last[p] = differs_from_last[p] | (ranks[p] != ranks[p - 1])
  }

  if not is_sorted { panic("a lineup is sorted by its ranks") }
}

fn ends_of_runs(differs_from_last: [Bool]) -> List<u32> {
  claim result.size == differs_from_last.size
    and every p in 0..result.size { is_end_of_run(differs_from_last, p, result[p]) }

  count = differs_from_last.size
  var found = List.filled(count, u32(count)), past_twins = u32(count)
  for p in reverse 0..count {
    invariant if p > 0 { is_end_of_run(differs_from_last, p - 1, past_twins) }

    found[p] = past_twins
    if differs_from_last[p] { past_twins = u32(p) }
  }

  found
}

spec fn is_end_of_run(differs_from_last: [Bool], p: Int, end: Int) -> Bool {
  p < end
    and is_one_run(differs_from_last, p, end - 1)
    and (end == differs_from_last.size or differs_from_last[end])
}

proof fn marks_one_more(respects: [List<u32>], ranks: List<u32>, before: [Bool], after: [Bool]) {
  require marks_runs(respects, before), cuts_runs(ranks, before, after)
  claim marks_runs(respects + [ranks], after)

  prove every last in 0..after.size {
    every first in 0..last + 1 {
      if is_one_run(after, first, last) {
        are_twins(respects + [ranks], first, last)
      } else {
        not is_no_lower(respects + [ranks], first, last)
      }
    }
  } by {
    if is_one_run(before, first, last) { rises_where_cut(ranks, before, after, first, last) }
  }
}

proof fn rises_where_cut(ranks: [u32], before: [Bool], after: [Bool], first: Int, last: Int) {
  require cuts_runs(ranks, before, after), first <= last, is_one_run(before, first, last)
  claim ranks[first] <= ranks[last]
  claim (ranks[first] == ranks[last]) == is_one_run(after, first, last)

  if first < last { rises_where_cut(ranks, before, after, first, last - 1) }
}
