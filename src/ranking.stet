// Turns the scores that the batches have for one specification into levels and ranks.
import ./batch { Batch, Cells }
import ./ordering { is_rising, rising }
import ./stock { Respect, rank_among }

pub fn respect_of(batches: [Batch], k: Size, must_match: Bool) -> Respect {
  claim result.must_match == must_match

  // Each row's rank stands for just the score that was read for it.
  claim scores_for(result.ranks.all(), result.levels.value) == column_of(batches, k)

  levels = rising(batches.flat_map(batch => batch.cells[k].scores.filter_map(score => score)))
  var ranks = List<u32>()
  ranks.reserve(batches.sum(batch => Int(batch.regular.size)))
  for at, batch in batches {
    invariant scores_for(ranks, levels) == column_of(batches[..at], k)
    invariant every rank in ranks { rank <= levels.size }

    add_ranks(batch.cells[k], levels, edit ranks)
  }

  Respect(levels, ranks, must_match)
}

fn add_ranks(cells: Cells, levels: [Int], edit ranks: List<u32>) {
  proved require is_rising(levels), every rank in ranks { rank <= levels.size }
  proved require every score in cells.scores {
    if score is some(known) { levels.has(known) }
  }

  claim every rank in ranks { rank <= levels.size }
  claim scores_for(ranks, levels) == scores_for(old ranks, levels) + cells.column()

  rank_of = cells.scores.map(score => rank_among(levels, score))
  for at, code in cells.codes.list() {
    invariant scores_for(ranks, levels) == scores_for(old ranks, levels) + cells.column()[..at]

    ranks.push(rank_of[code])
  }
}

spec fn scores_for(ranks: [u32], levels: [Int]) -> [Int?] {
  ranks.map(rank => levels.get(rank - 1))
}

spec fn column_of(batches: [Batch], k: Int) -> [Int?] { batches.flat_map(batch => batch.column(k)) }
