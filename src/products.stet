// Products, and the plain statement of when one is better than another.
import ./money { Cents }

// A product has one score for each respect in which it's compared. A higher score is always the
// better one, and none stands for a missing specification.
pub data Product { name: Text, regular: Cents, floor: Cents, scores: List<Int?> }

pub fn Product.is_fully_specified(self) -> Bool { @scores.all(score => score is not none) }

pub fn is_at_least(score: Int?, other: Int?) -> Bool {
  score is some(mine) and other is some(theirs) and mine >= theirs
}

// Returns true if this product is known to be at least as good in all respects, and better in one.
// The command gets the same answers faster from a Lineup, which is tested against this.
pub fn Product.is_better_than(self, other: Product) -> Bool {
  claim result
    == (@scores.size == other.scores.size
      and (every k in 0..@scores.size { is_at_least(@scores[k], other.scores[k]) })
      and (any k in 0..@scores.size { @scores[k] != other.scores[k] }))

  // A missing specification, on either side, never establishes superiority.
  claim if result { @is_fully_specified() and other.is_fully_specified() }

  if @scores.size != other.scores.size { return false }
  var differs = false
  for k, score in @scores {
    if not is_at_least(score, other.scores[k]) { return false }
    if score != other.scores[k] { differs = true }
  }

  differs
}

pub proof fn better_goes_one_way(a: Product, b: Product) {
  claim not (a.is_better_than(b) and b.is_better_than(a))
}

// The repairs rely on this: whatever a chain of products implies, one pair already says.
pub proof fn better_is_transitive(a: Product, b: Product, c: Product) {
  claim if a.is_better_than(b) and b.is_better_than(c) { a.is_better_than(c) }
}
