// The vector comparison of one product with all the others.
//
// For each grade of each respect, there's a row with a bit for each product that reaches it. The
// products that are at least as good as one are the bits that all of its own rows have in common,
// so one AVX2 instruction compares it with 256 others. That's so quick that no answer is stored.
import masks
import ./bits { Tile, Word, bit_of, each_in, include, tile_size }
import ./ordering { ascending }

// A respect with more ranks than this is graded coarsely, which bounds the memory for its rows.
// Tests pass a smaller number.
pub type GradeLimit = Int where 1 <= it <= 256

pub const max_grades: GradeLimit = 256

const sieve_width = 8

// The rows for up to eight respects, and which of them are each product's own. Row 0 has all the
// fully specified products, and stands in for any respects that are left over.
type Sieve { tiles: List<Tile>, rows: List<[u16; sieve_width]> }

pub type Comparer {
  pub readonly row_size: Size,  // in tiles
  // Only the products from here on can be better than each one. That leaves out its twins, and
  // everything if it has a missing specification.
  first_rivals: List<u32>,
  pub readonly is_specified: List<Bool>,
  sieves: List<Sieve>,
  coarse: List<List<u32>>,  // the ranks in the respects whose rows let a few too many through
}

// `respects[k][p]` is product p's rank in respect k, or 0 if that's missing. The products have to
// be sorted by their first rank, then by their second, and so on.
pub fn Comparer.new(respects: [List<u32>], count: Size, grade_limit: GradeLimit) -> Comparer {
  require respects.all(ranks => ranks.size == count)

  var is_specified = List.filled(count, true)
  for ranks in respects {
    for p, rank in ranks { is_specified[p] = is_specified[p] & (rank != 0) }
  }

  var comparer = Comparer {
    row_size: count.ceil_div(tile_size),
    first_rivals: first_rivals(respects, is_specified),
    is_specified,
    sieves: [],
    coarse: [],
  }

  comparer.add_sieve()

  // A respect in which all are equal rules nothing out. Nor does the first in which they differ,
  // since no rival is behind in that one.
  var varying = 0
  for ranks in respects {
    (low, high) = span_of(ranks, comparer.is_specified)
    if low >= high { continue }
    varying += 1
    if varying == 1 { continue }
    slot = (varying - 2) % sieve_width
    if slot == 0 and varying > 2 { comparer.add_sieve() }
    if high - low < grade_limit {
      grades =
        List.filled_by(count, p => if comparer.is_specified[p] { u8(ranks[p] - low) } else { 0 })
      comparer.add_respect(slot, high - low + 1, grades)
    } else {
      comparer.add_respect(slot, grade_limit, coarse_grades(ranks, grade_limit))
      comparer.coarse.push(ranks)
    }
  }

  comparer
}

fn first_rivals(respects: [List<u32>], is_specified: [Bool]) -> List<u32> {
  count = is_specified.size
  var differs_from_last = List.filled(count, false)
  for ranks in respects {
    for p in 1..count {
      differs_from_last[p] = differs_from_last[p] | (ranks[p] != ranks[p - 1])
    }
  }

  var found = List.filled(count, u32(count)), past_twins = u32(count)
  for p in reverse 0..count {
    if is_specified[p] { found[p] = past_twins }
    if differs_from_last[p] { past_twins = u32(p) }
  }

  found
}

// Returns the lowest and the highest rank of any fully specified product.
fn span_of(ranks: [u32], is_specified: [Bool]) -> (Int, Int) {
  var low = u32.max_value(), high = u32(0)
  for p, rank in ranks {
    if is_specified[p] { (low, high) = (min(low, rank), max(high, rank)) }
  }

  (low, high)
}

// Gives each grade an equal share of the products. Equal ranks may be split, but then the later
// product gets the higher grade, so a better product's is still never the lower.
fn coarse_grades(ranks: [u32], grade_limit: GradeLimit) -> List<u8> {
  var grades = List.filled(ranks.size, u8(0))
  for place, p in ascending(ranks.map(rank => Int(rank))) {
    grades[p] = u8(place * grade_limit / ranks.size)
  }

  grades
}

fn Comparer.add_sieve(edit self) {
  var tiles = List.filled(@row_size, [u32(0); 16])
  for p, is_specified in @is_specified {
    if is_specified { include(edit tiles, p) }
  }

  @sieves.push(Sieve { tiles, rows: List.filled(@is_specified.size, [u16(0); sieve_width]) })
}

// Only the grades of fully specified products are looked at.
fn Comparer.add_respect(edit self, slot: Size, grade_count: Size, grades: [u8]) {
  size = @row_size
  edit sieve = @sieves[@sieves.size - 1]
  first_row = sieve.tiles.size / size
  sieve.tiles.grow_by(grade_count * size, [0; 16])
  for p, grade in grades {
    if not @is_specified[p] { continue }
    sieve.rows[p][slot] = u16(first_row + grade)
    include(edit sieve.tiles[(first_row + grade) * size..], p)
  }

  for at in reverse first_row * size..sieve.tiles.size - size {
    above = sieve.tiles[at + size]
    for lane in 0..16 { sieve.tiles[at][lane] |= above[lane] }
  }
}

pub fn Comparer.is_better(self, better: Size, worse: Size) -> Bool {
  if better < @first_rivals[worse] or not @is_specified[better] { return false }
  for sieve in @sieves {
    (theirs, own) = (sieve.rows[better], sieve.rows[worse])
    var falls_short = false
    for k in 0..sieve_width { falls_short = falls_short | (theirs[k] < own[k]) }
    if falls_short { return false }
  }

  @coarse.all(ranks => ranks[better] >= ranks[worse])
}

inline fn Sieve.sift(self, worse: Size, row_size: Size, at: Size, edit kept: Tile) {
  rows = @rows[worse]
  for k in 0..sieve_width {
    tile = @tiles[Int(rows[k]) * row_size + at]
    for lane in 0..16 { kept[lane] &= tile[lane] }
  }
}

// Visits the products in the row `among` that are better than `worse`, in ascending order. A word
// may have no bits. Call this from a `simd fn`.
pub inline fn Comparer.each_better(self, worse: Size, among: [Tile], visit: fn(Word)) {
  first = @first_rivals[worse]
  if first == @first_rivals.size { return }
  var rivals = [u32(0); 16]
  for lane in 0..16 {
    skipped = max(i32(first % tile_size) - i32(lane * 32), 0)
    rivals[lane] = if skipped < 32 { u32.max_value() <<% Int(skipped & 31) } else { 0 }
  }

  for at in first / tile_size..@row_size {
    var kept = among[at]
    for lane in 0..16 { kept[lane] &= rivals[lane] }
    rivals = [u32.max_value(); 16]
    for sieve in @sieves { sieve.sift(worse, @row_size, at, edit kept) }
    var lanes = masks.bitmask_x16(lane => kept[lane] != 0)
    while lanes != 0 {
      lane = lanes.trailing_zeros()
      lanes &= lanes - 1
      word = Word { index: u32(at * 16 + lane), bits: kept[lane] }
      visit(if @coarse.is_empty() { word } else { @refined(worse, word) })
    }
  }
}

fn Comparer.refined(self, worse: Size, word: Word) -> Word {
  var kept = word
  each_in([word], better => {
    if @coarse.any(ranks => ranks[better] < ranks[worse]) { kept.bits &= ~bit_of(better) }
  })

  kept
}
