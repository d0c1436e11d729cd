// The vector comparison of one product with all the others.
//
// Sieves of bits say which products are at least as good as one, so that one AVX2 instruction
// compares it with 256 others. That's so quick that no answer is stored.
part sweep

import ./bits { Tile, Word, each_in, empty_tile, holds, lanes_of, take_last_lane, tile_size }
import ./cache
import ./ordering { ascending, is_ascending, is_in }
import ./pairs { Hit, times_hit }
import ./rivals { are_twins, first_rivals, is_no_lower, rank_in }
import ./sieves { Sieve, sift, sift_out }

// A respect with more ranks than this is graded coarsely, which bounds the memory for its rows.
// Tests pass a smaller number.
pub type GradeLimit = Int where 1 <= it <= 256

pub const max_grades: GradeLimit = 256

pub type Comparer {
  pub readonly page_count: Size,
  // Only the products from here on can be better than each one, which leaves out its twins.
  first_rivals: List<u32>,
  pub readonly is_specified: List<Bool>,
  sieves: List<Sieve>,
  coarse: List<List<u32>>,  // the ranks in the respects whose rows let a few too many through
}
  claim @page_count == @size().ceil_div(tile_size) and @first_rivals.size == @size()
  claim every p, rival in @first_rivals { p < rival }
  claim @sieves.size > 0 and every sieve in @sieves { sieve.is_for(@is_specified, sieves.width) }

pub spec fn Comparer.size(self) -> Int { @is_specified.size }

// What the vector code works out for two products.
pub spec fn Comparer.puts_above(self, a: Int, b: Int) -> Bool {
  claim if result { 0 <= b < a < @size() }

  prove if all_admit(@sieves, a, b) { @sieves[0].admits(a, b) }

  @is_rival(a, b) and all_admit(@sieves, a, b)
}

// The part of that which a sieve can't see: twins, and products that are only level at a coarse
// grade.
spec fn Comparer.is_rival(self, a: Int, b: Int) -> Bool {
  0 <= b < @first_rivals.size and a >= @first_rivals[b] and is_no_lower(@coarse, a, b)
}

spec fn all_admit(all: [Sieve], a: Int, b: Int) -> Bool {
  every sieve in all { sieve.admits(a, b) }
}

pub spec fn has_every_rank(respects: [List<u32>], p: Int) -> Bool {
  every ranks in respects { rank_in(ranks, p) != 0 }
}

pub spec fn outranks(respects: [List<u32>], a: Int, b: Int) -> Bool {
  has_every_rank(respects, b) and is_no_lower(respects, a, b) and not are_twins(respects, a, b)
}

// `respects[k][p]` is product p's rank in respect k, or 0 if that's missing. The products have to
// be sorted by their first rank, then by their second, and so on.
pub fn Comparer.new(respects: [List<u32>], count: Size, grade_limit: GradeLimit) -> Comparer {
  require respects.all(ranks => ranks.size == count)
  claim result.size() == count
  claim every a in 0..count {
    every b in 0..count { result.puts_above(a, b) == outranks(respects, a, b) }
  }

  is_specified = specified_in(respects, count)
  (all, coarse) = sieves_for(respects, is_specified, grade_limit)
  Comparer {
    page_count: count.ceil_div(tile_size),
    first_rivals: first_rivals(respects, count),
    is_specified,
    sieves: all,
    coarse,
  }
}

fn specified_in(respects: [List<u32>], count: Size) -> List<Bool> {
  require respects.all(ranks => ranks.size == count)
  claim result.size == count and every p in 0..count { result[p] == has_every_rank(respects, p) }

  var is_specified = List.filled(count, true)
  for ranks in respects {
    for at, rank in ranks { is_specified[at] = is_specified[at] & (rank != 0) }
  }

  is_specified
}

// Of two products, the later gets through the sieves and the coarse ranks just when it's no lower.
spec fn sifts_by(
  respects: [List<u32>],
  is_specified: [Bool],
  all: [Sieve],
  coarse: [List<u32>],
) -> Bool {
  every a in 0..is_specified.size {
    every b in 0..a {
      (all_admit(all, a, b) and is_no_lower(coarse, a, b))
        == (is_specified[a] and is_specified[b] and is_no_lower(respects, a, b))
    }
  }
}

// Also returns the ranks of the respects that had to be graded coarsely.
fn sieves_for(
  respects: [List<u32>],
  is_specified: [Bool],
  grade_limit: GradeLimit,
) -> (List<Sieve>, List<List<u32>>) {
  require respects.all(ranks => ranks.size == is_specified.size)
  claim result.0.size > 0 and every sieve in result.0 { sieve.is_for(is_specified, sieves.width) }
  claim sifts_by(respects, is_specified, result.0, result.1)

  var full = List<Sieve>(), sieve = Sieve(is_specified), slot: Size = 0
  var coarse = List<List<u32>>()
  for k, ranks in respects {
    invariant every a in 0..is_specified.size {
      every b in 0..a {
        (all_admit(full, a, b) and sieve.admits(a, b) and is_no_lower(coarse, a, b))
          == (is_specified[a] and is_specified[b] and is_no_lower(respects[..k], a, b))
      }
    }

    (low, high) = span_of(ranks, is_specified)
    if low >= high { continue }  // A respect in which all are equal rules nothing out.
    if slot == sieves.width {
      full.push(replace(edit sieve, Sieve(is_specified)))
      slot = 0
    }

    if high - low < grade_limit {
      grades = List.filled_by(ranks.size, p => if is_specified[p] { u8(ranks[p] - low) } else { 0 })
      sieve.add_respect(slot, high - low + 1, grades, is_specified)
    } else {
      sieve.add_respect(slot, grade_limit, coarse_grades(ranks, grade_limit), is_specified)
      coarse.push(ranks)
    }

    slot += 1
  }

  full.push(sieve)
  (full, coarse)
}

// Returns the lowest and the highest rank of any fully specified product.
fn span_of(ranks: [u32], is_specified: [Bool]) -> (Int, Int) {
  claim every p, rank in ranks {
    p < is_specified.size and if is_specified[p] { result.0 <= rank <= result.1 }
  }

  var low = u32.max_value(), high = u32(0)
  for p, rank in ranks {
    if is_specified[p] { (low, high) = (min(low, rank), max(high, rank)) }
  }

  (low, high)
}

// Gives each grade an equal share of the products. Equal ranks may be split, but then the later
// product gets the higher grade, so a better product's is still never the lower.
fn coarse_grades(ranks: [u32], grade_limit: GradeLimit) -> List<u8> {
  claim result.size == ranks.size and every grade in result { grade < grade_limit }
  claim every a in 0..ranks.size {
    every b in 0..a {
      if ranks[a] >= ranks[b] { result[a] >= result[b] }
    }
  }

  keys = ranks.map(rank => Int(rank))
  order = ascending(keys)
  var grades = List.filled(ranks.size, u8(0))
  for place, p in order { grades[p] = u8(place * grade_limit / ranks.size) }

  prove every j in 0..order.size {
    every i in 0..j { grades[order[i]] <= grades[order[j]] }
  }

  grades
}

pub inline fn Comparer.is_better(self, better: Size, worse: Size) -> Bool {
  claim result == @puts_above(better, worse)

  var passes = (better >= @first_rivals[worse]) & @is_specified[worse]
  for at, sieve in @sieves {
    invariant passes
      == (better >= @first_rivals[worse]
        and @is_specified[worse]
        and all_admit(@sieves[..at], better, worse))

    passes = passes & sieves.is_no_lower(sieve.rows[better], sieve.rows[worse])
  }

  passes and @coarse.all(ranks => ranks[better] >= ranks[worse])
}

// Returns one word of a tile that has passed every sieve, with just the rivals of `worse`.
inline fn Comparer.rivals_in(self, worse: Size, at: Size, kept: Tile, lane: Size) -> Word {
  require lane < 16
  claim every a: Int {
    result.has(a) == (a / 32 == at * 16 + lane and holds(kept, a) and @is_rival(a, worse))
  }

  word = Word { index: u32(at * 16 + lane), bits: kept[lane] }.from(@first_rivals[worse])
  if @coarse.is_empty() { word } else { @refined(worse, word) }
}

fn Comparer.refined(self, worse: Size, word: Word) -> Word {
  claim every a: Int {
    result.has(a) == (word.has(a) and is_no_lower(@coarse, a, worse))
  }

  var kept = Word { ..word, bits: 0 }, left = word
  while left.bits != 0 {
    invariant every a: Int {
      (if left.has(a) { word.has(a) })
        and kept.has(a) == (word.has(a) and not left.has(a) and is_no_lower(@coarse, a, worse))
    }

    better = left.take_first()
    if @coarse.all(ranks => ranks[better] >= ranks[worse]) { kept.include(better) }
  }

  kept
}

// Keeps the products of a page that the sieves from `first` on admit.
inline fn Comparer.sift_from(self, first: Size, worse: Size, at: Size, edit kept: Tile) {
  require first <= @sieves.size
  claim every a in at * tile_size..(at + 1) * tile_size {
    holds(kept, a) == (holds(old kept, a) and all_admit(@sieves[first..], a, worse))
  }

  for k, sieve in @sieves[first..] {
    invariant every a in at * tile_size..(at + 1) * tile_size {
      holds(kept, a) == (holds(old kept, a) and all_admit(@sieves[first..][..k], a, worse))
    }

    sift(sieve.pages[at], sieve.rows[worse], edit kept)
  }
}

// Visits the words from the last to the first.
inline fn Comparer.each_word_in_page(self, worse: Size, at: Size, among: [Tile], visit: fn(Word)) {
  var kept = copy among[at]
  @sift_from(0, worse, at, edit kept)
  var lanes = lanes_of(kept)
  while lanes != 0 {
    word = @rivals_in(worse, at, kept, take_last_lane(edit lanes))
    prove every a: Int {
      if word.has(a) {
        @puts_above(a, worse) and a / tile_size == at and holds(among[at], a)
      }
    }

    if word.bits != 0 { visit(word) }
  }
}

// Visits the products in the row `among` that are better than `worse`. Call this from a `simd fn`.
pub inline fn Comparer.each_better(self, worse: Size, among: [Tile], visit: fn(Size)) {
  for at in @first_rivals[worse] / tile_size..@page_count {
    @each_word_in_page(worse, at, among, word => each_in([word], visit))
  }
}

// Returns the lowest of the products that `each_better` would visit.
pub inline fn Comparer.first_better(self, worse: Size, among: [Tile]) -> u32? {
  claim if result is some(a) {
    @puts_above(a, worse) and a / tile_size < among.size and holds(among[a / tile_size], a)
  }

  var first: u32? = none
  for at in @first_rivals[worse] / tile_size..@page_count {
    @each_word_in_page(worse, at, among, word => { first = word.first_of(word.bits) })
    if first is not none { break }
  }

  first
}

// Returns the products from `bottom` up to `top`, which has to be the same one or a better one. It
// climbs by the smallest steps, so that no product would fit between two of them.
pub simd fn Comparer.climb(self, bottom: Size, top: Size) -> List<Size> {
  above_top = @sieves.map(sieve => sieve.rows_above(top))
  var steps: List<Size> = [bottom], reached = bottom
  while reached != top {
    reached = @first_between(reached, top, above_top) else top
    steps.push(reached)
  }

  steps
}

// Returns the lowest product that's better than `bottom` and worse than `top`. The sieves leave
// only a few that aren't, where a respect is graded coarsely.
inline fn Comparer.first_between(
  self,
  bottom: Size,
  top: Size,
  above_top: [[u16; sieves.width]],
) -> Size? {
  first = @first_rivals[bottom]
  for at in first / tile_size..=top / tile_size {
    var kept = [u32.max_value(); 16]
    for k, sieve in @sieves { sift_out(sieve.pages[at], above_top[k], edit kept) }
    if lanes_of(kept) == 0 { continue }
    @sift_from(0, bottom, at, edit kept)
    for lane in 0..16 {
      var left = Word { index: u32(at * 16 + lane), bits: kept[lane] }.from(first)
      while left.bits != 0 {
        product = left.take_first()
        if @first_rivals[product] > top { return none }  // It's `top`, its twin or a later one.
        if @is_better(top, product) and @is_better(product, bottom) { return product }
      }
    }
  }

  none
}
