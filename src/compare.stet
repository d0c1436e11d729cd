// The vector comparison of one product with all the others.
//
// Sieves of bits say which products are at least as good as one, so that one AVX2 instruction
// compares it with 256 others. That's so quick that no answer is stored.
import masks
import ./bits { Tile, Word, bit_of, each_in, tile_size }
import ./cache
import ./ordering { ascending, comes_before }
import ./pairs { Hit }
import ./rivals { are_twins, first_rivals, is_no_lower, rank_in }
import ./sieves { Sieve, sift }

// A respect with more ranks than this is graded coarsely, which bounds the memory for its rows.
// Tests pass a smaller number.
pub type GradeLimit = Int where 1 <= it <= 256

pub const max_grades: GradeLimit = 256

pub type Comparer {
  pub readonly page_count: Size,
  // Only the products from here on can be better than each one, which leaves out its twins.
  first_rivals: List<u32>,
  pub readonly is_specified: List<Bool>,
  sieves: List<Sieve>,
  coarse: List<List<u32>>,  // the ranks in the respects whose rows let a few too many through
}
  claim @page_count == @size().ceil_div(tile_size) and @first_rivals.size == @size()
  claim every p, rival in @first_rivals { p < rival }
  claim @sieves.size > 0 and every sieve in @sieves { sieve.is_for(@is_specified, sieves.width) }

pub spec fn Comparer.size(self) -> Int { @is_specified.size }

// What the vector code works out for two products.
pub spec fn Comparer.puts_above(self, a: Int, b: Int) -> Bool {
  @is_rival(a, b) and all_admit(@sieves, a, b)
}

// The part of that which a sieve can't see: twins, and products that are only level at a coarse
// grade.
spec fn Comparer.is_rival(self, a: Int, b: Int) -> Bool {
  0 <= b < @first_rivals.size and a >= @first_rivals[b] and is_no_lower(@coarse, a, b)
}

spec fn all_admit(all: [Sieve], a: Int, b: Int) -> Bool {
  every sieve in all { sieve.admits(a, b) }
}

pub spec fn has_every_rank(respects: [List<u32>], p: Int) -> Bool {
  every ranks in respects { rank_in(ranks, p) != 0 }
}

pub spec fn outranks(respects: [List<u32>], a: Int, b: Int) -> Bool {
  has_every_rank(respects, b) and is_no_lower(respects, a, b) and not are_twins(respects, a, b)
}

// `respects[k][p]` is product p's rank in respect k, or 0 if that's missing. The products have to
// be sorted by their first rank, then by their second, and so on.
pub fn Comparer.new(respects: [List<u32>], count: Size, grade_limit: GradeLimit) -> Comparer {
  require respects.all(ranks => ranks.size == count)
  claim result.size() == count
  claim every a in 0..count {
    every b in 0..count { result.puts_above(a, b) == outranks(respects, a, b) }
  }

  is_specified = specified_in(respects, count)
  (all, coarse) = sieves_for(respects, is_specified, grade_limit)
  Comparer {
    page_count: count.ceil_div(tile_size),
    first_rivals: first_rivals(respects, count),
    is_specified,
    sieves: all,
    coarse,
  }
}

fn specified_in(respects: [List<u32>], count: Size) -> List<Bool> {
  require respects.all(ranks => ranks.size == count)
  claim result.size == count and every p in 0..count { result[p] == has_every_rank(respects, p) }

  var is_specified = List.filled(count, true)
  for k, ranks in respects {
    invariant is_specified.size == count
    invariant every p in 0..count { is_specified[p] == has_every_rank(respects[..k], p) }

    spec before = is_specified
    for at, rank in ranks {
      invariant is_specified.size == count
      invariant every p in 0..count {
        is_specified[p] == (before[p] and (p >= at or ranks[p] != 0))
      }

      is_specified[at] = is_specified[at] & (rank != 0)
    }
  }

  is_specified
}

// Of two products, the later gets through the sieves and the coarse ranks just when it's no lower.
spec fn sifts_by(
  respects: [List<u32>],
  is_specified: [Bool],
  all: [Sieve],
  coarse: [List<u32>],
) -> Bool {
  every a in 0..is_specified.size {
    every b in 0..a {
      (all_admit(all, a, b) and is_no_lower(coarse, a, b))
        == (is_specified[a] and is_specified[b] and is_no_lower(respects, a, b))
    }
  }
}

// Also returns the ranks of the respects that had to be graded coarsely.
fn sieves_for(
  respects: [List<u32>],
  is_specified: [Bool],
  grade_limit: GradeLimit,
) -> (List<Sieve>, List<List<u32>>) {
  require respects.all(ranks => ranks.size == is_specified.size)
  claim result.0.size > 0 and every sieve in result.0 { sieve.is_for(is_specified, sieves.width) }
  claim sifts_by(respects, is_specified, result.0, result.1)

  var full = List<Sieve>(), sieve = Sieve(is_specified), slot: Size = 0
  var coarse = List<List<u32>>()
  for k, ranks in respects {
    invariant slot <= sieves.width and sieve.is_for(is_specified, slot)
    invariant every one in full { one.is_for(is_specified, sieves.width) }
    invariant every a in 0..is_specified.size {
      every b in 0..a {
        (all_admit(full, a, b) and sieve.admits(a, b) and is_no_lower(coarse, a, b))
          == (is_specified[a] and is_specified[b] and is_no_lower(respects[..k], a, b))
      }
    }

    (low, high) = span_of(ranks, is_specified)
    if low >= high { continue }  // A respect in which all are equal rules nothing out.
    if slot == sieves.width {
      full.push(replace(edit sieve, Sieve(is_specified)))
      slot = 0
    }

    if high - low < grade_limit {
      grades = List.filled_by(ranks.size, p => if is_specified[p] { u8(ranks[p] - low) } else { 0 })
      sieve.add_respect(slot, high - low + 1, grades, is_specified)
    } else {
      sieve.add_respect(slot, grade_limit, coarse_grades(ranks, grade_limit), is_specified)
      coarse.push(ranks)
    }

    slot += 1
  }

  full.push(sieve)
  (full, coarse)
}

// Returns the lowest and the highest rank of any fully specified product.
fn span_of(ranks: [u32], is_specified: [Bool]) -> (Int, Int) {
  claim every p, rank in ranks {
    p < is_specified.size and if is_specified[p] { result.0 <= rank <= result.1 }
  }

  var low = u32.max_value(), high = u32(0)
  for p, rank in ranks {
    if is_specified[p] { (low, high) = (min(low, rank), max(high, rank)) }
  }

  (low, high)
}

// Gives each grade an equal share of the products. Equal ranks may be split, but then the later
// product gets the higher grade, so a better product's is still never the lower.
fn coarse_grades(ranks: [u32], grade_limit: GradeLimit) -> List<u8> {
  claim result.size == ranks.size and every grade in result { grade < grade_limit }
  claim every a in 0..ranks.size {
    every b in 0..a {
      if ranks[a] >= ranks[b] { result[a] >= result[b] }
    }
  }

  keys = ranks.map(rank => Int(rank))
  order = ascending(keys)
  var grades = List.filled(ranks.size, u8(0))
  for place, p in order {
    invariant grades.size == ranks.size
    invariant every i in 0..place { grades[order[i]] == i * grade_limit / ranks.size }

    grades[p] = u8(place * grade_limit / ranks.size)
  }

  prove every j in 0..order.size {
    every i in 0..j { grades[order[i]] <= grades[order[j]] }
  }

  grades
}

pub inline fn Comparer.is_better(self, better: Size, worse: Size) -> Bool {
  claim result == @puts_above(better, worse)

  var passes = (better >= @first_rivals[worse]) & @is_specified[worse]
  for at, sieve in @sieves {
    invariant passes
      == (better >= @first_rivals[worse]
        and @is_specified[worse]
        and all_admit(@sieves[..at], better, worse))

    passes = passes & sieves.is_no_lower(sieve.rows[better], sieve.rows[worse])
  }

  passes and @coarse.all(ranks => ranks[better] >= ranks[worse])
}

// Visits the words of a tile that has passed every sieve, from the last to the first. It takes out
// what a sieve can't: twins, and products that are only level at a coarse grade.
inline fn Comparer.each_word(self, worse: Size, at: Size, kept: Tile, visit: fn(Word)) {
  first_rival = @first_rivals[worse]
  var lanes = masks.bitmask_x16(lane => kept[lane] != 0)
  while lanes != 0 {
    lane = lanes.bit_width() - 1
    lanes ^= u16(1) << lane
    index = at * 16 + lane
    too_early = (first_rival - index * 32).clamp(0, 32)
    var word = Word {
      index: u32(index),
      bits: kept[lane] & u32.wrap(u64.max_value() <<% too_early),
    }

    if not @coarse.is_empty() { word = @refined(worse, word) }
    if word.bits != 0 { visit(word) }
  }
}

fn Comparer.refined(self, worse: Size, word: Word) -> Word {
  var kept = word
  each_in([word], better => {
    if @coarse.any(ranks => ranks[better] < ranks[worse]) { kept.bits &= ~bit_of(better) }
  })

  kept
}

inline fn Comparer.each_word_in_page(self, worse: Size, at: Size, among: [Tile], visit: fn(Word)) {
  var kept = copy among[at]
  for sieve in @sieves { sift(sieve.pages[at], sieve.rows[worse], edit kept) }
  @each_word(worse, at, kept, visit)
}

// Visits the products in the row `among` that are better than `worse`. Call this from a `simd fn`.
pub inline fn Comparer.each_better(self, worse: Size, among: [Tile], visit: fn(Size)) {
  for at in @first_rivals[worse] / tile_size..@page_count {
    @each_word_in_page(worse, at, among, word => each_in([word], visit))
  }
}

// Returns the lowest of the products that `each_better` would visit.
pub inline fn Comparer.first_better(self, worse: Size, among: [Tile]) -> u32? {
  var first: u32? = none
  for at in @first_rivals[worse] / tile_size..@page_count {
    @each_word_in_page(worse, at, among, word => { first = word.first_of(word.bits) })
    if first is not none { break }
  }

  first
}

// Finds each pair in which the better product comes before the worse one in `order`. Each product's
// hits are in descending order.
pub fn Comparer.better_before(self, order: [u32]) -> List<Hit> {
  cache.warm(@sieves[0].rows, 16)
  var hits = List<Hit>(), left = copy order
  for at in reverse 0..@page_count {
    // The products before this page's first have none of it before them.
    start = u32(at * tile_size)
    first = left.find_where(product => product >= start) else panic("no page is empty")
    kept_count = @sweep_page(at, edit left[first..], edit hits)
    left.truncate(first + kept_count)
  }

  hits
}

// Compares each of `order` with the products of the page that came before it. There's no guessing
// which find anything, so the inner loop doesn't branch on that. It also moves the products of
// earlier pages to the front, and returns their count, since no others can be worse than those.
simd fn Comparer.sweep_page(self, at: Size, edit order: [u32], edit hits: List<Hit>) -> Size {
  (page, rows) = (@sieves[0].pages[at][..], @sieves[0].rows[..])
  start = u32(at * tile_size)
  cache.warm(page, 64)
  var passed = [u32(0); 16], kept_count: Size = 0
  var tiles = [[u32(0); 16]; 64], products = [u32(0); 64]
  for from in 0..order.size by 64 {
    var caught: Size = 0
    for next in from..min(from + 64, order.size) {
      product = order[next]
      order[kept_count] = product
      kept_count += Int(product < start)
      var kept = passed
      sift(page, rows[product], edit kept)
      (tiles[caught], products[caught]) = (kept, product)
      caught += Int(masks.bitmask_x16(lane => kept[lane] != 0) != 0)

      // For a product of an earlier page this wraps around, and matches no lane.
      (own_lane, bit) = (product / 32 -% start / 32, bit_of(product))
      for lane in 0..16 {
        passed[lane] |= if u32(lane) == own_lane { bit } else { 0 }
      }
    }

    for k in 0..caught {
      worse = products[k]
      edit kept = tiles[k]
      for sieve in @sieves[1..] { sift(sieve.pages[at], sieve.rows[worse], edit kept) }
      @each_word(worse, at, kept, word => hits.push(Hit { worse, word }))
    }
  }

  kept_count
}
