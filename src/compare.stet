// The vector comparison of one product with all the others.
//
// For each grade of each respect, there's a row with a bit for each product that reaches it. The
// products that are at least as good as one are the bits that all of its own rows have in common,
// so one AVX2 instruction compares it with 256 others. That's so quick that no answer is stored.
import masks
import ./bits { Tile, Word, bit_of, each_in, include, tile_size }
import ./cache
import ./ordering { ascending }
import ./pairs { Hit }

// A respect with more ranks than this is graded coarsely, which bounds the memory for its rows.
// Tests pass a smaller number.
pub type GradeLimit = Int where 1 <= it <= 256

pub const max_grades: GradeLimit = 256

const sieve_width = 8

// The rows for up to eight respects, and which of them are each product's own. They're stored by
// page, where a page has one tile of every row, and so compares any product with those 512.
type Sieve { pages: List<List<Tile>>, rows: List<[u16; sieve_width]> }

// Each sieve begins with these. The second stands in for any respects that are left over.
const row_of_nothing: u16 = 0
const row_of_specified: u16 = 1

pub type Comparer {
  pub readonly page_count: Size,
  // Only the products from here on can be better than each one, which leaves out its twins.
  first_rivals: List<u32>,
  pub readonly is_specified: List<Bool>,
  sieves: List<Sieve>,
  coarse: List<List<u32>>,  // the ranks in the respects whose rows let a few too many through
}

// `respects[k][p]` is product p's rank in respect k, or 0 if that's missing. The products have to
// be sorted by their first rank, then by their second, and so on.
pub fn Comparer.new(respects: [List<u32>], count: Size, grade_limit: GradeLimit) -> Comparer {
  require respects.all(ranks => ranks.size == count)

  var is_specified = List.filled(count, true)
  for ranks in respects {
    for p, rank in ranks { is_specified[p] = is_specified[p] & (rank != 0) }
  }

  var comparer = Comparer {
    page_count: count.ceil_div(tile_size),
    first_rivals: first_rivals(respects, count),
    is_specified,
    sieves: [],
    coarse: [],
  }

  comparer.add_sieve()

  var slot: Size = 0
  for ranks in respects {
    (low, high) = span_of(ranks, comparer.is_specified)
    if low >= high { continue }  // A respect in which all are equal rules nothing out.
    if slot == sieve_width {
      comparer.add_sieve()
      slot = 0
    }

    if high - low < grade_limit {
      grades =
        List.filled_by(count, p => if comparer.is_specified[p] { u8(ranks[p] - low) } else { 0 })
      comparer.add_respect(slot, high - low + 1, grades)
    } else {
      comparer.add_respect(slot, grade_limit, coarse_grades(ranks, grade_limit))
      comparer.coarse.push(ranks)
    }

    slot += 1
  }

  comparer
}

fn first_rivals(respects: [List<u32>], count: Size) -> List<u32> {
  var differs_from_last = List.filled(count, false)
  for ranks in respects {
    for p in 1..count {
      differs_from_last[p] = differs_from_last[p] | (ranks[p] != ranks[p - 1])
    }
  }

  var found = List.filled(count, u32(count)), past_twins = u32(count)
  for p in reverse 0..count {
    found[p] = past_twins
    if differs_from_last[p] { past_twins = u32(p) }
  }

  found
}

// Returns the lowest and the highest rank of any fully specified product.
fn span_of(ranks: [u32], is_specified: [Bool]) -> (Int, Int) {
  var low = u32.max_value(), high = u32(0)
  for p, rank in ranks {
    if is_specified[p] { (low, high) = (min(low, rank), max(high, rank)) }
  }

  (low, high)
}

// Gives each grade an equal share of the products. Equal ranks may be split, but then the later
// product gets the higher grade, so a better product's is still never the lower.
fn coarse_grades(ranks: [u32], grade_limit: GradeLimit) -> List<u8> {
  var grades = List.filled(ranks.size, u8(0))
  for place, p in ascending(ranks.map(rank => Int(rank))) {
    grades[p] = u8(place * grade_limit / ranks.size)
  }

  grades
}

fn Comparer.add_sieve(edit self) {
  var pages = List.filled(@page_count, List.filled(2, [u32(0); 16]))
  for p, is_specified in @is_specified {
    if is_specified { include(edit pages[p / tile_size][row_of_specified], p) }
  }

  rows = @is_specified.map(is_specified => {
    [if is_specified { row_of_specified } else { row_of_nothing }; sieve_width]
  })

  @sieves.push(Sieve { pages, rows })
}

// Only the grades of fully specified products are looked at.
fn Comparer.add_respect(edit self, slot: Size, grade_count: Size, grades: [u8]) {
  edit sieve = @sieves[@sieves.size - 1]
  for at, edit page in sieve.pages {
    first_row = page.size
    page.reserve_exact(grade_count)
    page.grow_by(grade_count, [0; 16])
    for p in at * tile_size..min((at + 1) * tile_size, grades.size) {
      if not @is_specified[p] { continue }
      sieve.rows[p][slot] = u16(first_row + grades[p])
      include(edit page[first_row + grades[p]], p)
    }

    for row in reverse first_row..page.size - 1 {
      above = page[row + 1]
      for lane in 0..16 { page[row][lane] |= above[lane] }
    }
  }
}

pub inline fn Comparer.is_better(self, better: Size, worse: Size) -> Bool {
  var passes = (better >= @first_rivals[worse]) & @is_specified[worse]
  for sieve in @sieves {
    (theirs, own) = (sieve.rows[better], sieve.rows[worse])
    var shortfall = u16(0)
    for k in 0..sieve_width { shortfall |= own[k].saturating_sub(theirs[k]) }
    passes = passes & (shortfall == 0)
  }

  passes and @coarse.all(ranks => ranks[better] >= ranks[worse])
}

inline fn sift(page: [Tile], rows: [u16; sieve_width], edit kept: Tile) {
  for k in 0..sieve_width {
    tile = page[rows[k]]
    for lane in 0..16 { kept[lane] &= tile[lane] }
  }
}

// Visits the words of a tile that has passed every sieve, from the last to the first. It takes out
// what a sieve can't: twins, and products that are only level at a coarse grade.
inline fn Comparer.each_word(self, worse: Size, at: Size, kept: Tile, visit: fn(Word)) {
  first_rival = @first_rivals[worse]
  var lanes = masks.bitmask_x16(lane => kept[lane] != 0)
  while lanes != 0 {
    lane = lanes.bit_width() - 1
    lanes ^= u16(1) << lane
    index = at * 16 + lane
    too_early = (first_rival - index * 32).clamp(0, 32)
    var word = Word {
      index: u32(index),
      bits: kept[lane] & u32.wrap(u64.max_value() <<% too_early),
    }

    if not @coarse.is_empty() { word = @refined(worse, word) }
    if word.bits != 0 { visit(word) }
  }
}

fn Comparer.refined(self, worse: Size, word: Word) -> Word {
  var kept = word
  each_in([word], better => {
    if @coarse.any(ranks => ranks[better] < ranks[worse]) { kept.bits &= ~bit_of(better) }
  })

  kept
}

inline fn Comparer.each_word_in_page(self, worse: Size, at: Size, among: [Tile], visit: fn(Word)) {
  var kept = copy among[at]
  for sieve in @sieves { sift(sieve.pages[at], sieve.rows[worse], edit kept) }
  @each_word(worse, at, kept, visit)
}

// Visits the products in the row `among` that are better than `worse`. Call this from a `simd fn`.
pub inline fn Comparer.each_better(self, worse: Size, among: [Tile], visit: fn(Size)) {
  for at in @first_rivals[worse] / tile_size..@page_count {
    @each_word_in_page(worse, at, among, word => each_in([word], visit))
  }
}

// Returns the lowest of the products that `each_better` would visit.
pub inline fn Comparer.first_better(self, worse: Size, among: [Tile]) -> u32? {
  var first: u32? = none
  for at in @first_rivals[worse] / tile_size..@page_count {
    @each_word_in_page(worse, at, among, word => { first = word.first_of(word.bits) })
    if first is not none { break }
  }

  first
}

// Finds each pair in which the better product comes before the worse one in `order`. Each product's
// hits are in descending order.
pub fn Comparer.better_before(self, order: [u32]) -> List<Hit> {
  cache.warm(@sieves[0].rows, 16)
  var hits = List<Hit>(), left = copy order
  for at in reverse 0..@page_count {
    // The products before this page's first have none of it before them.
    start = u32(at * tile_size)
    first = left.find_where(product => product >= start) else panic("no page is empty")
    kept_count = @sweep_page(at, edit left[first..], edit hits)
    left.truncate(first + kept_count)
  }

  hits
}

// Compares each of `order` with the products of the page that came before it. There's no guessing
// which find anything, so the inner loop doesn't branch on that. It also moves the products of
// earlier pages to the front, and returns their count, since no others can be worse than those.
simd fn Comparer.sweep_page(self, at: Size, edit order: [u32], edit hits: List<Hit>) -> Size {
  (page, rows) = (@sieves[0].pages[at][..], @sieves[0].rows[..])
  start = u32(at * tile_size)
  cache.warm(page, 64)
  var passed = [u32(0); 16], kept_count: Size = 0
  var tiles = [[u32(0); 16]; 64], products = [u32(0); 64]
  for from in 0..order.size by 64 {
    var caught: Size = 0
    for next in from..min(from + 64, order.size) {
      product = order[next]
      order[kept_count] = product
      kept_count += Int(product < start)
      var kept = passed
      sift(page, rows[product], edit kept)
      (tiles[caught], products[caught]) = (kept, product)
      caught += Int(masks.bitmask_x16(lane => kept[lane] != 0) != 0)

      // For a product of an earlier page this wraps around, and matches no lane.
      (own_lane, bit) = (product / 32 -% start / 32, bit_of(product))
      for lane in 0..16 {
        passed[lane] |= if u32(lane) == own_lane { bit } else { 0 }
      }
    }

    for k in 0..caught {
      worse = products[k]
      edit kept = tiles[k]
      for sieve in @sieves[1..] { sift(sieve.pages[at], sieve.rows[worse], edit kept) }
      @each_word(worse, at, kept, word => hits.push(Hit { worse, word }))
    }
  }

  kept_count
}
