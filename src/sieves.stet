// The rows of bits for up to eight respects.
//
// A product's grade is its rank, counted from the lowest on its shelf so that it fits in a byte. If
// there are too many ranks for that, neighboring ones share a grade.
//
// For each grade of each respect, there's a row with a bit for each product that reaches it. The
// products that are at least as good as one are the bits that all of its own rows have in common.
import ./bits { Tile, empty_tile, holds, include, include_all, tile_size }

pub const width = 8

// Each sieve begins with these. The second stands in for any respects that are left over.
const row_of_nothing: u16 = 0
const row_of_specified: u16 = 1

// The rows are stored by page, where a page has one tile of every row, and so compares any product
// with those 512. `rows` says which of them are each product's own.
pub type Sieve {
  pub readonly pages: List<List<Tile>>,
  pub readonly rows: List<[u16; width]>,
  row_count: Size,
}
  claim @pages.size == @rows.size.ceil_div(tile_size) and @row_count >= 2
  claim every page in @pages { page.size == @row_count }
  claim every own in @rows {
    every k in 0..width { own[k] < @row_count }
  }
  claim every a in 0..@pages.size * tile_size {
    every b in 0..@rows.size {
      every k in 0..width {
        holds(@pages[a / tile_size][@rows[b][k]], a) == reaches(@rows, a, b, k)
      }
    }
  }

spec fn reaches(rows: [[u16; width]], a: Int, b: Int, slot: Int) -> Bool {
  0 <= a < rows.size
    and 0 <= b < rows.size
    and 0 <= slot < width
    and row_of_specified <= rows[b][slot] <= rows[a][slot]
}

// Both products are fully specified, and none of a's grades is below b's.
pub spec fn Sieve.admits(self, a: Int, b: Int) -> Bool {
  claim if result { 0 <= a < @rows.size and 0 <= b < @rows.size }

  every k in 0..width { reaches(@rows, a, b, k) }
}

// The sieve is for these products, and has no respects in the slots from `used` on.
pub spec fn Sieve.is_for(self, is_specified: [Bool], used: Int) -> Bool {
  @rows.size == is_specified.size and every p in 0..@rows.size {
    every k in 0..width {
      (@rows[p][k] != row_of_nothing) == is_specified[p]
        and (k < used or @rows[p][k] <= row_of_specified)
    }
  }
}

pub fn Sieve.new(is_specified: [Bool]) -> Sieve {
  claim result.is_for(is_specified, 0)
  claim every a in 0..is_specified.size {
    every b in 0..is_specified.size { result.admits(a, b) == (is_specified[a] and is_specified[b]) }
  }

  pages = List.filled_by(is_specified.size.ceil_div(tile_size), at => first_rows(at, is_specified))
  rows = is_specified.map(own => [if own { row_of_specified } else { row_of_nothing }; width])
  Sieve { pages, rows, row_count: 2 }
}

fn first_rows(at: Size, is_specified: [Bool]) -> List<Tile> {
  claim result.size == 2 and every a in at * tile_size..(at + 1) * tile_size {
    not holds(result[row_of_nothing], a)
      and holds(result[row_of_specified], a) == (a < is_specified.size and is_specified[a])
  }

  var specified = empty_tile()
  for p in at * tile_size..min((at + 1) * tile_size, is_specified.size) {
    if is_specified[p] { include(edit specified, p) }
  }

  [empty_tile(), specified]
}

// Only the grades of fully specified products are looked at.
pub fn Sieve.add_respect(
  edit self,
  slot: Size,
  grade_count: Size,
  grades: [u8],
  is_specified: [Bool],
) {
  require slot < width, grades.size == is_specified.size
  proved require @is_for(is_specified, slot)
  proved require every grade in grades { grade < grade_count }
  claim @is_for(is_specified, slot + 1)
  claim every a in 0..grades.size {
    every b in 0..grades.size {
      @admits(a, b) == ((old self).admits(a, b) and grades[a] >= grades[b])
    }
  }

  for at, edit page in @pages {
    // Each page so far has gained the rows for this respect's grades.
    invariant every i in 0..at {
      has_grades(@pages[i], (old @pages)[i], i, grade_count, grades, is_specified)
    }

    add_rows(edit page, at, grade_count, grades, is_specified)
  }

  for p, grade in grades {
    if is_specified[p] { @rows[p][slot] = u16(@row_count + grade) }
  }

  @row_count += grade_count
}

// Page `at` has the rows that it had before, and then one for each grade.
spec fn has_grades(
  page: [Tile],
  before: [Tile],
  at: Int,
  grade_count: Int,
  grades: [u8],
  is_specified: [Bool],
) -> Bool {
  page.size == before.size + grade_count
    and grade_count >= 0
    and (every row in 0..before.size { page[row] == before[row] })
    and every row in before.size..page.size {
      every a in at * tile_size..(at + 1) * tile_size {
        holds(page[row], a) == (grade_of(a, grades, is_specified) >= row - before.size)
      }
    }
}

// This is -1 for a product that's in no row.
spec fn grade_of(p: Int, grades: [u8], is_specified: [Bool]) -> Int {
  if 0 <= p < grades.size and p < is_specified.size and is_specified[p] { grades[p] } else { -1 }
}

fn add_rows(
  edit page: List<Tile>,
  at: Size,
  grade_count: Size,
  grades: [u8],
  is_specified: [Bool],
) {
  require grades.size == is_specified.size
  proved require every grade in grades { grade < grade_count }
  claim has_grades(page, old page, at, grade_count, grades, is_specified)

  first_row = page.size
  page.reserve_exact(grade_count)
  page.grow_by(grade_count, empty_tile())
  for p in at * tile_size..min((at + 1) * tile_size, grades.size) {
    invariant every row in first_row..page.size {
      every a in at * tile_size..(at + 1) * tile_size {
        holds(page[row], a) == (a < p and grade_of(a, grades, is_specified) == row - first_row)
      }
    }

    if is_specified[p] { include(edit page[first_row + grades[p]], p) }
  }

  // A product that reaches a grade reaches all those below it.
  for lower in reverse first_row..page.size - 1 {
    invariant every row in 0..first_row { page[row] == (old page)[row] }
    invariant every row in first_row..page.size {
      every a in at * tile_size..(at + 1) * tile_size {
        holds(page[row], a)
          == (grade_of(a, grades, is_specified) == row - first_row
            or (row >= lower and grade_of(a, grades, is_specified) > row - first_row))
      }
    }

    above = page[lower + 1]
    include_all(edit page[lower], above)
  }
}

// Compares two products' own rows.
pub inline fn is_no_lower(rows: [u16; width], other: [u16; width]) -> Bool {
  claim result == every k in 0..width { rows[k] >= other[k] }

  var shortfall = u16(0)
  for k in 0..width { shortfall |= other[k].saturating_sub(rows[k]) }
  shortfall == 0
}

// Keeps the products of a page that are in all of these rows.
pub inline fn sift(page: [Tile], rows: [u16; width], edit kept: Tile) {
  claim every k in 0..width { rows[k] < page.size }
  claim every a: Int {
    holds(kept, a) == (holds(old kept, a) and every k in 0..width { holds(page[rows[k]], a) })
  }

  for slot in 0..width { bits.keep_only(edit kept, page[rows[slot]]) }
}

// Returns the rows of the products that have a higher grade than this one, in each respect.
pub fn Sieve.rows_above(self, product: Size) -> [u16; width] {
  page = @pages[product / tile_size][..]
  var above = [row_of_nothing; width]
  for slot, row in @rows[product] {
    // After a respect's highest grade comes the next one's lowest, which has the product itself.
    if row + 1 < @row_count and not bits.has(page[row + 1], product) { above[slot] = row + 1 }
  }

  above
}

// Drops the products of a page that are in any of these rows.
pub inline fn sift_out(page: [Tile], rows: [u16; width], edit kept: Tile) {
  for row in rows {
    if row != row_of_nothing { bits.exclude_all(edit kept, page[row]) }
  }
}
