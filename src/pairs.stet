// The upside-down pairs of a lineup, listed under the worse product of each.
import ./bits { Word, bit_of }
import ./ordering { kept_where }

// There can be far too many pairs to list one by one, so they're kept as words of bits. The better
// products that cost less than product p are in `words[starts[p]..starts[p + 1]]`.
pub data Pairs {
  starts: List<Size>,
  words: List<Word>,
  undercutting: List<u32>,  // a bit for each product that's the better one of a pair
  involved: List<u32>,  // those that are in any pair, from the cheapest up, and then from the worst
}

// Some of the better products that cost less than `worse`.
pub data Hit { worse: u32, word: Word }

// Each product's hits have to be in descending order.
pub fn Pairs.new(hits: [Hit], by_price: [u32]) -> Pairs {
  count = by_price.size
  var starts = List<Size>.filled(count + 1, 0)
  var undercutting = List.filled(count.ceil_div(32), u32(0))
  for hit in hits {
    starts[hit.worse] += 1
    undercutting[hit.word.index] |= hit.word.bits
  }

  var total: Size = 0
  for edit start in starts {
    total += start
    start = total
  }

  var words = List.filled(hits.size, Word { index: 0, bits: 0 })
  for hit in hits {
    starts[hit.worse] -= 1
    words[starts[hit.worse]] = hit.word
  }

  involved = kept_where(
    by_price,
    p => (starts[p] < starts[Int(p) + 1]) | (undercutting[p / 32] & bit_of(p) != 0),
  )
  Pairs { starts, words, undercutting, involved }
}

// Returns the better products that cost less than `worse`, in ascending order.
pub inline fn Pairs.above(self, worse: Size) -> [Word] {
  @words[@starts[worse]..@starts[worse + 1]]
}
