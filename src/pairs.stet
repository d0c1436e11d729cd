// The upside-down pairs of a lineup, listed under the worse product of each.
import ./bits { Word, bit_of }
import ./ordering

// There can be far too many pairs to list one by one, so they're kept as words of bits. The lists
// of products go from the cheapest up, and at one price, from the worst.
pub data Pairs {
  involved: List<u32>,      // the products that are in any pair
  undercutting: List<u32>,  // a bit for each product that's the better one of a pair
  // The products that are the worse one of a pair, each of which heads a list of the better ones.
  // List k belongs to `heads[k]`, and is `words[starts[k]..starts[k + 1]]`.
  heads: List<u32>,
  starts: List<Size>,
  words: List<Word>,
  lists: List<u32>,  // the number of each product's list, or `no_list`
}

pub const no_list = u32.max_value()

// Some of the better products that cost less than `worse`.
pub data Hit { worse: u32, word: Word }

pub spec fn times_hit(hits: [Hit], better: Int, worse: Int) -> Int {
  hits.count(hit => hit.worse == worse and hit.word.has(better))
}

// Each product's hits have to be in descending order.
pub fn Pairs.new(hits: [Hit], by_price: [u32]) -> Pairs {
  count = by_price.size
  var counts = List.filled(count, u32(0)), undercutting = List.filled(count.ceil_div(32), u32(0))
  for hit in hits {
    counts[hit.worse] += 1
    undercutting[hit.word.index] |= hit.word.bits
  }

  involved =
    ordering.kept_where(by_price, p => (counts[p] > 0) | (undercutting[p / 32] & bit_of(p) != 0))
  heads = ordering.kept_where(involved, p => counts[p] > 0)

  // Each list is filled from its end, which leaves its start.
  var lists = List.filled(count, no_list)
  var starts = List<Size>.filled(heads.size + 1, hits.size)
  var end: Size = 0
  for list, head in heads {
    lists[head] = u32(list)
    end += counts[head]
    starts[list] = end
  }

  var words = List.filled(hits.size, Word { index: 0, bits: 0 })
  for hit in hits {
    edit start = starts[lists[hit.worse]]
    start -= 1
    words[start] = hit.word
  }

  Pairs { involved, undercutting, heads, starts, words, lists }
}

// Returns the products of one list, in ascending order.
pub inline fn Pairs.list(self, list: Size) -> [Word] { @words[@starts[list]..@starts[list + 1]] }

// Returns the better products that cost less than `worse`.
pub fn Pairs.above(self, worse: Size) -> [Word] {
  if @lists[worse] == no_list { @words[..0] } else { @list(@lists[worse]) }
}
