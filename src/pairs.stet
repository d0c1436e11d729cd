// The upside-down pairs of a lineup, listed under the worse product of each.
import ./bits { Word }

// There can be far too many pairs to list one by one, so they're kept as words of bits. The better
// products that cost less than product p are in `words[starts[p]..starts[p + 1]]`.
pub data Pairs {
  starts: List<Size>,
  words: List<Word>,
  undercutting: List<u32>,  // a bit for each product that's the better one of a pair
  by_price: List<u32>,  // all the products from the cheapest up, and at one price, from the worst
}

// Returns the better products that cost less than `worse`, in ascending order.
pub inline fn Pairs.above(self, worse: Size) -> [Word] {
  @words[@starts[worse]..@starts[worse + 1]]
}
