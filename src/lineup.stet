// A range of products in order, with a bit for each pair that says whether one is the better.
import parallel
import ./bits { Word, bit_of, first_overlap }
import ./compare { Rank, Ranks }
import ./pairs { Pairs }
import ./products { Product }

// Other modules name a product by its position in `products`, where a better product always comes
// after a worse one. So only half of the matrix is stored: the row of product p starts at word
// p / 32, and has a bit set for each product that's better than p.
pub type Lineup { pub readonly products: List<Product>, rows: List<List<u32>> }

pub fn Lineup.new(take products: List<Product>, top_rank: Rank = compare.max_rank) -> Lineup {
  require products.all(product => product.scores.size == products[0].scores.size)

  products.sort_by(
    product => (product.scores.map(score => (score is not none, score else 0)), product.name)
  )
  width = products.first()?.scores.size else 0
  respects = List.filled_by(width, k => products.map(product => product.scores[k]))
  ranks = Ranks(respects, products.size, top_rank)
  rows = parallel.filled_by(products.size, worse => row_of(worse, products, ranks))
  Lineup { products, rows }
}

fn row_of(worse: Size, products: [Product], ranks: Ranks) -> List<u32> {
  first_word = worse / 32
  scores = products[worse].scores
  if scores.is_empty() or not products[worse].is_fully_specified() {
    return List.filled(products.size.ceil_div(32) - first_word, u32(0))
  }

  // Products with identical scores are side by side. Of those that are at least as good as this
  // one, the better ones are the ones that come after all of its twins.
  past_twins = worse + products[worse..].partition_point(other => other.scores == scores)
  var row = ranks.at_least_as_good(worse, first_word)
  row[..past_twins / 32 - first_word].fill(0)
  if past_twins % 32 > 0 {
    row[past_twins / 32 - first_word] &= u32.max_value() <<% (past_twins % 32)
  }

  row
}

pub fn Lineup.size(self) -> Size { @products.size }

// Returns the products from 32 * word to 32 * word + 63 that are better than `worse`, as bits.
pub inline fn Lineup.better_bits(self, worse: Size, word: Size) -> u32 {
  if word < worse / 32 { 0 } else { @rows[worse][word - worse / 32] }
}

pub fn Lineup.is_better(self, better: Size, worse: Size) -> Bool {
  (@better_bits(worse, better / 32) >> (better % 32)) & 1 == 1
}

// Returns the pairs in which the better product costs less.
pub fn Lineup.upside_down(self, prices: [Int]) -> Pairs {
  require prices.size == @size()

  // The products that have been passed. A better one with the same price is never among them,
  // since `in_price_order` puts it later.
  var cheaper = List.filled(@size().ceil_div(32), u32(0))
  var found = List.filled(@size(), List<Word>())
  for worse in in_price_order(prices) {
    row = @rows[worse]
    first_word = worse / 32
    var from = 0
    while first_overlap(row[from..], cheaper[first_word + from..]) is some(skipped) {
      index = first_word + from + skipped
      found[worse].push(Word { index: u32(index), bits: row[from + skipped] & cheaper[index] })
      from += skipped + 1
    }

    cheaper[first_word] |= bit_of(worse)
  }

  var starts: List<Size> = [0]
  for words in found { starts.push(starts[starts.size - 1] + words.size) }
  Pairs { starts, words: found.flatten() }
}

// Returns the products from the cheapest to the dearest. Of two with one price, the worse is first.
pub fn in_price_order(prices: [Int]) -> List<Size> {
  var order = List.filled_by(prices.size, product => Size(product))
  order.sort_by_int(product => prices[product])
  order
}
