// A range of products in order, which can say which of them are better than which.
import ./bits { Tile, Word, bit_of, each_in, include, word_at }
import ./compare { Comparer, GradeLimit }
import ./ordering { ascending }
import ./pairs { Pairs }
import ./products { Product }
import ./stock { Stock }

// Other modules name a product by its position in `stock`, where a better product always comes
// after a worse one.
pub type Lineup { pub readonly stock: Stock, pub readonly comparer: Comparer }

// The products have to be as `Stock.in_order` puts them.
pub fn Lineup.new(take stock: Stock, grade_limit: GradeLimit = compare.max_grades) -> Lineup {
  var respects = List<List<u32>>()
  for respect in stock.respects {
    respects.push(respect.ranks)
    if not respect.must_match { continue }
    past_last = u32(respect.levels.size + 1)
    respects.push(respect.ranks.map(rank => if rank == 0 { 0 } else { past_last - rank }))
  }

  comparer = Comparer(respects, stock.size(), grade_limit)
  Lineup { stock, comparer }
}

pub fn Lineup.size(self) -> Size { @stock.size() }

// Returns the products in the form that the plain comparison takes, which is slow.
pub fn Lineup.products(self) -> List<Product> { List.filled_by(@size(), p => @stock.product(p)) }

pub fn Lineup.is_better(self, better: Size, worse: Size) -> Bool {
  @comparer.is_better(better, worse)
}

// The products in order of price, cut into equal bands. Row k has the products of the bands before
// band k.
type Bands { of_product: List<u8>, rows: List<Tile> }

fn Bands.new(by_price: [u32], row_size: Size) -> Bands {
  band_size = max(by_price.size.ceil_div(256), 16)
  var of_product = List.filled(by_price.size, u8(0))
  var rows = List.filled((by_price.size.ceil_div(band_size) + 1) * row_size, [u32(0); 16])
  for band in 0..by_price.size.ceil_div(band_size) {
    rows.copy_items(band * row_size, (band + 1) * row_size, row_size)
    edit row = rows.chunk(band + 1, row_size)
    for product in by_price.chunk_up_to(band, band_size) {
      of_product[product] = u8(band)
      include(edit row, product)
    }
  }

  Bands { of_product, rows }
}

// Returns the pairs in which the better product costs less.
pub simd fn Lineup.upside_down(self, prices: [Int]) -> Pairs {
  require prices.size == @size()

  row_size = @comparer.row_size
  by_price = ascending(prices)
  bands = Bands(by_price, row_size)
  var starts = List<Size>.filled(prices.size + 1, 0), words = List<Word>()
  for worse, band in bands.of_product {
    // A better product in an earlier band costs less, since at the same price it would come later.
    // Only those in this product's own band need their prices looked at.
    earlier = bands.rows.chunk(band, row_size)
    @comparer.each_better(worse, bands.rows.chunk(Int(band) + 1, row_size), word => {
      var kept = word
      each_in([Word { ..word, bits: word.bits & ~word_at(earlier, word.index) }], better => {
        if prices[better] >= prices[worse] { kept.bits &= ~bit_of(better) }
      })

      if kept.bits != 0 { words.push(kept) }
    })

    starts[worse + 1] = words.size
  }

  var undercutting = List.filled(prices.size.ceil_div(32), u32(0))
  for word in words { undercutting[word.index] |= word.bits }
  Pairs { starts, words, undercutting, by_price }
}
