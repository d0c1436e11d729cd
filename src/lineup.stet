// A range of products in order, which can say which of them are better than which.
import ./compare { Comparer, GradeLimit }
import ./ordering { ascending }
import ./pairs { Pairs }
import ./products { Product }
import ./stock { Stock }

// Other modules name a product by its position in `stock`, where a better product always comes
// after a worse one.
pub type Lineup { pub readonly stock: Stock, pub readonly comparer: Comparer }

// The products have to be as `Stock.in_order` puts them.
pub fn Lineup.new(take stock: Stock, grade_limit: GradeLimit = compare.max_grades) -> Lineup {
  var respects = List<List<u32>>()
  for respect in stock.respects {
    respects.push(respect.ranks.list())
    if not respect.must_match { continue }
    past_last = u32(respect.levels.value.size + 1)
    respects.push(respect.ranks.list().map(rank => if rank == 0 { 0 } else { past_last - rank }))
  }

  comparer = Comparer(respects, stock.size(), grade_limit)
  Lineup { stock, comparer }
}

pub fn Lineup.size(self) -> Size { @stock.size() }

// Returns the products in the form that the plain comparison takes, which is slow.
pub fn Lineup.products(self) -> List<Product> { List.filled_by(@size(), p => @stock.product(p)) }

pub inline fn Lineup.is_better(self, better: Size, worse: Size) -> Bool {
  @comparer.is_better(better, worse)
}

// Returns the pairs in which the better product costs less.
pub fn Lineup.upside_down(self, prices: [Int]) -> Pairs {
  require prices.size == @size()

  // A better product that comes earlier costs less, since at the same price it would come later.
  by_price = ascending(prices)
  hits = @comparer.better_before(by_price)
  Pairs(hits, by_price)
}
