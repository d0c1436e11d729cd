// A lineup is a shelf's products in order, and can say which of them are better than which.
import ./compare { Comparer, GradeLimit, has_every_rank }
import ./ordering { ascending, is_ascending }
import ./pairs { Hit, Pairs, times_hit }
import ./products { Product }
import ./rivals { are_twins, is_no_lower }
import ./stock { Respect, Stock, differs_in, is_no_worse_in }

// Other modules name a product by its position in `stock`, where a better product always comes
// after a worse one.
pub type Lineup { pub readonly stock: Stock, pub readonly comparer: Comparer }
  claim @comparer.size() == @stock.size()
  // The vector code works out just what the plain comparison does.
  claim every a in 0..@stock.size() {
    every b in 0..@stock.size() { @comparer.puts_above(a, b) == @stock.is_better(a, b) }
  }

// The products have to be as `Stock.in_order` puts them.
pub fn Lineup.new(take stock: Stock, grade_limit: GradeLimit = compare.max_grades) -> Lineup {
  claim identical(result.stock, stock)

  var respects = List<List<u32>>()
  for k, respect in stock.respects {
    invariant every a: Int {
      every b: Int { compare_alike(respects, stock.respects[..k], a, b) }
    }

    respects.append(ranks_for(respect))
  }

  comparer = Comparer(respects, stock.size(), grade_limit)
  Lineup { stock, comparer }
}

spec fn compare_alike(ranks: [List<u32>], respects: [Respect], a: Int, b: Int) -> Bool {
  (has_every_rank(ranks, b) and is_no_lower(ranks, a, b)) == is_no_worse_in(respects, a, b)
    and are_twins(ranks, a, b) == not differs_in(respects, a, b)
}

// A column that must match is ranked both ways, so that only an equal label is no lower.
fn ranks_for(respect: Respect) -> List<List<u32>> {
  claim every a: Int {
    every b: Int { compare_alike(result, [respect], a, b) }
  }

  var found: List<List<u32>> = [respect.ranks.list()]
  if respect.must_match {
    past_last = u32(respect.levels.value.size + 1)
    found.push(respect.ranks.list().map(rank => if rank == 0 { 0 } else { past_last - rank }))
  }

  found
}

pub fn Lineup.size(self) -> Size { @stock.size() }

// Returns the products in the form that the plain comparison takes, which is slow.
pub fn Lineup.products(self) -> List<Product> { @stock.products() }

pub inline fn Lineup.is_better(self, better: Size, worse: Size) -> Bool {
  claim result == @stock.is_better(better, worse)

  @comparer.is_better(better, worse)
}

pub spec fn Lineup.is_upside_down(self, prices: [Int], a: Int, b: Int) -> Bool {
  prices.size == @stock.size() and @stock.is_better(a, b) and prices[a] < prices[b]
}

// Returns the pairs in which the better product costs less.
pub fn Lineup.upside_down(self, prices: [Int]) -> Pairs {
  require prices.size == @size()
  claim result.is_filed() and result.lists.size == prices.size

  // Each pair that the plain comparison would find is listed once, and no other is.
  claim every a: Int {
    every b: Int {
      result.times_listed(a, b) == Int(@is_upside_down(prices, a, b))
    }
  }

  (by_price, hits) = @sweep(prices)
  Pairs(hits, by_price)
}

// Returns the products in order of price, and the pairs that are upside down.
pub fn Lineup.sweep(self, prices: [Int]) -> (List<u32>, List<Hit>) {
  require prices.size == @size()
  claim is_ascending(prices, result.0)
  claim every a: Int {
    every b: Int {
      times_hit(result.1, a, b) == Int(@is_upside_down(prices, a, b))
    }
  }

  by_price = ascending(prices)
  hits = @comparer.better_before(by_price)
  prove every a: Int {
    every b: Int { times_hit(hits, a, b) == Int(@is_upside_down(prices, a, b)) }
  } by {
    if @comparer.puts_above(a, b) { compare.cheaper_comes_before(prices, by_price, a, b) }
  }

  (by_price, hits)
}
