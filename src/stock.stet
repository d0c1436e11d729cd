// Products as a list for each column, which is how the command keeps them.
import sorted/numbers
import ./money { Cents }
import ./names { Names }
import ./ordering { is_in, is_permutation_of, is_rising }
import ./products { Product, is_at_least }

// A rank for each product. Most specifications have few levels, and then a byte each is enough.
pub type Ranks = narrow(List<u8>) | wide(List<u32>)

pub spec fn Ranks.all(self) -> [u32] {
  match self {
    :narrow(ranks) => ranks.map(rank => u32(rank))
    :wide(ranks) => ranks
  }
}

pub fn Ranks.new(take ranks: List<u32>) -> Ranks {
  claim result.all() == ranks

  if (ranks.max() else 0) > 255 { :wide(ranks) } else { :narrow(ranks.map(rank => u8(rank))) }
}

pub inline fn Ranks.of(self, p: Size) -> u32 {
  claim p < @all().size and result == @all()[p]

  match self {
    :narrow(ranks) => ranks[p]
    :wide(ranks) => ranks[p]
  }
}

pub fn Ranks.list(self) -> List<u32> {
  claim result == @all()

  match self {
    :narrow(ranks) => ranks.map(rank => u32(rank))
    :wide(ranks) => ranks
  }
}

fn Ranks.mark_missing(self, edit is_missing: [Bool]) {
  claim every p, own in is_missing { own == ((old is_missing)[p] or (@all().get(p) else 0) == 0) }

  for p, edit own in is_missing { own = own | (@of(p) == 0) }
}

// What one specification's column holds for all the products. `levels` has its different scores. A
// product's rank is 0 if its score is missing, and otherwise counts its level from 1.
pub type Respect {
  pub readonly levels: Frozen<List<Int>>,
  pub readonly ranks: Ranks,
  pub readonly must_match: Bool,
}
  claim is_rising(@levels.value)
  claim every rank in @ranks.all() { rank <= @levels.value.size }

pub fn Respect.new(take levels: List<Int>, take ranks: List<u32>, must_match: Bool) -> Respect {
  proved require is_rising(levels), every rank in ranks { rank <= levels.size }

  Respect { levels: Frozen.of(levels), ranks: Ranks(ranks), must_match }
}

pub spec fn Respect.rank(self, p: Int) -> u32 { @ranks.all().get(p) else 0 }

// Returns the score that a product's rank stands for.
pub spec fn Respect.score(self, p: Int) -> Int? { @levels.value.get(@rank(p) - 1) }

// Only a missing score has rank 0, and comparing two ranks is comparing their scores.
pub proof fn ranks_follow_scores(respect: Respect, a: Int, b: Int) {
  claim (respect.rank(a) == 0) == (respect.score(a) is none)
  claim (respect.rank(a) == respect.rank(b)) == (respect.score(a) == respect.score(b))
  claim (respect.rank(a) >= respect.rank(b) >= 1) == is_at_least(respect.score(a), respect.score(b))
}

// A real score's rank is at least 1, which keeps it apart from a missing one's.
pub fn rank_among(levels: [Int], score: Int?) -> u32 {
  proved require is_rising(levels), if score is some(known) { levels.has(known) }
  claim (result == 0) == (score is none)
  claim result <= levels.size and levels.get(result - 1) == score

  known = score else return 0
  u32(levels.partition_point(level => level <= known))
}

fn Respect.select(self, chosen: [u32]) -> Respect {
  claim result.must_match == @must_match
  claim every at, p in chosen { result.score(at) == @score(p) }

  Respect { ..self, ranks: Ranks(chosen.map(p => @ranks.of(p))) }
}

pub data Stock { names: Names, regular: List<Cents>, floors: List<Cents>, respects: List<Respect> }

pub fn Stock.size(self) -> Size { @regular.size }

// Flipping a number's bits reverses its order as negating it would, but can't overflow.
pub fn reversed(score: Int?) -> Int? { score.map(n => ~n) }

pub proof fn reversing_turns_the_order_around(a: Int?, b: Int?) {
  claim (reversed(a) is none) == (a is none)
  claim is_at_least(reversed(a), reversed(b)) == is_at_least(b, a)
}

// Products that differ in a column that must match are never level.
spec fn Respect.is_no_worse(self, a: Int, b: Int) -> Bool {
  is_at_least(@score(a), @score(b)) and (not @must_match or @score(a) == @score(b))
}

pub spec fn is_no_worse_in(respects: [Respect], a: Int, b: Int) -> Bool {
  every respect in respects { respect.is_no_worse(a, b) }
}

pub spec fn differs_in(respects: [Respect], a: Int, b: Int) -> Bool {
  any respect in respects { respect.score(a) != respect.score(b) }
}

// The plain comparison, in terms of the columns.
pub spec fn Stock.is_better(self, a: Int, b: Int) -> Bool {
  0 <= a < @size()
    and 0 <= b < @size()
    and is_no_worse_in(@respects, a, b)
    and differs_in(@respects, a, b)
}

// A missing specification, on either side, never establishes superiority.
pub proof fn blanks_decide_nothing(stock: Stock, a: Int, b: Int) {
  claim if stock.is_better(a, b) {
    every respect in stock.respects {
      respect.score(a) is not none and respect.score(b) is not none
    }
  }
}

spec fn Stock.lacks_a_score(self, p: Int) -> Bool {
  @respects.any(respect => respect.score(p) is none)
}

// Returns the products that are compared with nothing, since a specification is missing. `order`
// has all the products, in the order to list them.
pub fn Stock.uncompared(self, order: [u32]) -> List<u32> {
  claim result == order.filter(p => @lacks_a_score(p))
  claim if is_permutation_of(@size(), order) {
    result.size == range_list(0, @size()).count(p => @lacks_a_score(p))
  }

  var is_missing = List.filled(@size(), false)
  for k, respect in @respects {
    invariant is_missing.size == @size() and every p, own in is_missing {
      own == @respects[..k].any(earlier => earlier.score(p) is none)
    }

    respect.ranks.mark_missing(edit is_missing)
  }

  proof any_order_counts_alike(self, order, @size())
  order.filter(p => is_missing[p])
}

spec fn Stock.lacking_below(self, end: Int, order: [u32]) -> Int {
  order.count(p => p < end and @lacks_a_score(p))
}

proof fn any_order_counts_alike(stock: Stock, order: [u32], end: Int) {
  require 0 <= end <= stock.size()
  claim if is_permutation_of(stock.size(), order) {
    stock.lacking_below(end, order) == range_list(0, end).count(p => stock.lacks_a_score(p))
  }

  if end > 0 {
    any_order_counts_alike(stock, order, end - 1)
    one_product_counts_once(stock, order, end - 1)
  }
}

proof fn one_product_counts_once(stock: Stock, order: [u32], p: Int) {
  claim if order.all_distinct(own => own) {
    stock.lacking_below(p + 1, order)
      == stock.lacking_below(p, order) + Int(is_in(order, p) and stock.lacks_a_score(p))
  }

  if order.size > 0 { one_product_counts_once(stock, order[..order.size - 1], p) }
}

// Only an equal label is at least as high in both directions.
spec fn scores_in(respects: [Respect], p: Int) -> [Int?] {
  last = respects.last() else return []
  before = scores_in(respects[..respects.size - 1], p)
  if last.must_match {
    before + [last.score(p), reversed(last.score(p))]
  } else {
    before + [last.score(p)]
  }
}

proof fn scores_compare_as_columns(respects: [Respect], a: Int, b: Int) {
  spec mine = scores_in(respects, a)
  spec theirs = scores_in(respects, b)
  claim mine.size == theirs.size
  claim (every k in 0..mine.size { is_at_least(mine[k], theirs[k]) })
    == is_no_worse_in(respects, a, b)
  claim (any k in 0..mine.size { mine[k] != theirs[k] }) == differs_in(respects, a, b)

  if respects.last() is some(last) {
    scores_compare_as_columns(respects[..respects.size - 1], a, b)
    reversing_turns_the_order_around(last.score(a), last.score(b))
  }
}

// Returns a product in the form that the plain comparison takes.
pub fn Stock.product(self, p: Size) -> Product {
  claim result.scores == scores_in(@respects, p)

  var scores = List<Int?>()
  for respect in @respects {
    score: Int? = respect.levels.value.get(Int(respect.ranks.of(p)) - 1)
    scores.push(score)
    if respect.must_match { scores.push(reversed(score)) }
  }

  Product { name: @names.get(p).utf8_lossy(), regular: @regular[p], floor: @floors[p], scores }
}

// This is slow.
pub fn Stock.products(self) -> List<Product> {
  claim result.size == @size()
  claim every a in 0..@size() {
    every b in 0..@size() { result[a].is_better_than(result[b]) == @is_better(a, b) }
  }

  found = List.filled_by(@size(), p => @product(p))
  prove every a in 0..@size() {
    every b in 0..@size() { found[a].is_better_than(found[b]) == @is_better(a, b) }
  } by {
    scores_compare_as_columns(@respects, a, b)
  }

  found
}

// The stock has just these products of `whole`, in this order.
pub spec fn Stock.is_selection(self, whole: Stock, chosen: [u32]) -> Bool {
  @size() == chosen.size
    and @floors.size == chosen.size
    and (every at, p in chosen {
      whole.regular.get(p) == @regular[at] and whole.floors.get(p) == @floors[at]
    })
    and every i, a in chosen {
      every j, b in chosen { @is_better(i, j) == whole.is_better(a, b) }
    }
}

// Returns the stock with just these products, in this order.
pub fn Stock.select(self, chosen: [u32]) -> Stock {
  claim result.is_selection(self, chosen)

  var names = Names()
  for p in chosen { names.push(@names.get(p)) }
  names.pad()
  respects = @respects.map(respect => respect.select(chosen))
  prove every i, a in chosen {
    every j, b in chosen {
      is_no_worse_in(respects, i, j) == is_no_worse_in(@respects, a, b)
        and differs_in(respects, i, j) == differs_in(@respects, a, b)
    }
  }

  Stock {
    names,
    regular: chosen.map(p => @regular[p]),
    floors: chosen.map(p => @floors[p]),
    respects,
  }
}

// Returns the products in order of their first score, then their second, and so on, and last by
// name. A better product then always comes after a worse one.
pub fn Stock.in_order(self) -> List<u32> {
  var order = List.filled_by(@size(), p => u32(p))
  @sort_from(0, edit order)
  order
}

// Sorts products that are equal in the respects before `first`. The key has as many ranks as fit
// beside a product's number, which is nearly always all of them.
fn Stock.sort_from(self, first: Size, edit order: [u32]) {
  if first == @respects.size { return order.sort_by(p => @names.get(p)) }
  number_bits = @size().bit_width()
  var keys = List.filled(order.size, u64(0)), next = first, room = 64 - number_bits
  while @respects.get(next) is some(respect) and respect.levels.value.size.bit_width() <= room {
    room -= respect.levels.value.size.bit_width()
    shift = min(number_bits + room, 63)  // It's only more than that if every rank is 0.
    for at, p in order { keys[at] |= u64(respect.ranks.of(p)) << shift }
    next += 1
  }

  for at, p in order { keys[at] |= u64(p) }
  numbers.sort_u64s(edit keys)
  for at, key in keys { order[at] = u32(key & ((u64(1) << number_bits) - 1)) }
  var start: Size = 0
  for end in 1..=keys.size {
    if end < keys.size and keys[end] >> number_bits == keys[start] >> number_bits { continue }
    if end - start > 1 { @sort_from(next, edit order[start..end]) }
    start = end
  }
}
