// Products as a list for each column, which is how the command keeps them.
import sorted/numbers
import ./money { Cents }
import ./names { Names }
import ./products { Product }

// A rank for each product. Most specifications have few levels, and then a byte each is enough.
pub type Ranks = narrow(List<u8>) | wide(List<u32>)

pub fn Ranks.new(take ranks: List<u32>) -> Ranks {
  if (ranks.max() else 0) > 255 { :wide(ranks) } else { :narrow(ranks.map(rank => u8(rank))) }
}

pub inline fn Ranks.of(self, p: Size) -> u32 {
  match self {
    :narrow(ranks) => ranks[p]
    :wide(ranks) => ranks[p]
  }
}

pub fn Ranks.list(self) -> List<u32> {
  match self {
    :narrow(ranks) => ranks.map(rank => u32(rank))
    :wide(ranks) => ranks
  }
}

// One specification of all the products. `levels` has its different scores in ascending order. A
// product's rank is 0 if its score is missing, and otherwise counts its level from 1.
pub data Respect { levels: Frozen<List<Int>>, ranks: Ranks, must_match: Bool }

pub data Stock { names: Names, regular: List<Cents>, floors: List<Cents>, respects: List<Respect> }

pub fn Stock.size(self) -> Size { @regular.size }

// Flipping a number's bits reverses its order as negating it would, but can't overflow.
pub fn reversed(score: Int?) -> Int? { score.map(n => ~n) }

// Returns a product in the form that the plain comparison takes.
pub fn Stock.product(self, p: Size) -> Product {
  var scores = List<Int?>()
  for respect in @respects {
    score: Int? = respect.levels.value.get(Int(respect.ranks.of(p)) - 1)
    scores.push(score)

    // Only an equal label is at least as high in both directions.
    if respect.must_match { scores.push(reversed(score)) }
  }

  Product { name: @names.get(p).utf8_lossy(), regular: @regular[p], floor: @floors[p], scores }
}

// Returns the stock with just these products, in this order.
pub fn Stock.select(self, chosen: [u32]) -> Stock {
  var names = Names()
  for p in chosen { names.push(@names.get(p)) }
  names.pad()
  Stock {
    names,
    regular: chosen.map(p => @regular[p]),
    floors: chosen.map(p => @floors[p]),
    respects: @respects.map(respect => Respect {
      ..respect,
      ranks: Ranks(chosen.map(p => respect.ranks.of(p))),
    }),
  }
}

// Returns the products in order of their first score, then their second, and so on, and last by
// name. A better product then always comes after a worse one.
pub fn Stock.in_order(self) -> List<u32> {
  var order = List.filled_by(@size(), p => u32(p))
  @sort_from(0, edit order)
  order
}

// Sorts products that are equal in the respects before `first`. The key has as many ranks as fit
// beside a product's number, which is nearly always all of them.
fn Stock.sort_from(self, first: Size, edit order: [u32]) {
  if first == @respects.size { return order.sort_by(p => @names.get(p)) }
  number_bits = @size().bit_width()
  var keys = List.filled(order.size, u64(0)), next = first, room = 64 - number_bits
  while @respects.get(next) is some(respect) and respect.levels.value.size.bit_width() <= room {
    room -= respect.levels.value.size.bit_width()
    shift = min(number_bits + room, 63)  // It's only more than that if every rank is 0.
    for at, p in order { keys[at] |= u64(respect.ranks.of(p)) << shift }
    next += 1
  }

  for at, p in order { keys[at] |= u64(p) }
  numbers.sort_u64s(edit keys)
  for at, key in keys { order[at] = u32(key & ((u64(1) << number_bits) - 1)) }
  var start: Size = 0
  for end in 1..=keys.size {
    if end < keys.size and keys[end] >> number_bits == keys[start] >> number_bits { continue }
    if end - start > 1 { @sort_from(next, edit order[start..end]) }
    start = end
  }
}
