// Repairs one stretch's prices, or finds that it can't be done.
import ./bits { Word, bit_of, each_in }
import ./conflicts { Conflict, tops_one }
import ./excused { Excused }
import ./fit { Fit }
import ./least { distance }
import ./lineup { Lineup }
import ./money { Cents }
import ./pairs { Pairs }
import ./stock { Stock }
import ./terms { Terms, fits, fits_around, is_hopeless }

// `by_price` has the products from the cheapest up, and at one price, from the worst.
pub data Repair { prices: List<Int>, by_price: List<u32>, excused: Excused }

pub type Outcome = repaired(Repair) | impossible(List<Conflict>)

spec fn cents_moved(terms: [Terms], prices: [Int]) -> Int {
  distance(terms.map(own => Int(own.price)), prices)
}

// Each of these prices is the floor of its product, or of a worse one.
pub spec fn are_floors_below(stock: Stock, prices: [Cents]) -> Bool {
  every p, price in prices {
    any q in 0..stock.floors.size {
      stock.floors[q] == price and (q == p or stock.is_better(p, q))
    }
  }
}

// The same, but an excused lock has no floor, and is held to none.
spec fn are_binding_floors(stock: Stock, excused: Excused, prices: [Cents]) -> Bool {
  every p, price in prices {
    price == 0
      or (not excused.has(p) and any q in 0..stock.floors.size {
        stock.floors[q] == price and not excused.has(q) and (q == p or stock.is_better(p, q))
      })
  }
}

// All the prices that fit move each product at least as far as its target, and the same way.
spec fn are_forced(stock: Stock, terms: [Terms], excused: Excused, targets: [Int]) -> Bool {
  targets.size == terms.size and every other: List<Int> {
    if fits_around(stock, terms, excused, other) {
      every p, own in terms {
        min(own.price, other[p]) <= targets[p] <= max(own.price, other[p])
      }
    }
  }
}

// The pairs are all of a better and a worse product.
pub spec fn are_pairs_of(stock: Stock, pairs: Pairs) -> Bool {
  pairs.is_filed() and every a: Int {
    every b: Int {
      if pairs.times_listed(a, b) > 0 { stock.is_better(a, b) }
    }
  }
}

spec fn are_binding_pairs(excused: Excused, pairs: Pairs) -> Bool {
  every a: Int {
    every b: Int {
      if pairs.times_listed(a, b) > 0 { not excused.has(a) }
    }
  }
}

// Returns the consistent prices that change the fewest cents in total, and of those, the lowest.
// `least_prices` has the highest floor at or below each product, and `pairs` are those that are
// upside down before the repair.
pub fn solve(lineup: Lineup, terms: [Terms], least_prices: [Cents], pairs: Pairs) -> Outcome {
  require terms.size == lineup.size(), least_prices.size == terms.size
  proved require every p, own in terms { lineup.stock.floors.get(p) == own.floor }
  proved require are_floors_below(lineup.stock, least_prices), are_pairs_of(lineup.stock, pairs)

  // A repair excuses nothing and fits, and no smaller change would have done.
  claim if result is :repaired(repair) {
    repair.excused == Excused.nothing()
      and fits(lineup.stock, terms, repair.prices)
      and repair.is_least(lineup.stock, terms)
  }

  // It gives up only if no prices would do, and shows why.
  claim if result is :impossible(found) {
    is_hopeless(lineup.stock, terms)
      and found.size > 0
      and every conflict in found { conflict.is_real(lineup.stock, terms) }
  }

  if nearest(lineup, terms, Excused.nothing(), least_prices, pairs) is some(repair) {
    return :repaired(repair)
  }

  found = conflicts.find(lineup, terms)
  if found.is_empty() { panic("a lock that has to rise is at the top of a conflict") }
  :impossible(found)
}

// The repair fits around its excused locks, and no smaller change would have done.
pub spec fn Repair.is_least(self, stock: Stock, terms: [Terms]) -> Bool {
  fits_around(stock, terms, @excused, @prices) and every others: List<Int> {
    if fits_around(stock, terms, @excused, others) {
      cents_moved(terms, @prices) <= cents_moved(terms, others)
    }
  }
}

// Repairs what `solve` couldn't, by excusing the locks at the tops of the conflicts that it found.
pub fn solve_around(lineup: Lineup, terms: [Terms], found: [Conflict]) -> Repair {
  require terms.size == lineup.size()
  proved require every p, own in terms { lineup.stock.floors.get(p) == own.floor }
  claim every p: Int { result.excused.has(p) == tops_one(p, found) }
  claim result.is_least(lineup.stock, terms)

  excused = Excused(found, terms.size)
  (by_price, hits) = lineup.sweep(terms.map(own => Int(own.price)))
  pairs = Pairs(excused.binding(hits), by_price)
  least_prices = binding_floors(lineup, terms, excused)
  nearest(lineup, terms, excused, least_prices, pairs)
    else panic("every lock that has to rise is at the top of a conflict")
}

// Returns the highest floor that each product is held to.
fn binding_floors(lineup: Lineup, terms: [Terms], excused: Excused) -> List<Cents> {
  proved require every p, own in terms { lineup.stock.floors.get(p) == own.floor }
  claim are_binding_floors(lineup.stock, excused, result)

  floors = List<Cents>.filled_by(terms.size, p => {
    if excused.includes(p) { 0 } else { terms[p].floor }
  })

  held_by = conflicts.supports(lineup, floors)
  List.filled_by(floors.size, p => if excused.includes(p) { 0 } else { floors[held_by[p]] })
}

// Returns none if a locked price would have to rise.
fn nearest(
  lineup: Lineup,
  terms: [Terms],
  take excused: Excused,
  least_prices: [Cents],
  pairs: Pairs,
) -> Repair? {
  require terms.size == lineup.size(), least_prices.size == terms.size
  proved require every p, own in terms { lineup.stock.floors.get(p) == own.floor }
  proved require are_binding_floors(lineup.stock, excused, least_prices)
  proved require are_pairs_of(lineup.stock, pairs), are_binding_pairs(excused, pairs)
  claim if result is some(repair) {
    repair.excused == excused and repair.is_least(lineup.stock, terms)
  }

  targets = try within_limits(lineup.stock, terms, excused, least_prices, pairs)
  Fit { prices, couples } = fit.nearest_in_order(pairs, targets)
  by_price = check(lineup, terms, excused, prices)
  if not least.is_nearest(lineup, excused, targets, prices, couples) {
    panic("a repair is the smallest")
  }

  prove every others: List<Int> {
    if fits_around(lineup.stock, terms, excused, others) {
      cents_moved(terms, prices) <= cents_moved(terms, others)
    }
  } by {
    least.nearest_to_forced_targets(terms.map(own => Int(own.price)), targets, prices, others)
  }

  Repair { prices, by_price, excused }
}

// Makes the changes that any repair has to: up to the floors and locks below a product, and down to
// the locks above it. These limits rise along the range, so the nearest prices in order to ones
// that are within them are within them too, and the fit needn't know about them. Nor can they turn
// over a pair that was in order. Returns none if a locked price would have to rise.
fn within_limits(
  stock: Stock,
  terms: [Terms],
  excused: Excused,
  least_prices: [Cents],
  pairs: Pairs,
) -> List<Int>? {
  require terms.size == stock.size()
  proved require every p, own in terms { stock.floors.get(p) == own.floor }
  proved require are_binding_floors(stock, excused, least_prices)
  proved require are_pairs_of(stock, pairs), are_binding_pairs(excused, pairs)
  claim if result is some(found) { are_forced(stock, terms, excused, found) }

  var targets = List.filled_by(terms.size, p => Int(max(terms[p].price, least_prices[p])))
  var locked = List.filled(terms.size.ceil_div(32), u32(0))
  for p, own in terms {
    // So far, each target has only moved as every repair would have to move it.
    invariant are_forced(stock, terms, excused, targets)
    invariant every index, bits in locked { are_locked(terms, index, bits) }

    if not own.is_locked { continue }

    // All that can raise this product comes before it.
    if targets[p] > own.price { return none }
    locked[p / 32] |= bit_of(p)
    each_in(pairs.above(p), better => { targets[better] = max(targets[better], own.price) })
  }

  var list: Size = 0
  for at, word in pairs.words {
    bits = word.bits & locked[word.index]
    if bits == 0 { continue }
    while pairs.starts[list + 1] <= at { list += 1 }
    worse = pairs.heads[list]
    proof pairs.lists_its_words(list, at)
    each_in([Word { ..word, bits }], better => {
      prove word.has(better) and has_bit32(locked[word.index], better % 32)
      targets[worse] = min(targets[worse], terms[better].price)
    })
  }

  targets
}

spec fn are_locked(terms: [Terms], index: Int, bits: u32) -> Bool {
  every k in 0..32 {
    if has_bit32(bits, k) { terms.get(index * 32 + k) is some(own) and own.is_locked }
  }
}

// The search isn't proved, so its answer is checked before anybody sees it. Returns the products in
// order of price, which the check has had to work out.
pub fn check(lineup: Lineup, terms: [Terms], excused: Excused, prices: [Int]) -> List<u32> {
  require terms.size == lineup.size()
  claim fits_around(lineup.stock, terms, excused, prices)

  if prices.size != terms.size { panic("a repair has a price for each product") }
  for p, own in terms {
    is_allowed = if excused.includes(p) { prices[p] == own.price } else { own.allows(prices[p]) }
    if not is_allowed { panic("a repair keeps to the floors and locks") }
  }

  (by_price, hits) = lineup.sweep(prices)
  if not excused.binding(hits).is_empty() { panic("a repair leaves no pair upside down") }
  by_price
}
