// Decides which products end up above one price, so that as few as possible have to cross it.
//
// Wherever a product above the price is worse than one below it, one of the two has to cross. By
// König's theorem, the fewest that do are found from a largest matching of such pairs: a product
// ends up above exactly if an alternating path reaches it from an unmatched product that's above.
import bitset { BitSet }
import masks
import ./bits { bit_of }
import ./lineup { Lineup }

// A set of products, which stores only the words that had any, so that a small group is quick to
// search in a large lineup. A product's seat is the position of its bit in `bits`.
type Pool { words: List<Size>, bits: List<u64> }

// The products have to be in ascending order.
fn Pool.new(products: [Size]) -> Pool {
  var pool = Pool { words: [], bits: [] }
  for product in products {
    if pool.words.last() != product / 64 {
      pool.words.push(product / 64)
      pool.bits.push(0)
    }

    pool.bits[pool.bits.size - 1] |= bit_of(product)
  }

  pool
}

fn Pool.product_at(self, seat: Size) -> Size { @words[seat / 64] * 64 + seat % 64 }

// Removes the first product that's better than `worse`, and returns its seat. The search begins at
// position `from` of `words`.
fn Pool.take_better(edit self, lineup: Lineup, worse: Size, from: Size) -> Size? {
  for at in from..@words.size {
    if @bits[at] == 0 { continue }
    found = @bits[at] & lineup.better_bits(worse, @words[at])
    if found == 0 { continue }
    seat = at * 64 + masks.first_set_bit(found)
    @bits[at] &= ~bit_of(seat)
    return seat
  }

  none
}

// `free` and `unvisited` are products below the price, and `partners` has the product above it that
// each of their seats is matched to. `free` only shrinks, so a product that has found nothing there
// is `exhausted`, and needn't look again.
type Matching {
  free: Pool,
  unvisited: Pool,
  partners: List<Size?>,
  exhausted: BitSet = BitSet(),
  reached: List<Size> = [],
}

// A product above the price, on an alternating path that goes on through `seat`.
data Step { product: Size, seat: Size }

// Searches depth first for a path that matches `root` too, and returns true if it found one. The
// path is a list and not a recursion, since it can be as long as the lineup.
fn Matching.augment(edit self, lineup: Lineup, root: Size) -> Bool {
  var path = List<Step>(), product = root
  loop {
    @reached.push(product)
    from: Size = @free.words.partition_point(word => word < product / 64)
    if not @exhausted.has(product) and @free.take_better(lineup, product, from) is some(seat) {
      @partners[seat] = product
      for step in path { @partners[step.seat] = step.product }
      return true
    }

    @exhausted.add(product)
    var next = @unvisited.take_better(lineup, product, from)
    while next is none {
      step = path.pop() else return false
      product = step.product
      next = @unvisited.take_better(lineup, product, step.seat / 64)
    }

    seat = next else panic("the loop has found a seat")
    @reached.push(@unvisited.product_at(seat))
    path.push(Step { product, seat })
    product = @partners[seat] else panic("no free product was better, so this one is matched")
  }
}

// Returns the products that end up above the price, given those that start `above` and `below` it,
// in ascending order. Of the equally good answers, this is the one with the fewest products.
pub fn ending_above(lineup: Lineup, above: [Size], below: [Size]) -> List<Size> {
  pool = Pool(below)
  partners = List<Size?>.filled(pool.bits.size * 64, none)
  var matching = Matching { free: pool, unvisited: pool, partners }

  // The best products have the fewest partners to choose from, so they go first.
  var unmatched = above.reversed()
  loop {
    // A round visits each product at most once, whatever the number of searches.
    matching.unvisited = pool
    matching.reached.clear()
    count = unmatched.size
    unmatched.retain(root => not matching.augment(lineup, root))
    if unmatched.size == count { return take matching.reached }
  }
}
