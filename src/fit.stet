// Finds the prices nearest to given ones at which no pair is upside down. This is isotonic
// regression by absolute error, solved exactly in one sweep from the dearest product down.
//
// At any price, wherever a product above it is worse than one below it, one of the two has to
// cross. By König's theorem, the fewest that do are found from a largest matching of such pairs: a
// product ends up at or above the price exactly if an alternating path reaches it from an unmatched
// product that's above. The sweep keeps that matching as the price falls. When a product can't be
// matched, all that its search reached is settled at the current price, and is never searched
// again.
import ./bits { bit_of }
import ./ordering { ascending }
import ./pairs { Pairs }

// Every product that the sweep has passed is either settled, or matched to one that's `below`.
type Matching {
  below: List<u32>,     // the bits of the products that are neither passed nor settled
  free: List<u32>,      // the bits of those that aren't matched either
  partners: List<u32>,  // for each of the others, the passed product that it's matched to
  reached: List<Step> = [],
}

// A search got to `worse` by way of its partner `better`, from the step at position `parent`.
data Step { worse: u32, better: u32, parent: u32 }

// Returns the prices whose total distance from the targets is least, and of those, the lowest.
// Each is one of the targets, so whole cents stay whole. `pairs` has to include every pair that's
// upside down at the targets, and may have other pairs of a better and a worse product.
pub fn nearest_in_order(pairs: Pairs, targets: [Int]) -> List<Int> {
  // "Better" is transitive, so a product that's in no upside-down pair never has to move.
  undercutting = pairs.undercutting
  var matching = Matching {
    below: List.filled(undercutting.size, u32.max_value()),
    free: undercutting,
    partners: List.filled(targets.size, u32(0)),
  }

  var prices = copy targets
  for product in reverse ascending(targets) {
    (index, bit) = (product / 32, bit_of(product))
    if matching.below[index] & bit == 0 { continue }
    was_matched = undercutting[index] & ~matching.free[index] & bit != 0
    matching.below[index] &= ~bit
    matching.free[index] &= ~bit
    price = targets[product]
    if not pairs.above(product).is_empty() {
      matching.match_or_settle(pairs, product, price, edit prices)
    }

    if was_matched {
      matching.match_or_settle(pairs, matching.partners[product], price, edit prices)
    }
  }

  prices
}

// Removes a free product that's better than `worse` and cheaper, and returns it.
inline fn Matching.take_free(edit self, pairs: Pairs, worse: u32) -> u32? {
  for word in pairs.above(worse) {
    found = word.bits & @free[word.index]
    if found == 0 { continue }
    better = word.first_of(found)
    @free[word.index] &= ~bit_of(better)
    return better
  }

  none
}

// Searches breadth first for a path that matches `root` too. Products leave `below` as they're
// reached, and come back unless they're settled.
fn Matching.match_or_settle(edit self, pairs: Pairs, root: u32, price: Int, edit prices: [Int]) {
  if @take_free(pairs, root) is some(better) {
    @partners[better] = root
    return
  }

  @reached.clear()
  @reached.push(Step { worse: root, better: root, parent: 0 })
  var parent: Size = 0
  while parent < @reached.size {
    for word in pairs.above(@reached[parent].worse) {
      var left = word.bits & @below[word.index]
      while left != 0 {
        better = word.first_of(left)
        left &= left - 1
        @below[word.index] &= ~bit_of(better)
        worse = @partners[better]
        @reached.push(Step { worse, better, parent: u32(parent) })
        if @take_free(pairs, worse) is some(free) { return @rematch(free) }
      }
    }

    parent += 1
  }

  for step in @reached {
    prices[step.worse] = price
    prices[step.better] = price
  }
}

// Matches the last product that was reached to `free`, and each one on the path to it to the
// partner that the next has given up.
fn Matching.rematch(edit self, free: u32) {
  for step in @reached[1..] { @below[step.better / 32] |= bit_of(step.better) }
  var at: Size = @reached.size - 1, better = free
  loop {
    step = @reached[at]
    @partners[better] = step.worse
    if at == 0 { return }
    (at, better) = (step.parent, step.better)
  }
}
