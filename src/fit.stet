// Finds the prices nearest to given ones at which no pair is upside down. This is isotonic
// regression by absolute error, solved exactly in one sweep from the dearest product down.
//
// At any price, wherever a product above it is worse than one below it, one of the two has to
// cross. By König's theorem, the fewest that do are found from a largest matching of such pairs: a
// product ends up at or above the price exactly if an alternating path reaches it from an unmatched
// product that's above. The sweep keeps that matching as the price falls. When a product can't be
// matched, all that its search reached is settled at the current price, and is never searched
// again.
import ./bits { bit_of }
import ./least { Couple }
import ./ordering { ascending }
import ./pairs { Pairs, no_list }

// A word of the products that the sweep has neither passed nor settled, and of those among them
// that aren't matched.
data Waiting { below: u32, free: u32 }

// Every product that the sweep has passed is either settled, or matched to one that's below. It's
// known here by the number of its list of pairs.
type Matching {
  waiting: List<Waiting>,
  // The list that each product is matched to, or `no_list`. One that has been passed keeps its
  // partner if that found no other.
  partners: List<u32>,
  // How often each list has been gone through without finding a free product. No product becomes
  // free again, so a list that has missed once needn't be asked again.
  misses: List<u32>,
  reached: List<Step> = [],
  // The steps that the search has yet to go on from, as their lists' misses and their positions.
  leads: Heap<(u32, u32)> = Heap(),
}

// A search got to `list` by way of its partner `better`, from the step at position `parent`.
data Step { list: u32, better: u32, parent: u32 }

// The couples are the evidence that no other prices are nearer.
pub data Fit { prices: List<Int>, couples: List<Couple> }

// Returns the prices whose total distance from the targets is least, and of those, the lowest.
// Each is one of the targets, so whole cents stay whole. `pairs` has to include every pair that's
// upside down at the targets, and may have other pairs of a better and a worse product.
pub fn nearest_in_order(pairs: Pairs, targets: [Int]) -> Fit {
  var matching = Matching {
    waiting: pairs.undercutting.map(_ => Waiting { below: u32.max_value(), free: u32.max_value() }),
    partners: List.filled(targets.size, no_list),
    misses: List.filled(pairs.heads.size, 0),
  }

  // "Better" is transitive, so a product that's in no upside-down pair never has to move. Only
  // products that have been passed or settled get new prices, so the rest still have their targets.
  var prices = copy targets
  for at in reverse ascending(pairs.involved.map(product => prices[product])) {
    product = pairs.involved[at]
    edit word = matching.waiting[product / 32]
    if word.below & bit_of(product) == 0 { continue }
    word.below &= ~bit_of(product)
    word.free &= ~bit_of(product)
    price = prices[product]
    for list in [pairs.lists[product], matching.partners[product]] {
      if list == no_list { continue }
      is_matched = matching.match_or_settle(pairs, list, price, edit prices)
      if is_matched and list == matching.partners[product] { matching.partners[product] = no_list }
    }
  }

  coupled = ordering.kept_where(pairs.involved, product => matching.partners[product] != no_list)
  couples = coupled.map(better => Couple { better, worse: pairs.heads[matching.partners[better]] })
  Fit { prices, couples }
}

// What a list has to offer.
type Prospect = free(u32) | none_free | nothing

// A free product that this returns is no longer free.
inline fn Matching.take_free(edit self, pairs: Pairs, list: u32) -> Prospect {
  if @misses[list] > 0 { return :none_free }
  var below = u32(0)
  for word in pairs.list(list) {
    edit waiting = @waiting[word.index]
    below |= word.bits & waiting.below
    if word.bits & waiting.free == 0 { continue }
    better = word.first_of(word.bits & waiting.free)
    waiting.free &= ~bit_of(better)
    return :free(better)
  }

  @misses[list] += 1
  if below == 0 { :nothing } else { :none_free }
}

// Returns true if the list was matched.
inline fn Matching.match_or_settle(
  edit self,
  pairs: Pairs,
  list: u32,
  price: Int,
  edit prices: [Int],
) -> Bool {
  match @take_free(pairs, list) {
    :free(better) => {
      @partners[better] = list
      return true
    }
    :nothing => {}
    :none_free => {
      if @search(pairs, list) is some(free) {
        @rematch(free)
        return true
      }

      for step in @reached[1..] {
        prices[pairs.heads[step.list]] = price
        prices[step.better] = price
      }
    }
  }

  prices[pairs.heads[list]] = price
  false
}

// Searches for a path to a free product, which is in the last list that's reached. Products stop
// being below as they're reached, which is how they stay if they're then settled.
//
// Any path gives the same prices, so it goes on from the list with the fewest misses. Breadth
// first, each of thousands of searches would go through the same thousands of lists.
fn Matching.search(edit self, pairs: Pairs, root: u32) -> u32? {
  @reached.clear()
  @reached.push(Step { list: root, better: 0, parent: 0 })
  @leads.clear()
  var parent = u32(0)
  loop {
    @misses[@reached[parent].list] += 1
    for word in pairs.list(@reached[parent].list) {
      var left = word.bits & @waiting[word.index].below
      while left != 0 {
        better = word.first_of(left)
        left &= left - 1
        @waiting[word.index].below &= ~bit_of(better)
        list = @partners[better]
        @reached.push(Step { list, better, parent })
        if @take_free(pairs, list) is :free(free) { return free }
        @leads.push((@misses[list], u32(@reached.size - 1)), (a, b) => a < b)
      }
    }

    parent = (try @leads.pop((a, b) => a < b)).1
  }
}

// Matches the last list that was reached to `free`, and each one on the path to it to the partner
// that the next has given up.
fn Matching.rematch(edit self, free: u32) {
  for step in @reached[1..] { @waiting[step.better / 32].below |= bit_of(step.better) }
  var at: Size = @reached.size - 1, better = free
  loop {
    step = @reached[at]
    @partners[better] = step.list
    if at == 0 { return }
    (at, better) = (step.parent, step.better)
  }
}
