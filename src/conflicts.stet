// Follows floors and locked prices up the range, to find the locked offers that can't stand.
import ./bits { Word, bit_of, each_in }
import ./lineup { Lineup, in_price_order }
import ./terms { Terms, is_conflict }

// Positions in a lineup, from the worst product to the best.
pub type Chain = List<Size>

// Returns the product that holds up each product's price: of itself and all those that it's better
// than, the one whose lowest allowed price is the highest.
pub fn supports(lineup: Lineup, terms: [Terms]) -> List<Size> {
  require terms.size == lineup.size()

  var found = List.filled_by(terms.size, product => Size(product))
  var settled = List.filled(terms.size.ceil_div(32), u32(0))
  for support in reverse in_price_order(terms.map(own => Int(own.lowest()))) {
    // Whatever settled this product also settled all those that are better.
    if settled[support / 32] & bit_of(support) != 0 { continue }
    settled[support / 32] |= bit_of(support)
    for word in support / 32..settled.size {
      held_up = lineup.better_bits(support, word) & ~settled[word]
      each_in([Word { index: u32(word), bits: held_up }], product => { found[product] = support })
      settled[word] |= held_up
    }
  }

  found
}

// Returns a chain for each locked offer that's too low. If there are none, consistent prices exist,
// since every product could cost what its support's lowest price is.
pub fn chains(lineup: Lineup, terms: [Terms], supports: [Size]) -> List<Chain> {
  claim every chain in result { is_conflict(lineup.products, terms, chain) }

  var found = List<Chain>()
  for top, own in terms {
    if not own.is_locked or own.price >= terms[supports[top]].lowest() { continue }
    chain = chain_between(lineup, supports[top], top)
    if not is_conflict(lineup.products, terms, chain) { panic("a support leads to a conflict") }
    found.push(chain)
  }

  found
}

// Climbs by the smallest steps, so that no product would fit between two of the chain.
fn chain_between(lineup: Lineup, bottom: Size, top: Size) -> Chain {
  var chain: Chain = [bottom], reached = bottom
  for product in bottom + 1..=top {
    if lineup.is_better(product, reached) and (product == top or lineup.is_better(top, product)) {
      chain.push(product)
      reached = product
    }
  }

  chain
}
