// A range of products with their offers, and the terms that they're sold on as the days go by.
import ./conflicts
import ./lineup { Lineup }
import ./sale { Offer, Promotion }
import ./terms { Terms }

pub type Shelf {
  pub readonly lineup: Lineup,
  pub readonly positions: List<u32>,       // where each product is in the order of all the products
  pub readonly floor_supports: List<u32>,  // the supports that they have if nothing is locked
  pub readonly terms: List<Terms>,
  // For each product, one more than the promotion that sets its price, or 0 at its regular price.
  pub readonly sources: List<u32>,
  offers: List<Offer>,  // product p's are from `offer_starts[p]` up to `offer_starts[p + 1]`
  offer_starts: List<Size>,
  next_changes: List<Int>,  // the day on which each product's offers have to be looked at again
}

// Each offer names its product by its position in the lineup.
pub fn Shelf.new(take lineup: Lineup, take positions: List<u32>, unsorted: [Offer]) -> Shelf {
  count = lineup.size()
  var offer_starts = List<Size>.filled(count + 1, 0)
  for offer in unsorted { offer_starts[offer.product] += 1 }
  for p in 0..count { offer_starts[p + 1] += offer_starts[p] }
  var offers = copy unsorted
  for offer in reverse unsorted {
    offer_starts[offer.product] -= 1
    offers[offer_starts[offer.product]] = offer
  }

  terms = List.filled_by(count, p => {
    Terms { price: lineup.stock.regular[p], floor: lineup.stock.floors[p], is_locked: false }
  })

  next_changes = List.filled(count, Int.min_value())
  floor_supports = conflicts.supports(lineup, terms)
  Shelf {
    lineup,
    positions,
    floor_supports,
    terms,
    sources: List.filled(count, 0),
    offers,
    offer_starts,
    next_changes,
  }
}

// Brings the terms up to date. The days can only go forward.
pub fn Shelf.move_to(edit self, day: Int, promotions: [Promotion]) {
  var due = List.filled(@terms.size, u32(0)), due_count: Size = 0
  for p, next_change in @next_changes {
    due[due_count] = u32(p)
    due_count += Int(next_change <= day)
  }

  for p in due[..due_count] {
    own = @offers[@offer_starts[p]..@offer_starts[Int(p) + 1]]
    @next_changes[p] = sale.next_change(own, promotions, day)
    edit terms = @terms[p]
    if sale.winning_offer(own, promotions, day) is some(at) {
      (terms.price, terms.is_locked) = (own[at].price, own[at].is_locked(promotions))
      @sources[p] = own[at].promotion + 1
    } else {
      (terms.price, terms.is_locked) = (@lineup.stock.regular[p], false)
      @sources[p] = 0
    }
  }
}
