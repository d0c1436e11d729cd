// The dated offers, and the price that they give a product on each day.
import time { Date }
import ./money { Cents }

// An offer runs from `first` to `last`, both included.
pub data Offer { promotion: Text, first: Date, last: Date, price: Cents, is_locked: Bool }
  where first <= last

// Days in a row during which no offer starts or ends.
pub data Stretch { first: Date, last: Date }

pub fn Offer.runs_on(self, day: Date) -> Bool { @first <= day <= @last }

// Returns the position of the offer that sets a product's price, or none if no offer is running.
pub fn winning_offer(offers: [Offer], day: Date) -> Size? {
  claim (result is none) == every offer in offers { not offer.runs_on(day) }
  claim if result is some(at) { at < offers.size and offers[at].runs_on(day) }

  // An unlocked offer never displaces a locked one. Among its own kind, the lowest price wins.
  claim if result is some(at) {
    every other in offers {
      if other.runs_on(day) {
        (offers[at].is_locked or not other.is_locked)
          and (offers[at].is_locked != other.is_locked or offers[at].price <= other.price)
      }
    }
  }

  var winner: Size? = none
  for at, offer in offers {
    if not offer.runs_on(day) { continue }
    if winner is some(best) and not beats(offer, offers[best]) { continue }
    winner = at
  }

  winner
}

fn beats(offer: Offer, other: Offer) -> Bool {
  if offer.is_locked == other.is_locked { offer.price < other.price } else { offer.is_locked }
}

// Cuts up the sale, from the first day of any offer to the last. `offers` has a list per product.
pub fn stretches(offers: [List<Offer>]) -> List<Stretch> {
  // These are day numbers, since the day after an offer may be past the end of the calendar.
  var cuts = List<Int>()
  for own in offers {
    for offer in own {
      cuts.push(offer.first.day_number())
      cuts.push(offer.last.day_number() + 1)
    }
  }

  cuts.sort_by_int(cut => cut)
  cuts.dedup()
  var found = List<Stretch>()
  for k in 1..cuts.size {
    found.push(Stretch {
      first: Date.from_day_number(cuts[k - 1]),
      last: Date.from_day_number(cuts[k] - 1),
    })
  }

  found
}
