// The dated offers, and the price that they give a product on each day. Days are day numbers, since
// the day after an offer may be past the end of the calendar.
import time { Date }
import ./money { Cents }

// What many offers have in common. It runs from `first` to `last`, both included.
pub data Promotion { name: Text, first: Int, last: Int, is_locked: Bool }

pub data Offer { price: Cents, product: u32, promotion: u32 }

// The offers are in the order of their file, in a list for each part of it.
pub data Sale { promotions: List<Promotion>, offers: List<List<Offer>> }

// Days in a row during which no offer starts or ends.
pub data Stretch { first: Date, last: Date }

pub inline fn Offer.runs_on(self, day: Int, promotions: [Promotion]) -> Bool {
  promotions.get(@promotion) is some(own) and (own.first <= day) & (day <= own.last)
}

pub inline fn Offer.is_locked(self, promotions: [Promotion]) -> Bool {
  promotions.get(@promotion) is some(own) and own.is_locked
}

// Returns the position of the offer that sets a product's price, or none if no offer is running.
pub inline fn winning_offer(offers: [Offer], promotions: [Promotion], day: Int) -> Size? {
  claim (result is none) == every offer in offers { not offer.runs_on(day, promotions) }
  claim if result is some(at) { at < offers.size and offers[at].runs_on(day, promotions) }

  // An unlocked offer never displaces a locked one. Among its own kind, the lowest price wins.
  claim if result is some(at) {
    every other in offers {
      if other.runs_on(day, promotions) {
        (offers[at].is_locked(promotions) or not other.is_locked(promotions))
          and (offers[at].is_locked(promotions) != other.is_locked(promotions)
            or offers[at].price <= other.price)
      }
    }
  }

  // This goes backward so that the first of two equal offers wins, and it doesn't branch, since
  // there's no guessing which offers are running.
  var winner = offers.size, least = Int.max_value()
  for at in reverse 0..offers.size {
    standing = offers[at].standing(promotions)
    wins = offers[at].runs_on(day, promotions) & (standing <= least)
    winner = if wins { at } else { winner }
    least = if wins { standing } else { least }
  }

  if winner < offers.size { winner } else { none }
}

// The lowest standing wins. Only a locked offer's is negative.
inline fn Offer.standing(self, promotions: [Promotion]) -> Int {
  @price + (if @is_locked(promotions) { Int.min_value() } else { 0 })
}

// Returns the first day after `day` on which one of the offers starts or has ended.
pub inline fn next_change(offers: [Offer], promotions: [Promotion], day: Int) -> Int {
  var next = Int.max_value()
  for offer in offers {
    own = promotions[offer.promotion]
    change = if day < own.first { own.first } else { own.last + 1 }
    next = min(next, if day < change { change } else { Int.max_value() })
  }

  next
}

// Cuts up the sale, from the first day of any promotion to the last.
pub fn stretches(promotions: [Promotion]) -> List<Stretch> {
  var cuts = List<Int>()
  for promotion in promotions { cuts.extend([promotion.first, promotion.last + 1]) }
  cuts.sort_by_int(cut => cut)
  cuts.dedup()
  var found = List<Stretch>()
  for k in 1..cuts.size {
    found.push(Stretch {
      first: Date.from_day_number(cuts[k - 1]),
      last: Date.from_day_number(cuts[k] - 1),
    })
  }

  found
}
