// The dated offers, and the price that they give a product on each day. Days are day numbers, since
// the day after an offer may be past the end of the calendar.
import time { Date }
import ./cache
import ./money { Cents }
import ./names { Names }
import ./ordering { is_rising, rising }

// What many offers have in common. It runs from `first` to `last`, both included.
pub data Promotion { name: Text, first: Int, last: Int, is_locked: Bool } where first <= last

pub data Offer { price: Cents, product: u32, promotion: u32 }

const offer_size = cache.int_size + 2 * cache.u32_size

// The offers are in the order of their file, in a list for each part of it.
pub data Sale { promotions: List<Promotion>, offers: List<List<Offer>> }

// Days in a row during which no offer starts or ends.
pub data Stretch { first: Date, last: Date }

spec fn Stretch.has(self, day: Int) -> Bool { @first.day_number() <= day <= @last.day_number() }

pub inline fn Promotion.runs_on(self, day: Int) -> Bool { (@first <= day) & (day <= @last) }

// Offers that were side by side in the file, and the first and last days that any of them runs. A
// file usually lists a promotion's offers together, so most bundles can be passed over on most
// days.
pub type Bundle { pub readonly offers: List<Offer>, first: Int, last: Int }

spec fn Offer.runs_on(self, day: Int, promotions: [Promotion]) -> Bool {
  @promotion < promotions.size
    and promotions[@promotion].first <= day <= promotions[@promotion].last
}

// The bundle's days hide none of its offers.
pub spec fn Bundle.is_dated_by(self, promotions: [Promotion]) -> Bool {
  every offer in @offers {
    offer.promotion < promotions.size
      and @first <= promotions[offer.promotion].first
      and promotions[offer.promotion].last <= @last
  }
}

pub fn Bundle.new(take offers: List<Offer>, promotions: [Promotion]) -> Bundle {
  claim result.offers == offers
  claim result.is_dated_by(promotions)

  var first = Int.max_value(), last = Int.min_value()
  for offer in offers {
    own = promotions[offer.promotion]
    (first, last) = (min(first, own.first), max(last, own.last))
  }

  Bundle { offers, first, last }
}

// A product's price on one day. Its source is 0 for the regular price, and otherwise one more than
// the promotion that sets it, which is smaller than an optional and can be chosen with no branch.
pub data Tag { price: Cents, source: u32, is_locked: Bool }

// Returns the promotion that sets the price, or none if it's the regular one.
pub inline fn Tag.promotion(self) -> u32? {
  claim every number: u32 { (result == number) == (@source == number + 1) }

  if @source == 0 { none } else { @source - 1 }
}

// Returns a list in which a tag's source finds the text for the regular price, or for its
// promotion.
pub fn by_source(regular: Str, promotions: [Promotion], text_for: fn(Promotion) -> Text) -> Names {
  var texts = Names()
  texts.push(regular)
  for promotion in promotions { texts.push(text_for(promotion)) }
  texts
}

inline fn Offer.tag(self, promotions: [Promotion]) -> Tag {
  Tag { price: @price, source: @promotion + 1, is_locked: promotions[@promotion].is_locked }
}

spec fn Tag.is_preferred_to(self, other: Tag) -> Bool {
  (@is_locked or not other.is_locked) and (@is_locked != other.is_locked or @price <= other.price)
}

// Returns each product's tag for the day.
pub fn tags_on(
  day: Int,
  regular: [Cents],
  bundles: [Bundle],
  promotions: [Promotion],
) -> List<Tag> {
  proved require every bundle in bundles { bundle.is_dated_by(promotions) }
  claim result.size == regular.size

  // A tag is either the regular one, or that of an offer that's running.
  claim every p in 0..regular.size {
    result[p] == Tag { price: regular[p], source: 0, is_locked: false } or any bundle in bundles {
      any offer in bundle.offers {
        offer.runs_on(day, promotions) and offer.product == p and result[p] == offer.tag(promotions)
      }
    }
  }

  // A product that has an offer running doesn't keep its regular tag. An unlocked offer never
  // displaces a locked one, and among its own kind, the lowest price wins.
  claim every bundle in bundles {
    every offer in bundle.offers {
      if offer.runs_on(day, promotions) {
        offer.product < result.size
          and result[offer.product].is_preferred_to(offer.tag(promotions))
          and result[offer.product].source != 0
      }
    }
  }

  // No customer pays more during the sale than before it, unless an offer is raised to that price.
  claim every p in 0..regular.size {
    result[p].price <= regular[p] or any bundle in bundles {
      any offer in bundle.offers {
        offer.runs_on(day, promotions) and offer.product == p and offer.price == result[p].price
      }
    }
  }

  // This goes backward so that the first of two equal offers wins.
  var tags = regular.map(price => Tag { price, source: 0, is_locked: false })
  for bundle in reverse bundles {
    if day < bundle.first or day > bundle.last { continue }
    cache.warm(bundle.offers, offer_size)
    for offer in reverse bundle.offers {
      edit tag = tags[offer.product]
      tag = choose(tag, offer.tag(promotions), promotions[offer.promotion].runs_on(day))
    }
  }

  tags
}

// Any offer displaces the regular tag, even one that's raised above it. There's no guessing which
// wins, so this doesn't branch.
inline fn choose(held: Tag, offered: Tag, is_running: Bool) -> Tag {
  wins = is_running & ((held.source == 0) | (offered.standing() <= held.standing()))
  Tag {
    price: if wins { offered.price } else { held.price },
    source: if wins { offered.source } else { held.source },
    is_locked: held.is_locked | (wins & offered.is_locked),
  }
}

// The lowest standing wins. Only a locked price's is negative.
inline fn Tag.standing(self) -> Int {
  @price + (if @is_locked { Int.min_value() } else { 0 })
}

// Counts the rows of the file that have just this offer.
pub spec fn Offer.rows_in(self, bundles: [Bundle]) -> Int {
  bundles.sum(bundle => bundle.offers.count(row => row == self))
}

pub spec fn Offer.is_under(self, prices: [Int], day: Int, promotions: [Promotion]) -> Bool {
  @runs_on(day, promotions) and @product < prices.size and @price < prices[@product]
}

// Returns the offers that are running and are under their products' `prices`, in file order.
pub fn offers_under(
  prices: [Int],
  day: Int,
  bundles: [Bundle],
  promotions: [Promotion],
) -> List<Offer> {
  proved require every bundle in bundles { bundle.is_dated_by(promotions) }
  claim every one: Offer {
    result.count(row => row == one)
      == if one.is_under(prices, day, promotions) { one.rows_in(bundles) } else { 0 }
  }

  var found = List<Offer>()
  for bundle in bundles {
    if day < bundle.first or day > bundle.last { continue }
    spec earlier = found
    for at, offer in bundle.offers {
      invariant every one: Offer {
        found.count(row => row == one)
          == earlier.count(row => row == one)
            + if one.is_under(prices, day, promotions) {
              bundle.offers[..at].count(row => row == one)
            } else {
              0
            }
      }

      if (offer.price < prices[offer.product]) & promotions[offer.promotion].runs_on(day) {
        found.push(offer)
      }
    }
  }

  found
}

spec fn is_in_sale(day: Int, promotions: [Promotion]) -> Bool {
  (any own in promotions { own.first <= day }) and (any own in promotions { day <= own.last })
}

spec fn is_cut(day: Int, promotions: [Promotion]) -> Bool {
  any own in promotions { day == own.first or day == own.last + 1 }
}

// Returns the days on which some offer starts, or has just ended.
fn cuts_of(promotions: [Promotion]) -> List<Int> {
  claim is_rising(result)
  claim every cut in result { is_cut(cut, promotions) }
  claim every own in promotions { result.has(own.first) and result.has(own.last + 1) }

  var cuts = List<Int>()
  for promotion in promotions {
    cuts.push(promotion.first)
    cuts.push(promotion.last + 1)
  }

  rising(cuts)
}

// Cuts up the sale, from the first day of any promotion to the last.
pub fn stretches(promotions: [Promotion]) -> List<Stretch> {
  // No stretch is empty, and each starts on the day after the one before it.
  claim every stretch in result { stretch.first.day_number() <= stretch.last.day_number() }
  claim every k in 1..result.size {
    result[k].first.day_number() == result[k - 1].last.day_number() + 1
  }

  // Together they have every day of the sale, and no other.
  claim every day: Int {
    (any stretch in result { stretch.has(day) }) == is_in_sale(day, promotions)
  }

  // The offers of a stretch's first day, which is the one that's checked, are those of all its
  // days.
  claim every stretch in result {
    every own in promotions {
      every day: Int {
        if stretch.has(day) { own.runs_on(day) == own.runs_on(stretch.first.day_number()) }
      }
    }
  }

  // The sale is only cut where an offer starts or ends.
  claim every stretch in result { is_cut(stretch.first.day_number(), promotions) }

  cuts = cuts_of(promotions)
  if cuts.is_empty() { return [] }
  var found = List<Stretch>()
  for k in 1..cuts.size {
    invariant found.size == k - 1
    invariant every i, stretch in found {
      stretch.first.day_number() == cuts[i] and stretch.last.day_number() == cuts[i + 1] - 1
    }

    invariant every day: Int {
      if cuts[0] <= day < cuts[k - 1] {
        any stretch in found { stretch.has(day) }
      }
    }

    found.push(Stretch {
      first: Date.from_day_number(cuts[k - 1]),
      last: Date.from_day_number(cuts[k] - 1),
    })
  }

  found
}
