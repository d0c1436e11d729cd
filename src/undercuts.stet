// Finds the offers that would take over from one that's raised, unless they were raised too.
import ./sale { Bundle, Offer, Promotion, Tag }
import ./tag_rows { RowSearch, matches }

pub spec fn sets_tag(offer: Offer, tags: [Tag]) -> Bool {
  tags.get(offer.product) is some(tag) and matches(offer, tag)
}

pub spec fn are_by_product_and_price(offers: [Offer]) -> Bool {
  every i in 0..offers.size {
    every j in i..offers.size {
      offers[i].product < offers[j].product
        or (offers[i].product == offers[j].product and offers[i].price <= offers[j].price)
    }
  }
}

// `found` has each running row that's under its product's new price, even if it repeats another,
// but for the one that sets each tag. It has nothing else, and is sorted.
pub spec fn are_just(
  found: [Offer],
  prices: [Int],
  tags: [Tag],
  day: Int,
  bundles: [Bundle],
  promotions: [Promotion],
) -> Bool {
  are_by_product_and_price(found) and every one: Offer {
    found.count(row => row == one)
      == if one.is_under(prices, day, promotions) {
        max(one.rows_in(bundles) - Int(sets_tag(one, tags)), 0)
      } else {
        0
      }
  }
}

// No running offer undercuts a new price, once those on the tags and those `found` are raised.
pub spec fn are_enough(
  found: [Offer],
  prices: [Int],
  tags: [Tag],
  day: Int,
  bundles: [Bundle],
  promotions: [Promotion],
) -> Bool {
  every bundle in bundles {
    every offer in bundle.offers {
      promotions.get(offer.promotion) is some(own)
        and if own.runs_on(day) {
          prices.get(offer.product) is some(price)
            and (offer.price >= price or sets_tag(offer, tags) or found.has(offer))
        }
    }
  }
}

// Returns the offers that are running and are under their products' new `prices`, but for the one
// row that sets each tag. They're in order of product, then of price, and then of the file.
pub fn find(
  prices: [Int],
  tags: [Tag],
  day: Int,
  bundles: [Bundle],
  promotions: [Promotion],
) -> List<Offer> {
  proved require every bundle in bundles { bundle.is_dated_by(promotions) }
  claim are_just(result, prices, tags, day, bundles, promotions)

  under = sale.offers_under(prices, day, bundles, promotions)
  var found = List<Offer>(), searches = List.filled(tags.size, RowSearch())
  for at, offer in under {
    invariant every one: Offer {
      found.count(row => row == one)
          == max(under[..at].count(row => row == one) - Int(sets_tag(one, tags)), 0)
        and if sets_tag(one, tags) {
          searches[one.product].is_over == (under[..at].count(row => row == one) > 0)
        }
    }

    if not searches[offer.product].advance_to(offer, tags[offer.product]) { found.push(offer) }
  }

  found.sort_by(offer => (offer.product, offer.price))
  found
}

// Returns one product's share of what `find` returned.
pub inline fn of(product: Size, offers: [Offer]) -> [Offer] {
  proved require are_by_product_and_price(offers)
  claim result == offers.filter(offer => offer.product == product)

  rest = offers[offers.partition_point(offer => offer.product < product)..]
  rest[..rest.find_where(offer => offer.product != product) else rest.size]
}
