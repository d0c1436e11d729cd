// Finds the offers that would take over from one that's raised, unless they were raised too.
import ./sale { Bundle, Offer, Promotion, Tag }

pub spec fn sets_tag(offer: Offer, tags: [Tag]) -> Bool {
  tags.get(offer.product) is some(tag)
    and tag.price == offer.price
    and tag.source == offer.promotion + 1
}

pub spec fn are_by_product_and_price(offers: [Offer]) -> Bool {
  every i in 0..offers.size {
    every j in i..offers.size {
      offers[i].product < offers[j].product
        or (offers[i].product == offers[j].product and offers[i].price <= offers[j].price)
    }
  }
}

// Returns the offers that are running and are under their products' new `prices`, but for the one
// row that sets each tag. They're in order of product, then of price, and then of the file.
pub fn find(
  prices: [Int],
  tags: [Tag],
  day: Int,
  bundles: [Bundle],
  promotions: [Promotion],
) -> List<Offer> {
  proved require every bundle in bundles { bundle.is_dated_by(promotions) }
  claim are_by_product_and_price(result)
  claim every one: Offer {
    result.count(row => row == one)
      == if one.is_under(prices, day, promotions) {
        max(one.rows_in(bundles) - Int(sets_tag(one, tags)), 0)
      } else {
        0
      }
  }

  under = sale.offers_under(prices, day, bundles, promotions)
  var found = List<Offer>(), is_tag_found = List.filled(tags.size, false)
  for at, offer in under {
    invariant every one: Offer {
      found.count(row => row == one)
          == max(under[..at].count(row => row == one) - Int(sets_tag(one, tags)), 0)
        and if sets_tag(one, tags) {
          is_tag_found[one.product] == (under[..at].count(row => row == one) > 0)
        }
    }

    tag = tags[offer.product]
    if not is_tag_found[offer.product]
        and tag.price == offer.price
        and tag.source == offer.promotion + 1 {
      is_tag_found[offer.product] = true
    } else {
      found.push(offer)
    }
  }

  found.sort_by(offer => (offer.product, offer.price))
  found
}

// Returns one product's share of what `find` returned.
pub inline fn of(product: Size, offers: [Offer]) -> [Offer] {
  proved require are_by_product_and_price(offers)
  claim result == offers.filter(offer => offer.product == product)

  rest = offers[offers.partition_point(offer => offer.product < product)..]
  rest[..rest.find_where(offer => offer.product != product) else rest.size]
}
