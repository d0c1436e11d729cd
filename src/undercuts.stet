// Finds the offers that would take over from one that's raised, unless they were raised too.
import ./sale { Bundle, Offer, Promotion, Tag }

// Returns the offers that are running and are under their products' new `prices`, but for the one
// row that sets each tag. They're in order of product, then of price, and then of the file.
pub fn find(
  prices: [Int],
  tags: [Tag],
  day: Int,
  bundles: [Bundle],
  promotions: [Promotion],
) -> List<Offer> {
  var found = List<Offer>(), is_tag_found = List.filled(tags.size, false)
  for offer in sale.offers_under(prices, day, bundles, promotions) {
    if not is_tag_found[offer.product] and offer.tag(promotions) == tags[offer.product] {
      is_tag_found[offer.product] = true
    } else {
      found.push(offer)
    }
  }

  found.sort_by(offer => (offer.product, offer.price))
  found
}

// Returns one product's share of what `find` returned.
pub inline fn of(product: Size, offers: [Offer]) -> [Offer] {
  rest = offers[offers.partition_point(offer => offer.product < product)..]
  rest[..rest.find_where(offer => offer.product != product) else rest.size]
}
