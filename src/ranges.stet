// Splits the products into ranges that have nothing to do with each other, and shelves each with
// its offers. A range's work then fits in one core's cache, and the cores can each take their own.
import parallel
import ./bits { tile_size }
import ./lineup { Lineup }
import ./sale { Bundle, Offer, Promotion }
import ./shelf { Shelf }
import ./stock { Stock }

// Numbers the products from 0, with one number for those that agree in every column that must
// match. Only they can be better than each other.
fn families_in(stock: Stock) -> List<u32> {
  var families: List<u32>? = none
  for respect in stock.respects {
    if not respect.must_match { continue }
    var numbers = Map<(u32, u32), u32>()
    families = if families is some(earlier) {
      List.filled_by(earlier.size, p => {
        u32(numbers.get_or_insert((earlier[p], respect.ranks.of(p)), u32(numbers.size)))
      })
    } else {
      respect.ranks.list()
    }
  }

  families else List.filled(stock.size(), 0)
}

// Returns each product's shelf. Small families share one, as long as they fit in `shared_size`.
fn shelves_for(stock: Stock, shared_size: Size) -> List<u32> {
  families = families_in(stock)
  var sizes = List.filled(Int(families.max() else 0) + 1, 0)
  for family in families { sizes[family] += 1 }
  var shelf = u32(0), used = 0
  shelf_of = sizes.map(size => {
    if used > 0 and size > 0 and used + size > shared_size { (shelf, used) = (shelf + 1, 0) }
    used += size
    shelf
  })

  families.map(family => shelf_of[family])
}

const bundle_size = 64

// Where a product is kept: its shelf, and its position in that shelf's lineup.
data Home { shelf: u32, product: u32 }

// What goes on one shelf. Its products are given by their rows in the file.
data Delivery { rows: List<u32>, positions: List<u32> }

// Returns each shelf's offers, which name their products by their positions in its lineup.
fn bundles_for(
  deliveries: [Delivery],
  take offers: List<List<Offer>>,
  promotions: [Promotion],
) -> List<List<Bundle>> {
  claim every own in result {
    every one in own { one.is_dated_by(promotions) }
  }

  var homes = List.filled(deliveries.sum(own => Int(own.rows.size)), Home { shelf: 0, product: 0 })
  for shelf, delivery in deliveries {
    for product, row in delivery.rows {
      homes[row] = Home { shelf: u32(shelf), product: u32(product) }
    }
  }

  // Each part is freed as soon as it's bundled, so that the next one's bundles can take its place.
  one_each = List.filled_by(offers.size + 1, k => k)
  parts = parallel.map_parts(edit offers, one_each, (_, edit part) => {
    bundle(part[0].take(), homes, deliveries.size, promotions)
  })

  var bundles = List.filled(deliveries.size, List<Bundle>())
  for own in take parts {
    for (shelf, one) in take own { bundles[shelf].push(one) }
  }

  bundles
}

// Returns bundles of the offers, each with its shelf.
fn bundle(
  offers: [Offer],
  homes: [Home],
  shelf_count: Size,
  promotions: [Promotion],
) -> List<(Size, Bundle)> {
  claim every pair in result { pair.1.is_dated_by(promotions) }

  found = offers.map(offer => homes[offer.product])
  var ends = List<Size>.filled(shelf_count + 1, 0)
  for home in found { ends[Int(home.shelf) + 1] += 1 }
  for shelf in 0..shelf_count { ends[shelf + 1] += ends[shelf] }
  var by_shelf = copy offers
  for at, home in found {
    by_shelf[ends[home.shelf]] = Offer { ..offers[at], product: home.product }
    ends[home.shelf] += 1
  }

  var bundles = List<(Size, Bundle)>(), start: Size = 0
  for shelf, end in ends[..shelf_count] {
    for own in by_shelf[start..end].chunks(bundle_size) {
      bundles.push((shelf, Bundle(copy own, promotions)))
    }

    start = end
  }

  bundles
}

// `order` is `stock.in_order()`. Tests pass a small `shared_size`.
pub fn shelve(
  take stock: Stock,
  take order: List<u32>,
  take offers: List<List<Offer>>,
  promotions: [Promotion],
  shared_size: Size = tile_size,
) -> List<Shelf> {
  claim every shelf in result { shelf.is_dated_by(promotions) }

  shelf_of = shelves_for(stock, shared_size)
  var deliveries = List.filled(Int(shelf_of.max() else 0) + 1, Delivery { rows: [], positions: [] })
  for position, row in order {
    edit delivery = deliveries[shelf_of[row]]
    delivery.rows.push(row)
    delivery.positions.push(u32(position))
  }

  (bundles, bare) = parallel.both_complete(
    () => bundles_for(deliveries, offers.take(), promotions),
    () => parallel.map(deliveries, own => Shelf(Lineup(stock.select(own.rows)), own.positions)),
  )
  var shelves = bare
  for k, own in take bundles { shelves[k].set_offers(own) }
  shelves
}
