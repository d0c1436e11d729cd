// Splits the products into ranges, which are those that match in every = column, and puts them on
// shelves with their offers. A shelf has one large range or several small ones, and never part of
// one. Its work then fits in one core's cache, and the cores can each take their own.
import parallel
import ./bits { tile_size }
import ./lineup { Lineup }
import ./ordering { has_each_once, is_in }
import ./sale { Bundle, Offer, Promotion }
import ./shelf { Shelf }
import ./stock { Stock }

// Numbers the products from 0, with one number for those that agree in every column that must
// match. Only they can be better than each other.
fn ranges_in(stock: Stock) -> List<u32> {
  claim keeps_together(stock, result)

  var ranges: List<u32>? = none
  for respect in stock.respects {
    if not respect.must_match { continue }
    labels = respect.ranks.list()
    ranges = if ranges is some(earlier) { subdivided(earlier, labels) } else { labels }
  }

  ranges else List.filled(stock.size(), 0)
}

// Two products have one number if either is better than the other.
spec fn keeps_together(stock: Stock, numbers: [u32]) -> Bool {
  every a in 0..numbers.size {
    every b in 0..numbers.size {
      if stock.is_better(a, b) { numbers[a] == numbers[b] }
    }
  }
}

fn subdivided(ranges: [u32], labels: [u32]) -> List<u32> {
  require ranges.size == labels.size
  claim result.size == ranges.size and every a in 0..result.size {
    every b in 0..result.size {
      if ranges[a] == ranges[b] and labels[a] == labels[b] { result[a] == result[b] }
    }
  }

  var numbers = Map<(u32, u32), u32>(), found = List<u32>()
  found.reserve_exact(ranges.size)
  for p, range in ranges {
    invariant found.size == p
      and every q in 0..p { numbers.get((ranges[q], labels[q])) == found[q] }

    found.push(numbers.get_or_insert((range, labels[p]), u32(numbers.size)))
  }

  found
}

// Returns each product's shelf. Small ranges share one, as long as they fit in `shared_size`.
fn shelves_for(stock: Stock, shared_size: Size) -> List<u32> {
  claim keeps_together(stock, result)

  ranges = ranges_in(stock)
  var sizes = List.filled(Int(ranges.max() else 0) + 1, 0)
  for range in ranges { sizes[range] += 1 }
  var shelf = u32(0), used = 0
  shelf_of = sizes.map(size => {
    if used > 0 and size > 0 and used + size > shared_size { (shelf, used) = (shelf + 1, 0) }
    used += size
    shelf
  })

  ranges.map(range => shelf_of[range])
}

const bundle_size = 64

// Where a product is kept: its shelf, and its position in that shelf's lineup.
data Home { shelf: u32, product: u32 }

// What goes on one shelf. Its products are given by their rows in the file.
data Delivery { rows: List<u32>, positions: List<u32> }

// Returns each shelf's offers, which name their products by their positions in its lineup.
fn bundles_for(
  deliveries: [Delivery],
  take offers: List<List<Offer>>,
  promotions: [Promotion],
) -> List<List<Bundle>> {
  claim every own in result {
    every one in own { one.is_dated_by(promotions) }
  }

  var homes = List.filled(deliveries.sum(own => Int(own.rows.size)), Home { shelf: 0, product: 0 })
  for shelf, delivery in deliveries {
    for product, row in delivery.rows {
      homes[row] = Home { shelf: u32(shelf), product: u32(product) }
    }
  }

  // Each part is freed as soon as it's bundled, so that the next one's bundles can take its place.
  one_each = List.filled_by(offers.size + 1, k => k)
  parts = parallel.map_parts(edit offers, one_each, (_, edit part) => {
    bundle(part[0].take(), homes, deliveries.size, promotions)
  })

  var bundles = List.filled(deliveries.size, List<Bundle>())
  for own in take parts {
    for (shelf, one) in take own { bundles[shelf].push(one) }
  }

  bundles
}

// Returns bundles of the offers, each with its shelf.
fn bundle(
  offers: [Offer],
  homes: [Home],
  shelf_count: Size,
  promotions: [Promotion],
) -> List<(Size, Bundle)> {
  claim every pair in result { pair.1.is_dated_by(promotions) }

  found = offers.map(offer => homes[offer.product])
  var ends = List<Size>.filled(shelf_count + 1, 0)
  for home in found { ends[Int(home.shelf) + 1] += 1 }
  for shelf in 0..shelf_count { ends[shelf + 1] += ends[shelf] }
  var by_shelf = copy offers
  for at, home in found {
    by_shelf[ends[home.shelf]] = Offer { ..offers[at], product: home.product }
    ends[home.shelf] += 1
  }

  var bundles = List<(Size, Bundle)>(), start: Size = 0
  for shelf, end in ends[..shelf_count] {
    for own in by_shelf[start..end].chunks(bundle_size) {
      bundles.push((shelf, Bundle(copy own, promotions)))
    }

    start = end
  }

  bundles
}

// Deals out the products in their order.
fn deliveries_for(order: [u32], shelf_of: [u32]) -> List<Delivery> {
  claim every shelf, delivery in result { delivery.is_for(shelf, order, shelf_of) }
  claim every position, row in order {
    row < shelf_of.size
      and shelf_of[row] < result.size
      and is_in(result[shelf_of[row]].positions, position)
  }

  var deliveries = List.filled(Int(shelf_of.max() else 0) + 1, Delivery { rows: [], positions: [] })
  for at, next in order {
    invariant every shelf, delivery in deliveries { delivery.is_for(shelf, order[..at], shelf_of) }

    edit own = deliveries[shelf_of[next]]
    own.rows.push(next)
    own.positions.push(u32(at))
  }

  deliveries
}

spec fn Delivery.is_for(self, shelf: Int, order: [u32], shelf_of: [u32]) -> Bool {
  @rows.size == @positions.size
    and @positions.all_distinct(position => position)
    and every p, row in @rows {
      order.get(@positions[p]) == row and shelf_of.get(row) == shelf
    }
}

// Returns the rows of the file that a shelf's products came from.
spec fn rows_on(shelf: Shelf, order: [u32]) -> [u32] {
  shelf.positions.map(position => order.get(position) else 0)
}

// `order` is `stock.in_order()`. Tests pass a small `shared_size`.
pub fn shelve(
  take stock: Stock,
  take order: List<u32>,
  take offers: List<List<Offer>>,
  promotions: [Promotion],
  shared_size: Size = tile_size,
) -> List<Shelf> {
  require order.size == stock.size(), has_each_once(order)
  claim every shelf in result { shelf.is_dated_by(promotions) }

  // A shelf's products have their own regular prices and floors, and compare as they did before.
  claim every shelf in result {
    shelf.lineup.stock.is_selection(stock, rows_on(shelf, order))
  }

  // Each product is on just one shelf, once.
  claim every row in 0..stock.size() {
    any shelf in result { is_in(rows_on(shelf, order), row) }
  }

  claim every i, one in result {
    every j, other in result {
      every p, row in rows_on(one, order) {
        every q, same in rows_on(other, order) {
          if row == same { i == j and p == q }
        }
      }
    }
  }

  // No pair is split between two shelves.
  claim every shelf in result {
    every a in 0..stock.size() {
      every b in 0..stock.size() {
        if stock.is_better(a, b) {
          is_in(rows_on(shelf, order), a) == is_in(rows_on(shelf, order), b)
        }
      }
    }
  }

  shelf_of = shelves_for(stock, shared_size)
  deliveries = deliveries_for(order, shelf_of)
  (bundles, bare) = parallel.both_complete(
    () => bundles_for(deliveries, offers.take(), promotions),
    () => parallel.map(deliveries, own => Shelf(Lineup(stock.select(own.rows)), own.positions)),
  )
  var shelves = bare
  for k, own in take bundles {
    invariant shelves.size == deliveries.size and every at, shelf in shelves {
      shelf.positions == deliveries[at].positions
        and shelf.lineup.stock.is_selection(stock, deliveries[at].rows)
        and shelf.is_dated_by(promotions)
    }

    shelves[k].set_offers(own)
  }

  prove every at, shelf in shelves { rows_on(shelf, order) == deliveries[at].rows }
  prove every row in 0..stock.size() {
    row < shelf_of.size
      and shelf_of[row] < shelves.size
      and is_in(deliveries[shelf_of[row]].rows, row)
  }

  prove every at, shelf in shelves {
    every row in 0..stock.size() { is_in(rows_on(shelf, order), row) == (shelf_of[row] == at) }
  }

  shelves
}
