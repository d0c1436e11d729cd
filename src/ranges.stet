// Splits the products into ranges that have nothing to do with each other, and shelves each with
// its offers. A range's work then fits in one core's cache, and the cores can each take their own.
import parallel
import ./bits { tile_size }
import ./lineup { Lineup }
import ./sale { Offer, Sale }
import ./shelf { Shelf }
import ./stock { Stock }

// Numbers the products from 0, with one number for those that agree in every column that must
// match. Only they can be better than each other.
fn families_in(stock: Stock) -> List<u32> {
  var families: List<u32>? = none
  for respect in stock.respects {
    if not respect.must_match { continue }
    var numbers = Map<(u32, u32), u32>()
    families = if families is some(earlier) {
      List.filled_by(earlier.size, p => {
        u32(numbers.get_or_insert((earlier[p], respect.ranks[p]), u32(numbers.size)))
      })
    } else {
      respect.ranks
    }
  }

  families else List.filled(stock.size(), 0)
}

// Returns each product's shelf. Small families share one, as long as they fit in `shared_size`.
fn shelves_for(stock: Stock, shared_size: Size) -> List<u32> {
  families = families_in(stock)
  var sizes = List.filled(Int(families.max() else 0) + 1, 0)
  for family in families { sizes[family] += 1 }
  var shelf = u32(0), used = 0
  shelf_of = sizes.map(size => {
    if used > 0 and size > 0 and used + size > shared_size { (shelf, used) = (shelf + 1, 0) }
    used += size
    shelf
  })

  families.map(family => shelf_of[family])
}

// Where a product is kept: its shelf, and its position in that shelf's lineup.
data Home { shelf: u32, product: u32 }

// What goes on one shelf. Its products are given by their rows in the file.
data Delivery { rows: List<u32> = [], positions: List<u32> = [], offers: List<Offer> = [] }

// Tests pass a small `shared_size`.
pub fn shelve(stock: Stock, sale: Sale, shared_size: Size = tile_size) -> List<Shelf> {
  shelf_of = shelves_for(stock, shared_size)
  var deliveries = List.filled(Int(shelf_of.max() else 0) + 1, Delivery {})
  var homes = List.filled(stock.size(), Home { shelf: 0, product: 0 })
  for position, row in stock.in_order() {
    edit delivery = deliveries[shelf_of[row]]
    homes[row] = Home { shelf: shelf_of[row], product: u32(delivery.rows.size) }
    delivery.rows.push(row)
    delivery.positions.push(u32(position))
  }

  for part in sale.offers {
    for offer in part {
      home = homes[offer.product]
      deliveries[home.shelf].offers.push(Offer { ..offer, product: home.product })
    }
  }

  parallel.map(
    deliveries,
    own => Shelf(Lineup(stock.select(own.rows)), own.positions, own.offers, sale.promotions),
  )
}
