// Puts the products in order, and hands each its offers.
import ./lineup { Lineup }
import ./sale { Offer, Sale }
import ./shelf { Shelf }
import ./stock { Stock }

pub fn shelve(stock: Stock, sale: Sale) -> Shelf {
  order = stock.in_order()
  var positions = List.filled(order.size, u32(0))
  for position, p in order { positions[p] = u32(position) }
  offers = sale.offers.flatten().map(offer => Offer { ..offer, product: positions[offer.product] })
  Shelf(Lineup(stock.select(order)), offers)
}
