// A range of products, with all that stays the same for it from one stretch to the next.
import ./conflicts
import ./lineup { Lineup }
import ./money { Cents }
import ./sale { Bundle }

pub data Shelf {
  lineup: Lineup,
  positions: List<u32>,        // where each product is in the order of all the products
  least_prices: List<Cents>,   // the highest floor at or below each product
  bundles: List<Bundle> = [],  // Each offer names its product by its position in the lineup.
}

pub fn Shelf.new(take lineup: Lineup, take positions: List<u32>) -> Shelf {
  floors = lineup.stock.floors
  least_prices = conflicts.supports(lineup, floors).map(support => floors[support])
  Shelf { lineup, positions, least_prices }
}
