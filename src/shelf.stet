// A range of products, with all that stays the same for it from one stretch to the next.
import ./conflicts
import ./lineup { Lineup }
import ./money { Cents }
import ./repair { are_floors_below }
import ./sale { Bundle, Promotion }

pub type Shelf {
  pub readonly lineup: Lineup,
  pub readonly positions: List<u32>,       // where each product is in the order of all the products
  pub readonly least_prices: List<Cents>,  // the highest floor at or below each product
  // Each offer names its product by its position in the lineup.
  pub readonly bundles: List<Bundle> = [],
}
  claim every bundle in @bundles { bundle.has_only_discounts(@lineup.stock.regular) }
  claim are_floors_below(@lineup.stock, @least_prices)

pub spec fn Shelf.is_dated_by(self, promotions: [Promotion]) -> Bool {
  every bundle in @bundles { bundle.is_dated_by(promotions) }
}

pub fn Shelf.new(take lineup: Lineup, take positions: List<u32>) -> Shelf {
  claim identical(result.lineup, lineup)
    and result.positions == positions
    and result.bundles.is_empty()

  floors = lineup.stock.floors
  least_prices = conflicts.supports(lineup, floors).map(support => floors[support])
  Shelf { lineup, positions, least_prices }
}

// The reader refuses an offer that's above the regular price, so one here has been misfiled.
pub fn Shelf.set_offers(edit self, take bundles: List<Bundle>) {
  require bundles.all(bundle => bundle.has_only_discounts(@lineup.stock.regular))

  @bundles = bundles
}
