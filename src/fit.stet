// Finds the prices nearest to given ones at which no pair is upside down. This is isotonic
// regression by absolute error, solved exactly by halving the range of prices.
import ./lineup { Lineup }
import ./threshold

// Returns the prices whose total distance from the targets is least, and of those, the lowest.
// Each is one of the targets, so whole cents stay whole.
pub fn nearest_in_order(lineup: Lineup, targets: [Int]) -> List<Int> {
  // "Better" is transitive, so a product that's in no upside-down pair never has to move.
  var is_involved = List.filled(targets.size, false)
  lineup.each_upside_down(targets, (better, worse) => {
    is_involved[better] = true
    is_involved[worse] = true
  })

  group =
    List.filled_by(targets.size, product => Size(product)).filter(product => is_involved[product])
  var levels = group.map(product => targets[product]).sorted()
  levels.dedup()
  var prices = copy targets
  settle(lineup, targets, group, levels, edit prices)
  prices
}

// Gives each product of the group one of the `levels` as its price. Both are in ascending order.
fn settle(lineup: Lineup, targets: [Int], group: [Size], levels: [Int], edit prices: [Int]) {
  if group.is_empty() { return }
  if levels.size == 1 {
    for product in group { prices[product] = levels[0] }
    return
  }

  half = levels.size / 2
  upper = Set.of(
    threshold.ending_above(
      lineup,
      group.filter(product => targets[product] >= levels[half]),
      group.filter(product => targets[product] < levels[half]),
    )
  )
  settle(
    lineup,
    targets,
    group.filter(product => not upper.has(product)),
    levels[..half],
    edit prices,
  )
  settle(lineup, targets, group.filter(product => upper.has(product)), levels[half..], edit prices)
}
