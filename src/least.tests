import ./conflicts { Conflict }
import ./samples { ladder }

// Each of the products is better than the one before.
fn passes(
  targets: [Int],
  prices: [Int],
  couples: [(u32, u32)],
  excused: Excused = Excused.nothing(),
) -> Bool {
  is_nearest(
    ladder(targets.size),
    excused,
    targets,
    prices,
    couples.map(((better, worse)) => Couple { better, worse }),
  )
}

test "the nearest prices pass, with their couples" {
  expect passes([10, 20], [10, 20], [])
  price = each(20, 25, 30)
  expect passes([30, 20], [price, price], [(1, 0)])
  expect passes([30, 25, 20], [25, 25, 25], [(1, 0), (2, 1)])
}

test "prices that move too far don't pass, whatever the couples" {
  var couples = List<(u32, u32)>()
  for _ in 0..each(0..=2) { couples.push((u32(each(0..3)), u32(each(0..3)))) }
  expect not passes([30, 40, 20], [20, 20, 20], couples)
  expect not passes([30, 20, 50], [19, 20, 50], couples)
  expect not passes([10, 20, 30], [15, 15, 30], couples)
}

test "an excused lock can hold a price up, but not down" {
  expect passes([30, 20], [30, 30], [(1, 0)], Excused([Conflict { bottom: 0, top: 0 }], 2))
  expect not passes([30, 20], [20, 20], [(1, 0)], Excused([Conflict { bottom: 1, top: 1 }], 2))
}
