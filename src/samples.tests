// Generated products for the tests of several modules.
import random
import ./products { Product }

// Scores come from few values, so that ties, twins and long chains are all common.
pub fn any_products(edit rng: random.Rng, count: Size) -> List<Product> {
  width = 1 + rng.below(4)
  levels = 2 + rng.below(9)
  missing_in_20 = rng.below(3)
  var found = List<Product>()
  for number in 0..count {
    var scores = List<Int?>()
    for _ in 0..width {
      scores.push(if rng.below(20) < missing_in_20 { none } else { rng.below(levels) - 3 })
    }

    found.push(Product { name: "p{number}", regular: 0, floor: 0, scores })
  }

  found
}
