import random
import ./samples { amounts_below, any_terms, lineup_of, scoring }

// Two products that can't be compared, with one below both and one above: 0 < 1, 2 < 3.
fn diamond() -> Lineup {
  lineup_of([(0, 0), (0, 1), (1, 0), (1, 1)].map(((a, b)) => scoring([a, b])))
}

fn free(floor: Size) -> Terms { Terms { price: 50, floor, is_locked: false } }
fn locked(price: Size, floor: Size = 0) -> Terms { Terms { price, floor, is_locked: true } }

fn chains_in_diamond(terms: [Terms]) -> List<Chain> {
  chains(diamond(), terms, find(diamond(), terms))
}

test "a floor or a lock further down conflicts with a lower lock" {
  expect chains_in_diamond([each(free(71), locked(71)), free(0), free(0), locked(70)])
    == [[0, 1, 3]]
  expect chains_in_diamond([free(71), locked(70), locked(60), free(0)]) == [[0, 1], [0, 2]]
  expect chains_in_diamond([free(0), locked(70, 71), free(0), free(0)]) == [[1]]
}

test "equal prices, and products that can't be compared, don't conflict" {
  expect chains_in_diamond([free(70), locked(70, 70), free(70), locked(70)]).is_empty()
  expect chains_in_diamond([free(0), free(90), locked(70), free(0)]).is_empty()
}

test "the check refuses a chain that proves nothing" {
  terms = [free(70), free(90), locked(80), locked(80)]
  expect is_conflict(diamond().products(), terms, [1, 3])
  for chain in List<Chain>() + [[], [1], [1, 2], [0, 3], [3, 1], [1, 4]] {
    expect not is_conflict(diamond().products(), terms, chain)
  }
}

test "supports match the plain comparison" (seed: u64, count: u8) {
  var rng = random.new(seed)
  lineup = lineup_of(samples.any_products(edit rng, count % 140))
  products = lineup.products()
  terms = any_terms(edit rng, products.size, amounts_below(99), lock_odds: 4, floor_odds: 1)
  found = supports(lineup, terms.map(own => own.lowest()))
  for at, product in products {
    expect found[at] == at or product.is_better_than(products[found[at]])
    for other_at, other in products {
      if other_at == at or product.is_better_than(other) {
        expect terms[other_at].lowest() <= terms[found[at]].lowest()
      }
    }
  }

  _ = chains(lineup, terms, find(lineup, terms))  // This checks each chain that it finds.
}
