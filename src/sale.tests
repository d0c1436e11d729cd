fn december(day: Int) -> Date { Date.of(2027, 12, day) else panic("that's a date") }

fn promotion(first: Int, last: Int, is_locked: Bool = false) -> Promotion {
  Promotion {
    name: "sale",
    first: december(first).day_number(),
    last: december(last).day_number(),
    is_locked,
  }
}

// Returns the promotion that sets the price of a product that has an offer in each.
fn winner_on(day: Int, prices: [Cents], promotions: [Promotion]) -> u32? {
  offers =
    List.filled_by(prices.size, k => Offer { price: prices[k], product: 0, promotion: u32(k) })
  bundles = offers.chunks(2).map(own => Bundle(copy own, promotions))
  tags = tags_on(december(day).day_number(), [Int.max_value()], bundles, promotions)
  tags[0].promotion()
}

fn stretch(first: Int, last: Int) -> Stretch {
  Stretch { first: december(first), last: december(last) }
}

test "the lowest running offer wins, unless another is locked" {
  promotions = [promotion(1, 9), promotion(3, 6), promotion(5, 5, true), promotion(4, 5, true)]
  expect [1, 3, 4, 5, 6, 9, 10].map(day => winner_on(day, [900, 800, 850, 870], promotions))
    == [0, 1, 3, 2, 1, 0, none]
}

test "the first of two equal offers wins, even at the highest price" {
  price = each(0, Int.max_value())
  promotions = List.filled(2, promotion(1, 1, each(false, true)))
  expect winner_on(1, [price, price], promotions) == 0
}

test "stretches cover overlaps, single days and gaps" {
  expect stretches([promotion(9, 9), promotion(1, 4), promotion(4, 6)])
    == [stretch(1, 3), stretch(4, 4), stretch(5, 6), stretch(7, 8), stretch(9, 9)]
  expect stretches([]).is_empty()
}

test "an offer can run for the whole calendar" {
  first = Date.parse("0001-01-01") else panic("that's a date")
  last = Date.parse("9999-12-31") else panic("that's a date")
  expect stretches([
    Promotion { ..promotion(1, 1), first: first.day_number(), last: last.day_number() },
  ]) == [Stretch { first, last }]
}

test "each day of the sale is in one stretch, and has the offers of its first day" (
  spans: List<(u8, u8)>,
) {
  promotions = spans.map(((start, days)) => promotion(1 + start % 20, 1 + start % 20 + days % 8))
  found = stretches(promotions)
  for day in december(1).through(december(31)) {
    number = day.day_number()
    is_in_sale = promotions.any(p => p.first <= number) and promotions.any(p => number <= p.last)
    around = found.filter(s => s.first <= day <= s.last)
    expect around.size == Int(is_in_sale)
    expect around.all(
      s => promotions.all(p => p.runs_on(number) == p.runs_on(s.first.day_number()))
    )
  }
}
