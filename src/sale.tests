fn december(day: Int) -> Date { Date.of(2027, 12, day) else panic("that's a date") }

fn offer(first: Int, last: Int, price: Cents = 0, is_locked: Bool = false) -> Offer {
  Offer { promotion: "sale", first: december(first), last: december(last), price, is_locked }
}

fn stretch(first: Int, last: Int) -> Stretch {
  Stretch { first: december(first), last: december(last) }
}

test "the lowest running offer wins, unless another is locked" {
  offers = [offer(1, 9, 900), offer(3, 6, 800), offer(5, 5, 850, true), offer(4, 5, 870, true)]
  expect [1, 3, 4, 5, 6, 9, 10].map(day => winning_offer(offers, december(day)))
    == [0, 1, 3, 2, 1, 0, none]
}

test "stretches cover overlaps, single days and gaps" {
  expect stretches([[offer(9, 9), offer(1, 4)], [], [offer(4, 6)]])
    == [stretch(1, 3), stretch(4, 4), stretch(5, 6), stretch(7, 8), stretch(9, 9)]
  expect stretches([[]]).is_empty()
}

test "an offer can run for the whole calendar" {
  first = Date.parse("0001-01-01") else panic("that's a date")
  last = Date.parse("9999-12-31") else panic("that's a date")
  expect stretches([[Offer { ..offer(1, 1), first, last }]]) == [Stretch { first, last }]
}

test "each day of the sale is in one stretch, and has the offers of its first day" (
  spans: List<(u8, u8)>,
) {
  offers = spans.map(((start, days)) => offer(1 + start % 20, 1 + start % 20 + days % 8))
  found = stretches([offers])
  for day in december(1).through(december(31)) {
    is_in_sale = offers.any(o => o.first <= day) and offers.any(o => day <= o.last)
    around = found.filter(s => s.first <= day <= s.last)
    expect around.size == Int(is_in_sale)
    expect around.all(s => offers.all(o => o.runs_on(day) == o.runs_on(s.first)))
  }
}
