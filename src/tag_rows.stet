// Picks out the one row of the offers file that set a tag.
import ./sale { Offer, Tag }

// The offer has the tag's promotion and price.
pub spec fn matches(offer: Offer, tag: Tag) -> Bool {
  tag.promotion() == offer.promotion and tag.price == offer.price
}

// Several of a product's rows can match its tag, if they repeat each other. The first is the one
// that set it, so a search has to remember whether it has passed that.
pub type RowSearch { pub readonly is_over: Bool }

pub inline fn RowSearch.new() -> RowSearch { RowSearch { is_over: false } }

// Goes on to the product's next row, in the file's order. Returns true if that row set the tag.
pub inline fn RowSearch.advance_to(edit self, row: Offer, tag: Tag) -> Bool {
  claim result == (matches(row, tag) and not old @is_over)
  claim @is_over == (old @is_over or result)

  if @is_over or tag.price != row.price or tag.promotion() != row.promotion { return false }
  @is_over = true
  true
}

test "of the rows that match a tag, only the first set it" {
  promotions = List.filled(2, sale.Promotion { name: "Sale", first: 0, last: 0, is_locked: false })
  rows = [(80, 0), (70, 1), (70, 0), (70, 1)].map(((price, promotion)) => {
    Offer { price, product: 0, promotion: u32(promotion) }
  })

  (day, expected) = each((0, [false, true, false, false]), (1, [false; 4]))
  tag = sale.tags_on(day, [70], [sale.Bundle(rows, promotions)], promotions)[0]
  var search = RowSearch()
  for at, row in rows { expect search.advance_to(row, tag) == expected[at] }
}
