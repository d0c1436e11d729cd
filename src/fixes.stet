// Gathers the repairs that the report proposes by product, and finds the rows that each changes.
import ./pieces { Piece, give }
import ./policy { Policy }
import ./sale { Offer, Promotion, Tag }
import ./shelf { Review, Shelf }
import ./survey { Verdict }
import ./tag_rows { RowSearch }

// Days in a row on which a product has one tag, and is repaired to one price. `tag_row` looks
// for the row that set that tag.
pub data Fix { first: Int, last: Int, was: Tag, price: Int, tag_row: RowSearch }

pub fn Fix.is_of_regular_price(self) -> Bool { @was.promotion() is none }

// With fewer than this, handing the fixes to another core costs more than gathering them.
const products_at_once = 1024

// Returns each product's fixes in date order, with the products in the order of their file, and
// the report's verdict. `order` is the one that the shelves were made from.
pub fn gather(
  shelves: [Shelf],
  order: [u32],
  promotions: [Promotion],
  policy: Policy,
) -> (List<List<Fix>>, Verdict) {
  proved require every shelf in shelves { shelf.is_dated_by(promotions) }

  var by_product = List.filled(order.size, List<Fix>())
  verdict = survey.walk(
    shelves,
    promotions,
    policy,
    products_at_once,
    digest: (shelf, take review) => new_prices(shelf, review),
    combine: (stretch, decision, take found) => {
      if not decision.has_repairs { found.clear() }
      (stretch, found)
    },
    use: ((stretch, found)) => {
      (first, last) = (stretch.first.day_number(), stretch.last.day_number())
      for own in found {
        for (position, was, price) in own {
          add(edit by_product[order[position]], Fix {
            first,
            last,
            was,
            price,
            tag_row: RowSearch(),
          })
        }
      }
    },
  )
  (by_product, verdict)
}

// Returns each repaired product's position among all the products, its tag and its new price.
fn new_prices(shelf: Shelf, review: Review) -> List<(u32, Tag, Int)> {
  some(proposal) = review.proposal else return []
  var found = List<(u32, Tag, Int)>()
  for p, price in proposal.prices {
    if price != review.tags[p].price { found.push((shelf.positions[p], review.tags[p], price)) }
  }

  found
}

fn add(edit fixes: List<Fix>, next: Fix) {
  if fixes.last() is some(latest)
      and latest.last + 1 == next.first
      and (latest.was, latest.price) == (next.was, next.price) {
    fixes[fixes.size - 1].last = next.last
  } else {
    fixes.push(next)
  }
}

spec fn are_in_date_order(fixes: [Fix]) -> Bool {
  every j in 0..fixes.size {
    every i in 0..j {
      fixes[i].first <= fixes[j].first and fixes[i].last <= fixes[j].last
    }
  }
}

// Takes a product's fixes on to its next row, in the file's order, and returns the days on which
// they change it. Those are where the row set the tag, or is under the new price.
pub fn advance_to_row(edit fixes: [Fix], offer: Offer, promotion: Promotion) -> List<Piece> {
  claim if promotion.is_locked { result.is_empty() }

  // A row only changes on its own days, and to a price that's proposed for the day.
  claim every piece in result {
    promotion.first <= piece.first and piece.last <= promotion.last and any fix in old fixes {
      fix.first <= piece.first and piece.last <= fix.last and piece.price == fix.price
    }
  }

  // It's never left to undercut one.
  claim if are_in_date_order(old fixes) {
    every fix in old fixes {
      every day in max(fix.first, promotion.first)..min(fix.last, promotion.last) + 1 {
        offer.price >= fix.price or give(result, day, fix.price)
      }
    }
  }

  var found = List<Piece>()
  start = fixes.partition_point(fix => fix.last < promotion.first)
  for edit fix in fixes[start..] {
    if fix.first > promotion.last { break }
    has_set_tag = fix.tag_row.advance_to(offer, fix.was)
    if not has_set_tag and offer.price >= fix.price { continue }
    if promotion.is_locked { panic("a product isn't repaired while it has a lock") }
    (first, last) = (max(fix.first, promotion.first), min(fix.last, promotion.last))
    found.push(Piece { first, last, price: fix.price })
  }

  found
}
