// Gathers the repairs that the report proposes by product, and finds the rows that each changes.
import parallel
import ./pieces { Piece, give }
import ./policy { Policy }
import ./report { Verdict }
import ./sale { Offer, Promotion, Stretch, Tag }
import ./shelf { Shelf }
import ./tag_rows { RowSearch }

// Days in a row on which a product has one tag, and is repaired to one price. `tag_row` looks
// for the row that set that tag.
pub data Fix { first: Int, last: Int, was: Tag, price: Int, tag_row: RowSearch }

pub fn Fix.is_of_regular_price(self) -> Bool { @was.promotion() is none }

// Returns each product's fixes in date order, with the products in the order of their file, and
// the report's verdict. `order` is the one that the shelves were made from.
pub fn gather(
  shelves: [Shelf],
  order: [u32],
  promotions: [Promotion],
  policy: Policy,
) -> (List<List<Fix>>, Verdict) {
  proved require every shelf in shelves { shelf.is_dated_by(promotions) }

  var by_product = List.filled(order.size, List<Fix>()), has_conflicts = false
  for stretches in sale.stretches(promotions).chunks(report.stretches_at_once(shelves)) {
    checked = parallel.map(stretches, stretch => {
      parallel.map(shelves, shelf => Proposal(shelf, stretch, promotions, policy))
    })

    for proposals in checked {
      if proposals.any(own => own.has_conflicts) {
        has_conflicts = true
        if not policy.excuses_conflicts { continue }
      }

      for own in proposals {
        for (position, fix) in own.fixes { add(edit by_product[order[position]], fix) }
      }
    }
  }

  verdict = Verdict(has_conflicts, has_repairs: by_product.any(own => not own.is_empty()))
  (by_product, verdict)
}

// One shelf's fixes for one stretch, each with its product's position among all the products.
data Proposal { fixes: List<(u32, Fix)>, has_conflicts: Bool }

fn Proposal.new(
  shelf: Shelf,
  stretch: Stretch,
  promotions: [Promotion],
  policy: Policy,
) -> Proposal {
  proved require shelf.is_dated_by(promotions)

  (first, last) = (stretch.first.day_number(), stretch.last.day_number())
  review = shelf.review(first, promotions, policy)
  var fixes = List<(u32, Fix)>()
  if review.proposal is some(proposal) {
    for p, price in proposal.prices {
      was = review.tags[p]
      if price != was.price {
        fixes.push((shelf.positions[p], Fix { first, last, was, price, tag_row: RowSearch() }))
      }
    }
  }

  Proposal { fixes, has_conflicts: not review.conflicts.is_empty() }
}

fn add(edit fixes: List<Fix>, next: Fix) {
  if fixes.last() is some(latest)
      and latest.last + 1 == next.first
      and (latest.was, latest.price) == (next.was, next.price) {
    fixes[fixes.size - 1].last = next.last
  } else {
    fixes.push(next)
  }
}

spec fn are_in_date_order(fixes: [Fix]) -> Bool {
  every j in 0..fixes.size {
    every i in 0..j {
      fixes[i].first <= fixes[j].first and fixes[i].last <= fixes[j].last
    }
  }
}

// Takes a product's fixes on to its next row, in the file's order, and returns the days on which
// they change it. Those are where the row set the tag, or is under the new price.
pub fn advance_to_row(edit fixes: [Fix], offer: Offer, promotion: Promotion) -> List<Piece> {
  claim if promotion.is_locked { result.is_empty() }

  // A row only changes on its own days, and to a price that's proposed for the day.
  claim every piece in result {
    promotion.first <= piece.first and piece.last <= promotion.last and any fix in old fixes {
      fix.first <= piece.first and piece.last <= fix.last and piece.price == fix.price
    }
  }

  // It's never left to undercut one.
  claim if are_in_date_order(old fixes) {
    every fix in old fixes {
      every day in max(fix.first, promotion.first)..min(fix.last, promotion.last) + 1 {
        offer.price >= fix.price or give(result, day, fix.price)
      }
    }
  }

  var found = List<Piece>()
  start = fixes.partition_point(fix => fix.last < promotion.first)
  for edit fix in fixes[start..] {
    if fix.first > promotion.last { break }
    has_set_tag = fix.tag_row.advance_to(offer, fix.was)
    if not has_set_tag and offer.price >= fix.price { continue }
    if promotion.is_locked { panic("a product isn't repaired while it has a lock") }
    (first, last) = (max(fix.first, promotion.first), min(fix.last, promotion.last))
    found.push(Piece { first, last, price: fix.price })
  }

  found
}
