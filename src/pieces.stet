// Splits a row of the offers file around the days that repairs change.

// Days in a row, with the price that a repair gives them, or none if they keep their deal.
pub data Piece { first: Int, last: Int, price: Int? }

spec fn Piece.gives(self, day: Int, price: Int) -> Bool {
  @first <= day <= @last and @price == price
}

pub spec fn give(pieces: [Piece], day: Int, price: Int) -> Bool {
  any piece in pieces { piece.gives(day, price) }
}

// The pieces have each day from `first` to `last` once, in order, and no two of them could be one.
spec fn cover(pieces: [Piece], first: Int, last: Int) -> Bool {
  if pieces.is_empty() { return last == first - 1 }
  pieces[0].first == first
    and pieces[pieces.size - 1].last == last
    and (every piece in pieces { piece.first <= piece.last })
    and every k in 1..pieces.size {
      pieces[k].first == pieces[k - 1].last + 1 and pieces[k].price != pieces[k - 1].price
    }
}

// Returns the pieces of a row that runs from `first` to `last`. Those that are `repaired` have to
// be within it, in date order.
pub fn split(first: Int, last: Int, repaired: [Piece]) -> List<Piece> {
  require first <= last
  claim cover(result, first, last)

  // Each repaired day has its new price, and all the others keep their deal.
  claim every day: Int {
    every price: Int { give(result, day, price) == give(repaired, day, price) }
  }

  var pieces = List<Piece>(), next = first
  for piece in repaired {
    if not (next <= piece.first <= piece.last <= last) { panic("a row's repairs are in order") }
    if next < piece.first {
      add(edit pieces, Piece { first: next, last: piece.first - 1, price: none })
    }

    add(edit pieces, piece)
    next = piece.last + 1
  }

  if next <= last { add(edit pieces, Piece { first: next, last, price: none }) }
  pieces
}

fn add(edit pieces: List<Piece>, next: Piece) {
  if pieces.last() is some(latest) and latest.price == next.price {
    pieces[pieces.size - 1].last = next.last
  } else {
    pieces.push(next)
  }
}

test "days at one price share a piece, unless there's a gap between them" {
  repaired = [(2, 3, 80), (4, 4, 80), (5, 5, 90), (7, 7, 90)]
  found = split(1, 9, repaired.map(((first, last, price)) => Piece { first, last, price }))
  expect found.map(piece => (piece.first, piece.last, piece.price))
    == [(1, 1, none), (2, 4, 80), (5, 5, 90), (6, 6, none), (7, 7, 90), (8, 9, none)]
}
