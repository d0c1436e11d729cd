// Checks each stretch of the sale, and writes what it finds as it goes.
import io
import parallel
import ./findings { Findings, Section }
import ./merging { merge }
import ./money
import ./printer { Chapter, Printer, usual_block_size }
import ./sale { Promotion, Stretch }
import ./shelf { Shelf }

// From the best to the worst.
pub table Verdict | exit_code: u8 {
  in_order        | 0
  repairable      | 1
  conflict        | 3
}

// Returns the worst verdict of any stretch.
pub fn write(
  shelves: [Shelf],
  promotions: [Promotion],
  block_size: Size = usual_block_size,
  add: fn([u8]) fails io.Error,
) -> Verdict {
  endings = findings.endings_for(promotions)
  var printer = Printer(block_size), worst = Verdict.in_order
  var chapter = Chapter { heading: list_uncompared(shelves) }
  for stretch in sale.stretches(promotions) {
    day = stretch.first.day_number()

    // Each stretch is checked while the one before is printed.
    (_, (next, verdict)) = parallel.both_complete(
      () => printer.print(chapter, add),
      () => chapter_of(
        stretch,
        parallel.map(shelves, shelf => Findings(shelf, day, promotions, endings)),
      ),
    )
    chapter = next
    if verdict.exit_code > worst.exit_code { worst = verdict }
  }

  printer.print(chapter, add)
  printer.finish(add)
  worst
}

fn list_uncompared(shelves: [Shelf]) -> List<u8> {
  var found = List<(u32, [u8])>()
  for shelf in shelves {
    for p, is_specified in shelf.lineup.comparer.is_specified {
      if not is_specified {
        found.push((shelf.positions[p], shelf.lineup.stock.names.get(p)))
      }
    }
  }

  found.sort_by_int(((position, _)) => position)
  found.flat_map(((_, name)) => concat([
    "Not compared, since a specification is missing: ",
    name,
    "\n",
  ]))
}

fn chapter_of(stretch: Stretch, take found: List<Findings>) -> (Chapter, Verdict) {
  // A conflict on any shelf leaves the whole stretch without repairs.
  has_conflicts = found.any(own => own.has_conflicts)
  for edit own in found {
    if has_conflicts and not own.has_conflicts { own.remarks = Section {} }
  }

  pairs = merge(found, own => own.products.entries)
  var remarks = merge(found, own => own.remarks.entries)
  if not has_conflicts { remarks.reverse() }  // Repairs go from the dearest down.
  verdict: Verdict = if has_conflicts {
    :conflict
  } else if remarks.is_empty() {
    :in_order
  } else {
    :repairable
  }

  ending: Text = match verdict {
    :in_order => "  Prices are in order.\n"
    :conflict => "  No consistent prices exist, so no repair is proposed.\n"
    :repairable => {
      noun = if remarks.size == 1 { "repair" } else { "repairs" }
      total = money.show(found.sum(own => own.cents_moved))
      "  {remarks.size} {noun}, moving prices by {total} in all.\n"
    }
  }

  Stretch { first, last } = stretch
  heading = if last > first { "{first} to {last}\n" } else { "{first}\n" }
  (Chapter { found, heading: heading.into_bytes(), pairs, remarks, ending }, verdict)
}
