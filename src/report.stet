// Checks each stretch of the sale, and writes what it finds as it goes.
import io
import parallel
import ./findings { Findings, Remarks }
import ./merging { Item, bands, merge }
import ./money
import ./printer { Chapter, Passage, Printer }
import ./sale { Promotion, Stretch }
import ./shelf { Shelf }

// From the best to the worst.
pub table Verdict | exit_code: u8 {
  in_order        | 0
  repairable      | 1
  conflict        | 3
}

// How the work is cut up. Tests make these small.
pub data Sizes {
  // A block of the report stays in a core's cache until it's written, and the kernel is fastest
  // with whole blocks of a power of two.
  block: Size = 256 * 1024,
  band: Size = 2048,          // the entries that one core merges at a time
  passage: Size = 32 * 1024,  // the most pairs in a band that are looked up before they're printed
}

// Returns the worst verdict of any stretch.
pub fn write(
  shelves: [Shelf],
  promotions: [Promotion],
  sizes: Sizes = Sizes {},
  add: fn([u8]) fails io.Error,
) -> Verdict {
  endings = findings.endings_for(promotions)
  var printer = Printer(sizes.block), worst = Verdict.in_order
  var chapter = Chapter { heading: list_uncompared(shelves) }
  for stretch in sale.stretches(promotions) {
    day = stretch.first.day_number()

    // Each stretch is checked while the one before is printed.
    (_, (next, verdict)) = parallel.both_complete(
      () => printer.print(chapter, add),
      () => chapter_of(
        stretch,
        parallel.map(shelves, shelf => Findings(shelf, day, promotions, endings)),
        sizes,
      ),
    )
    chapter = next
    if verdict.exit_code > worst.exit_code { worst = verdict }
  }

  printer.print(chapter, add)
  printer.finish(add)
  worst
}

fn list_uncompared(shelves: [Shelf]) -> List<u8> {
  var found = List<(u32, [u8])>()
  for shelf in shelves {
    for p, is_specified in shelf.lineup.comparer.is_specified {
      if not is_specified {
        found.push((shelf.positions[p], shelf.lineup.stock.names.get(p)))
      }
    }
  }

  found.sort_by_int(((position, _)) => position)
  found.flat_map(((_, name)) => concat([
    "Not compared, since a specification is missing: ",
    name,
    "\n",
  ]))
}

fn passages_in(found: [Findings], sizes: Sizes) -> List<Passage> {
  shelves = found.map(own => own.worse_products[..])
  parallel.map(
    bands(shelves, sizes.band),
    band => Passage(found, merge(shelves, band), sizes.passage),
  )
}

fn remarks_in(found: [Findings], sizes: Sizes) -> List<Item> {
  shelves = found.map(own => own.remarks.entries[..])
  var order = parallel.map(bands(shelves, sizes.band), band => merge(shelves, band)).flatten()

  // The dearest repair is first.
  if not found.any(own => own.remarks.are_conflicts) { order.reverse() }
  order
}

fn chapter_of(stretch: Stretch, take found: List<Findings>, sizes: Sizes) -> (Chapter, Verdict) {
  // A conflict on any shelf leaves the whole stretch without repairs.
  has_conflicts = found.any(own => own.remarks.are_conflicts)
  for edit own in found {
    if has_conflicts and not own.remarks.are_conflicts { own.remarks = Remarks {} }
  }

  (passages, remarks) =
    parallel.both_complete(() => passages_in(found, sizes), () => remarks_in(found, sizes))
  verdict: Verdict = if has_conflicts {
    :conflict
  } else if remarks.is_empty() {
    :in_order
  } else {
    :repairable
  }

  ending: Text = match verdict {
    :in_order => "  Prices are in order.\n"
    :conflict => "  No consistent prices exist, so no repair is proposed.\n"
    :repairable => {
      noun = if remarks.size == 1 { "repair" } else { "repairs" }
      total = money.show(found.sum(own => own.remarks.cents_moved))
      "  {remarks.size} {noun}, moving prices by {total} in all.\n"
    }
  }

  Stretch { first, last } = stretch
  heading = if last > first { "{first} to {last}\n" } else { "{first}\n" }
  (Chapter { found, heading: heading.into_bytes(), passages, remarks, ending }, verdict)
}
