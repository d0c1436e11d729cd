// Checks each stretch of the sale, and writes what it finds as it goes.
import io
import parallel
import ./findings { Context, Findings }
import ./merging { Item, merge }
import ./money
import ./policy { Policy }
import ./printer { Chapter, Passage, Printer }
import ./sale { Promotion, Stretch }
import ./shelf { Shelf }

// From the best to the worst.
pub table Verdict | exit_code: u8 {
  in_order        | 0
  repairable      | 1
  conflict        | 3
}

pub fn Verdict.new(has_conflicts: Bool, has_repairs: Bool) -> Verdict {
  if has_conflicts { :conflict } else if has_repairs { :repairable } else { :in_order }
}

// How the work is cut up. Tests make these small.
pub data Sizes {
  // A block of the report stays in a core's cache until it's written, and the kernel is fastest
  // with whole blocks of a power of two.
  block: Size = 256 * 1024,
  band: Size = 3072,          // the products whose entries one core merges at a time
  passage: Size = 32 * 1024,  // the most pairs in a band that are looked up before they're printed
}

// Returns the worst verdict of any stretch.
pub fn write(
  shelves: [Shelf],
  promotions: [Promotion],
  policy: Policy,
  sizes: Sizes = Sizes {},
  add: fn([u8]) fails io.Error,
) -> Verdict {
  proved require every shelf in shelves { shelf.is_dated_by(promotions) }

  context = Context(shelves, promotions, sizes.band, policy)
  var printer = Printer(sizes.block), worst = Verdict.in_order
  var chapters: List<Chapter> = [Chapter { heading: list_uncompared(shelves) }]
  for stretches in sale.stretches(promotions).chunks(stretches_at_once(shelves)) {
    // One core prints while the others check what comes next.
    (_, checked) = parallel.both_complete(
      () => for chapter in chapters { printer.print(chapter, add) },
      () => parallel.map(stretches, stretch => chapter_of(stretch, shelves, context, sizes)),
    )
    chapters.clear()
    for (chapter, verdict) in take checked {
      chapters.push(chapter)
      if verdict.exit_code > worst.exit_code { worst = verdict }
    }
  }

  for chapter in chapters { printer.print(chapter, add) }
  printer.finish(add)
  worst
}

// It takes about this many cores to check as fast as one can print.
const checking_cores = 3

// One stretch is enough to keep them busy, unless much of the work is on one shelf.
pub fn stretches_at_once(shelves: [Shelf]) -> Size {
  sizes = shelves.map(shelf => Int(shelf.lineup.size()))
  (checking_cores * (sizes.max() else 0)).ceil_div(sizes.sum())
}

fn list_uncompared(shelves: [Shelf]) -> List<u8> {
  var found = List<(u32, [u8])>()
  for shelf in shelves {
    for p, is_specified in shelf.lineup.comparer.is_specified {
      if not is_specified {
        found.push((shelf.positions[p], shelf.lineup.stock.names.get(p)))
      }
    }
  }

  found.sort_by_int(((position, _)) => position)
  found.flat_map(((_, name)) => concat([
    "Not compared, since a specification is missing: ",
    name,
    "\n",
  ]))
}

fn chapter_of(
  stretch: Stretch,
  shelves: [Shelf],
  context: Context,
  sizes: Sizes,
) -> (Chapter, Verdict) {
  proved require every shelf in shelves { shelf.is_dated_by(context.promotions) }

  var found = parallel.map(shelves, shelf => Findings(shelf, stretch.first.day_number(), context))

  // A conflict on any shelf leaves the whole stretch without repairs, unless it's excused.
  has_conflicts = found.any(own => own.conflicts is not none)
  is_repaired = not has_conflicts or context.policy.excuses_conflicts
  bands = parallel.filled_by(context.band_starts.size + 1, band => {
    passage = Passage(found, merge(found.map(own => own.heads.band(band))), sizes.passage)
    var conflicts = List<Item>(), repairs = List<Item>()
    if has_conflicts { conflicts = merge(found.map(own => own.conflicts_in(band))) }

    if is_repaired {
      repairs = merge(found.map(own => own.repairs.entries.band(band)))
    }

    (passage, conflicts, repairs)
  })

  var passages = List<Passage>(), conflicts = List<Item>(), repairs = List<Item>()
  for (passage, own_conflicts, own_repairs) in take bands {
    passages.push(passage)
    conflicts.extend(own_conflicts)
    repairs.extend(own_repairs)
  }

  are_looked_up = passages.all(passage => passage.is_looked_up())
  for edit own in found { own.trim(are_looked_up) }
  repairs.reverse()  // The dearest is first.
  verdict = Verdict(has_conflicts, has_repairs: not repairs.is_empty())
  after_conflicts: Text = if not has_conflicts {
    ""
  } else if is_repaired {
    "  No consistent prices exist, so these locks are excused.\n"
  } else {
    "  No consistent prices exist, so no repair is proposed.\n"
  }

  ending: Text = if not is_repaired {
    ""
  } else if repairs.is_empty() {
    if has_conflicts { "  Other prices are in order.\n" } else { "  Prices are in order.\n" }
  } else {
    noun = if repairs.size == 1 { "repair" } else { "repairs" }
    total = money.show(found.sum(own => own.repairs.cents_moved))
    "  {repairs.size} {noun}, moving prices by {total} in all.\n"
  }

  Stretch { first, last } = stretch
  heading = (if last > first { "{first} to {last}\n" } else { "{first}\n" }).into_bytes()
  (Chapter { found, heading, passages, conflicts, after_conflicts, repairs, ending }, verdict)
}
