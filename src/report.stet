// Writes the report, a chapter for each stretch, as the sale is surveyed.
import io
import parallel
import ./findings { Context, Findings }
import ./merging { Item, merge }
import ./money
import ./names { Names }
import ./policy { Policy }
import ./printer { Chapter, Passage, Printer }
import ./sale { Promotion, Stretch }
import ./shelf { Shelf }
import ./survey { Decision, Verdict }

// How the work is cut up. Tests make these small.
pub data Sizes {
  // A block of the report stays in a core's cache until it's written, and the kernel is fastest
  // with whole blocks of a power of two.
  block: Size = 256 * 1024,
  band: Size = 3072,          // the products whose entries one core merges at a time
  passage: Size = 32 * 1024,  // the most pairs in a band that are looked up before they're printed
}

// Returns what comes before the first chapter.
pub fn preface(uncompared: [u32], names: Names) -> List<u8> {
  uncompared.flat_map(p => concat([
    "Not compared, since a specification is missing: ",
    names.get(p),
    "\n",
  ]))
}

// `opening` is the preface. Returns the worst verdict of any stretch.
pub fn write(
  take opening: List<u8>,
  shelves: [Shelf],
  promotions: [Promotion],
  policy: Policy,
  sizes: Sizes,
  add: fn([u8]) fails io.Error,
) -> Verdict {
  proved require every shelf in shelves { shelf.is_dated_by(promotions) }

  context = Context(shelves, promotions, sizes.band)
  var printer = Printer(sizes.block)
  printer.print(Chapter { heading: opening }, add)
  verdict = survey.walk(
    shelves,
    promotions,
    policy,
    digest: (shelf, take review) => Findings(shelf, review, context),
    combine: (stretch, decision, take found) => chapter_of(
      stretch, decision, found, context, sizes,
    ),
    use: chapter => printer.print(chapter, add),
  )
  printer.finish(add)
  verdict
}

fn chapter_of(
  stretch: Stretch,
  decision: Decision,
  take found: List<Findings>,
  context: Context,
  sizes: Sizes,
) -> Chapter {
  Sections { passages, conflicts, repairs } =
    merge_shelves(found, decision, context.band_starts.size + 1, sizes.passage)
  are_looked_up = passages.all(passage => passage.is_looked_up())
  for edit own in found { own.trim(are_looked_up) }
  ending = ending_for(decision, repairs.size, found.sum(own => own.repairs.cents_moved))
  Chapter {
    found,
    heading: heading_for(stretch).into_bytes(),
    passages,
    conflicts,
    after_conflicts: after_conflicts(decision),
    repairs,
    ending,
  }
}

// The pairs, conflicts and repairs of all the shelves, in the order that they're printed.
data Sections { passages: List<Passage> = [], conflicts: List<Item> = [], repairs: List<Item> = [] }

fn merge_shelves(
  found: [Findings],
  decision: Decision,
  band_count: Size,
  passage_size: Size,
) -> Sections {
  bands = parallel.filled_by(band_count, band => {
    passage = Passage(found, merge(found.map(own => own.heads.band(band))), passage_size)
    var conflicts = List<Item>(), repairs = List<Item>()
    if decision.verdict is :conflict { conflicts = merge(found.map(own => own.conflicts_in(band))) }
    if decision.has_repairs {
      repairs = merge(found.map(own => own.repairs.entries.band(band)))
    }

    (passage, conflicts, repairs)
  })

  var all = Sections {}
  for (passage, conflicts, repairs) in take bands {
    all.passages.push(passage)
    all.conflicts.extend(conflicts)
    all.repairs.extend(repairs)
  }

  all.repairs.reverse()  // The dearest is first.
  all
}

fn heading_for(stretch: Stretch) -> Text {
  Stretch { first, last } = stretch
  if last > first { "{first} to {last}\n" } else { "{first}\n" }
}

table after_conflicts(decision: Decision) -> Str {
  :in_order or :repaired            => ""
  :withheld                         => "  No consistent prices exist, so no repair is proposed.\n"
  :excused or :excused_and_repaired => "  No consistent prices exist, so these locks are excused.\n"
}

fn ending_for(decision: Decision, repair_count: Size, cents_moved: i128) -> Text {
  match decision {
    :in_order => "  Prices are in order.\n"
    :excused => "  Other prices are in order.\n"
    :withheld => ""
    :repaired | :excused_and_repaired => {
      noun = if repair_count == 1 { "repair" } else { "repairs" }
      "  {repair_count} {noun}, moving prices by {money.show(cents_moved)} in all.\n"
    }
  }
}
