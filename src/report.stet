// Checks each stretch of the sale, and writes what it finds as it goes.
import io
import parallel
import ./findings { Findings }
import ./merging { Item, merge }
import ./money
import ./names { Names }
import ./printer { Printer }
import ./sale { Promotion, Stretch }
import ./shelf { Shelf }

// From the best to the worst.
pub table Verdict | exit_code: u8 {
  in_order        | 0
  repairable      | 1
  conflict        | 3
}

// What was found on each shelf in one stretch, and the order in which it's listed.
type Chapter {
  stretch: Stretch,
  found: List<Findings>,
  pairs: List<Item>,
  repairs: List<Item>,
  conflicts: List<Item>,
}

fn check(
  edit shelves: [Shelf],
  stretch: Stretch,
  promotions: [Promotion],
  endings: Names,
) -> Chapter {
  one_each = List.filled_by(shelves.size + 1, k => k)
  found = parallel.map_parts(edit shelves, one_each, (_, edit part) => {
    part[0].move_to(stretch.first.day_number(), promotions)
    Findings(part[0], endings)
  })

  pairs = merge(found, own => own.products.entries)
  repairs = merge(found, own => own.repairs.entries)
  conflicts = merge(found, own => own.conflicts.entries)
  Chapter { stretch, found, pairs, repairs, conflicts }
}

// Returns the worst verdict of any stretch.
pub fn write(
  edit shelves: [Shelf],
  promotions: [Promotion],
  add: fn([u8]) fails io.Error,
) -> Verdict {
  var printer = Printer(), worst = Verdict.in_order
  print_uncompared(shelves, edit printer, add)
  endings = findings.endings_for(promotions)
  var checked: Chapter? = none
  for stretch in sale.stretches(promotions) {
    // One core prints a stretch while the others check the next.
    (_, next) = parallel.both_complete(
      () => if checked is some(chapter) { chapter.print(edit printer, edit worst, add) },
      () => check(edit shelves, stretch, promotions, endings),
    )
    checked = next
  }

  if checked is some(chapter) { chapter.print(edit printer, edit worst, add) }
  printer.finish(add)
  worst
}

fn print_uncompared(shelves: [Shelf], edit printer: Printer, add: fn([u8]) fails io.Error) {
  var found = List<(u32, [u8])>()
  for shelf in shelves {
    for p, is_specified in shelf.lineup.comparer.is_specified {
      if not is_specified {
        found.push((shelf.positions[p], shelf.lineup.stock.names.get(p)))
      }
    }
  }

  found.sort_by_int(((position, _)) => position)
  for (_, name) in found {
    printer.print(concat(["Not compared, since a specification is missing: ", name, "\n"]), add)
  }
}

fn Chapter.print(self, edit printer: Printer, edit worst: Verdict, add: fn([u8]) fails io.Error) {
  verdict = @print_lines(edit printer, add)
  if verdict.exit_code > worst.exit_code { worst = verdict }
}

fn Chapter.print_lines(self, edit printer: Printer, add: fn([u8]) fails io.Error) -> Verdict {
  Stretch { first, last } = @stretch
  printer.print(if last > first { "{first} to {last}\n" } else { "{first}\n" }, add)
  printer.print_pairs(@found, @pairs, add)
  if not @conflicts.is_empty() {
    for item in @conflicts {
      printer.print(@found[item.shelf].conflicts.texts.get(item.number), add)
    }

    printer.print("  No consistent prices exist, so no repair is proposed.\n", add)
    return :conflict
  }

  if @repairs.is_empty() {
    printer.print("  Prices are in order.\n", add)
    return :in_order
  }

  printer.print_repairs(@found, @repairs, add)
  noun = if @repairs.size == 1 { "repair" } else { "repairs" }
  total = money.show(@found.sum(own => own.cents_moved))
  printer.print("  {@repairs.size} {noun}, moving prices by {total} in all.\n", add)
  :repairable
}
