// Reads the products file in batches, and joins them.
import parallel
import ./batch { Batch, read_part }
import ./money { Cents }
import ./names { Dictionary, Names }
import ./ranking { respect_of }
import ./sheet { Sheet, usual_part_size }
import ./specification { Kind, Specification, fixed_columns, specifications_in }
import ./stock { Stock }

fn sheet_of(text: Str) -> Sheet { Sheet(text, fixed_columns.map(column => column[..])) }

// Reads a sheet that has some of the file's rows.
pub fn read_slab(text: Str) -> Batch {
  sheet = sheet_of(text)
  batch = read_part(sheet, sheet.all_rows(), specifications_in(sheet))
  if batch.mistake is some(mistake) { fail mistake }
  batch
}

// Returns the first batch in which a column has another kind than before, and the kinds before it.
fn first_clash(batches: [Batch]) -> (Size, List<Kind?>)? {
  var earlier = copy (try batches.first()).kinds
  for at, batch in batches {
    for k, kind in batch.kinds {
      if kind is some(own) and earlier[k] is some(held) and own != held { return (at, earlier) }
    }

    for k, kind in batch.kinds { earlier[k] = earlier[k] else kind }
  }

  none
}

pub fn agree_on_kinds(batches: [Batch]) -> Bool { first_clash(batches) is none }

// A name that an earlier row has too.
pub data Repeat { name: Text, batch: Size, row: Size }

fn numbers_for(batches: [Names]) -> Dictionary {
  var all = Dictionary(batches)
  for batch, names in batches {
    earlier = all.names.size()
    for row in 0..names.size() {
      if row + 8 < names.size() { all.prefetch_slot(names.get(row + 8)) }
      if all.add(names.get(row)) != earlier + row {
        fail Repeat { name: names.get(row).utf8_lossy(), batch, row }
      }
    }
  }

  all
}

// Gives the labels the numbers that they'd have had if the file had been read in one part.
fn renumber_labels(edit batches: [Batch], specifications: [Specification]) {
  var all = Dictionary()
  for edit batch in batches {
    numbers = List.filled_by(batch.labels.names.size(), k => all.add(batch.labels.names.get(k)))
    for k, specification in specifications {
      if specification.direction is not :must_match { continue }
      for edit score in batch.cells[k].scores { score = score.map(label => Int(numbers[label])) }
    }
  }
}

fn stock_of(take batches: List<Batch>, names: [Names]) -> Stock {
  specifications = copy batches[0].specifications
  renumber_labels(edit batches, specifications)
  var all_names = Names.with_room_for(names), regular = List<Cents>(), floors = List<Cents>()
  regular.reserve_exact(batches.sum(batch => Int(batch.regular.size)))
  floors.reserve_exact(batches.sum(batch => Int(batch.floors.size)))
  for k, batch in batches {
    all_names.extend(names[k])
    regular.extend(batch.regular)
    floors.extend(batch.floors)
  }

  respects = parallel.filled_by(specifications.size, k => {
    respect_of(batches, k, specifications[k].direction is :must_match)
  })

  Stock { names: all_names, regular, floors, respects }
}

// The products in the order of the file, a way to find each by its name, and `Stock.in_order`.
pub data Catalog { stock: Stock, numbers: Dictionary, order: List<u32> }

pub fn Catalog.without_numbers(take self) -> (Stock, List<u32>) { (@stock, @order) }

// There has to be a batch, and none can have a mistake.
pub fn join(take batches: List<Batch>) -> Catalog {
  require agree_on_kinds(batches)

  var names = List<Names>()
  for edit batch in batches { names.push(replace(edit batch.names, Names())) }
  (numbers, (stock, order)) = parallel.both_complete(
    () => numbers_for(names),
    () => {
      joined = stock_of(batches.take(), names)
      in_order = joined.in_order()
      (joined, in_order)
    },
  )

  Catalog { stock, numbers, order }
}

pub fn read(text: Str, part_size: Size = usual_part_size) -> Catalog {
  sheet = sheet_of(text)
  specifications = specifications_in(sheet)
  parts = sheet.parts(part_size)
  var batches = parallel.map(parts, part => read_part(sheet, part, specifications))

  // Each part went by its own first cells. One that was misled is read again, to find its mistake.
  if first_clash(batches) is some((at, earlier)) {
    batches[at] = read_part(sheet, parts[at], specifications, earlier)
  }

  {
    for last, batch in batches {
      mistake = batch.mistake else continue
      _ = numbers_for(batches[..last + 1].map(earlier => earlier.names))
      fail mistake
    }

    join(batches)
  } catch Repeat(repeat) {
    fail sheet.mistake_in(parts[repeat.batch], repeat.row, "\"{repeat.name}\" is listed twice")
  }
}
