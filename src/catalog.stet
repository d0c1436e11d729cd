// Reads the products file in batches, and joins them.
import parallel
import ./batch { Batch, read_part }
import ./kinds { Kinds }
import ./money { Cents }
import ./names { Dictionary, Names }
import ./ranking { respect_of }
import ./sheet { Sheet, usual_part_size }
import ./specification { Specification, fixed_columns, specifications_in }
import ./stock { Stock }

fn sheet_of(text: Str) -> Sheet { Sheet(text, fixed_columns.map(column => column[..])) }

// Reads a sheet that has some of the file's rows.
pub fn read_slab(text: Str) -> Batch {
  sheet = sheet_of(text)
  batch = read_part(sheet, sheet.all_rows(), specifications_in(sheet))
  if batch.mistake is some(mistake) { fail mistake }
  batch
}

// A row that's only wrong because of an earlier one, which has its name or the other kind of cell.
pub data Clash { batch: Size, row: Size, message: Text }

fn numbers_for(batches: [Names]) -> Dictionary {
  var all = Dictionary(batches)
  for batch, names in batches {
    earlier = all.names.size()
    for row in 0..names.size() {
      if row + 8 < names.size() { all.prefetch_slot(names.get(row + 8)) }
      if all.add(names.get(row)) != earlier + row {
        fail Clash { batch, row, message: "\"{names.get(row).utf8_lossy()}\" is listed twice" }
      }
    }
  }

  all
}

// If a batch has a mistake or a column of mixed kinds, this fails with the first thing that's
// wrong. Otherwise, a repeated name is left to be found as the batches are joined.
fn check(batches: [Batch]) {
  var kinds = Kinds(batches[0].specifications.size)
  for at, batch in batches {
    // A batch ends at its own mistake, so any of its cells comes before that.
    if kinds.add_part(batch.kinds) is some(cell) {
      check_names(batches[..at + 1], last_row: cell.row)
      fail Clash { batch: at, row: cell.row, message: cell.refusal.message }
    }

    if batch.mistake is some(mistake) {
      check_names(batches[..at + 1], last_row: batch.names.size() - 1)
      fail mistake
    }
  }
}

// Fails if a name is repeated, up to this row of the last batch.
fn check_names(batches: [Batch], last_row: Int) {
  _ = numbers_for(batches.map(batch => batch.names)) catch repeat {
    if repeat.batch < batches.size - 1 or repeat.row <= last_row { fail repeat }
  }
}

// Gives the labels the numbers that they'd have had if the file had been read in one part.
fn renumber_labels(edit batches: [Batch], specifications: [Specification]) {
  var all = Dictionary()
  for edit batch in batches {
    numbers = List.filled_by(batch.labels.names.size(), k => all.add(batch.labels.names.get(k)))
    for k, specification in specifications {
      if specification.direction is not :must_match { continue }
      for edit score in batch.cells[k].scores { score = score.map(label => Int(numbers[label])) }
    }
  }
}

fn stock_of(take batches: List<Batch>, names: [Names]) -> Stock {
  specifications = copy batches[0].specifications
  renumber_labels(edit batches, specifications)
  var all_names = Names.with_room_for(names), regular = List<Cents>(), floors = List<Cents>()
  regular.reserve_exact(batches.sum(batch => Int(batch.regular.size)))
  floors.reserve_exact(batches.sum(batch => Int(batch.floors.size)))
  for k, batch in batches {
    all_names.extend(names[k])
    regular.extend(batch.regular)
    floors.extend(batch.floors)
  }

  respects = parallel.filled_by(specifications.size, k => {
    respect_of(batches, k, specifications[k].direction is :must_match)
  })

  Stock { names: all_names, regular, floors, respects }
}

// The products in the order of the file, a way to find each by its name, and `Stock.in_order`.
pub data Catalog { stock: Stock, numbers: Dictionary, order: List<u32> }

pub fn Catalog.without_numbers(take self) -> (Stock, List<u32>) { (@stock, @order) }

// There has to be a batch. Fails with the first mistake or clash in any of them.
pub fn join(take batches: List<Batch>) -> Catalog {
  check(batches)
  var names = List<Names>()
  for edit batch in batches { names.push(replace(edit batch.names, Names())) }
  (numbers, (stock, order)) = parallel.both_complete(
    () => numbers_for(names),
    () => {
      joined = stock_of(batches.take(), names)
      in_order = joined.in_order()
      (joined, in_order)
    },
  )

  Catalog { stock, numbers, order }
}

pub fn read(text: Str, part_size: Size = usual_part_size) -> Catalog {
  sheet = sheet_of(text)
  specifications = specifications_in(sheet)
  parts = sheet.parts(part_size)
  join(parallel.map(parts, part => read_part(sheet, part, specifications))) catch Clash(clash) {
    fail sheet.mistake_in(parts[clash.batch], clash.row, clash.message)
  }
}
