// Reads the products file in batches, and joins them.
import parallel
import ./batch { Batch, read_part }
import ./kinds { Kinds }
import ./money { Cents }
import ./names { Dictionary, Names }
import ./ranking { respect_of }
import ./sheet { Mistake, Sheet, usual_part_size }
import ./specification { Specification, fixed_columns, specifications_in }
import ./stock { Stock }

fn sheet_of(text: Str) -> Sheet { Sheet(text, fixed_columns.map(column => column[..])) }

// Reads a sheet that has some of the file's rows.
pub fn read_slab(text: Str) -> Batch {
  sheet = sheet_of(text)
  batch = read_part(sheet, sheet.all_rows(), specifications_in(sheet))
  if batch.mistake is some(mistake) { fail mistake }
  batch
}

// What's wrong with a row of a batch. If it's only wrong because of an earlier row, which has its
// name or the other kind of cell, then its line hasn't been looked up yet.
data Fault { batch: Size, row: Size, message: Text, line: Size? = none }

fn numbers_for(batches: [Names]) -> Dictionary {
  var all = Dictionary(batches)
  for batch, names in batches {
    earlier = all.names.size()
    for row in 0..names.size() {
      if row + 8 < names.size() { all.prefetch_slot(names.get(row + 8)) }
      if all.add(names.get(row)) != earlier + row {
        fail Fault { batch, row, message: "\"{names.get(row).utf8_lossy()}\" is listed twice" }
      }
    }
  }

  all
}

// This leaves out repeated names, which take much longer to find.
fn first_fault(batches: [Batch]) -> Fault? {
  var kinds = Kinds(batches[0].specifications.size)
  for at, batch in batches {
    // A batch ends at its own mistake, so any of its cells comes before that.
    if kinds.add_part(batch.kinds) is some(cell) {
      return Fault { batch: at, row: cell.row, message: cell.refusal.message }
    }

    if batch.mistake is some(Mistake { line, message }) {
      return Fault { batch: at, row: batch.names.size(), message, line }
    }
  }

  none
}

// A row's name is read before its other cells, so a repeat on the fault's own row comes first.
fn or_earlier_repeat(fault: Fault, batches: [Batch]) -> Fault {
  _ = numbers_for(batches[..fault.batch + 1].map(batch => batch.names)) catch repeat {
    if (repeat.batch, repeat.row) <= (fault.batch, fault.row) { return repeat }
  }

  fault
}

// Gives the labels the numbers that they'd have had if the file had been read in one part.
fn renumber_labels(edit batches: [Batch], specifications: [Specification]) {
  var all = Dictionary()
  for edit batch in batches {
    numbers = List.filled_by(batch.labels.names.size(), k => all.add(batch.labels.names.get(k)))
    for k, specification in specifications {
      if specification.direction is not :must_match { continue }
      for edit score in batch.cells[k].scores { score = score.map(label => Int(numbers[label])) }
    }
  }
}

fn stock_of(take batches: List<Batch>, names: [Names]) -> Stock {
  specifications = copy batches[0].specifications
  renumber_labels(edit batches, specifications)
  var all_names = Names.with_room_for(names), regular = List<Cents>(), floors = List<Cents>()
  regular.reserve_exact(batches.sum(batch => Int(batch.regular.size)))
  floors.reserve_exact(batches.sum(batch => Int(batch.floors.size)))
  for k, batch in batches {
    all_names.extend(names[k])
    regular.extend(batch.regular)
    floors.extend(batch.floors)
  }

  respects = parallel.filled_by(specifications.size, k => {
    respect_of(batches, k, specifications[k].direction is :must_match)
  })

  Stock { names: all_names, regular, floors, respects }
}

// The products in the order of the file, a way to find each by its name, and `Stock.in_order`.
pub data Catalog { stock: Stock, numbers: Dictionary, order: List<u32> }

pub fn Catalog.without_numbers(take self) -> (Stock, List<u32>) { (@stock, @order) }

// Returns none if anything is wrong, and leaves it to `read` to say what. There has to be a batch.
pub fn join(take batches: List<Batch>) -> Catalog? {
  if first_fault(batches) is not none { return none }
  catalog_of(batches) catch _ { none }
}

// Fails if a name is repeated. There can't be any other fault.
fn catalog_of(take batches: List<Batch>) -> Catalog {
  var names = List<Names>()
  for edit batch in batches { names.push(replace(edit batch.names, Names())) }
  (numbers, (stock, order)) = parallel.both_complete(
    () => numbers_for(names),
    () => {
      joined = stock_of(batches.take(), names)
      in_order = joined.in_order()
      (joined, in_order)
    },
  )

  Catalog { stock, numbers, order }
}

pub fn read(text: Str, part_size: Size = usual_part_size) -> Catalog {
  sheet = sheet_of(text)
  specifications = specifications_in(sheet)
  parts = sheet.parts(part_size)
  batches = parallel.map(parts, part => read_part(sheet, part, specifications))
  {
    if first_fault(batches) is some(fault) { fail or_earlier_repeat(fault, batches) }
    catalog_of(batches)
  } catch fault {
    if fault.line is some(line) { fail Mistake { line, message: fault.message } }
    fail sheet.mistake_in(parts[fault.batch], fault.row, fault.message)
  }
}
