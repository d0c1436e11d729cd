// The rule that a + or - column holds just one kind, which its first known cell decides.
import ./sheet { Refusal, Row }
import ./specification { Kind, Specification, is_missing, kind_of }

// A column's first known cell in some part of the file. An earlier part may turn out to have the
// other kind, by when the row's text is gone, so the refusal for that is kept ready.
pub data FirstCell { kind: Kind, row: Size, refusal: Refusal }

// What some rows say that each specification holds.
pub type Kinds { firsts: List<FirstCell?> }

pub fn Kinds.new(specification_count: Size) -> Kinds {
  Kinds { firsts: List<FirstCell?>.filled(specification_count, none) }
}

fn refuse_as_mixed(row: Row, column: Size) -> Refusal {
  other = match kind_of(row.cell(column)) {
    :numbers => "yes and no"
    :yes_and_no => "numbers"
  }

  row.refuse_cell(column, "the column holds {other}, and the two kinds can't be mixed")
}

// Adds a row's cell for specification k, or refuses it. `number` counts the part's rows from 0.
pub fn Kinds.add_cell(edit self, k: Size, specification: Specification, row: Row, number: Size) {
  cell = row.cell(specification.column)
  if specification.direction is :must_match or is_missing(cell) { return }
  if @firsts[k] is some(first) {
    if first.kind != kind_of(cell) { fail refuse_as_mixed(row, specification.column) }
  } else {
    refusal = refuse_as_mixed(row, specification.column)
    @firsts[k] = FirstCell { kind: kind_of(cell), row: number, refusal }
  }
}

// Adds the kinds of the file's next part. Returns its first cell that has to be refused, if any.
pub fn Kinds.add_part(edit self, part: Kinds) -> FirstCell? {
  var mixed = List<FirstCell>()
  for k, own in part.firsts {
    cell = own else continue
    if @firsts[k] is some(first) {
      if first.kind != cell.kind { mixed.push(cell) }
    } else {
      @firsts[k] = cell
    }
  }

  mixed.min_by(cell => cell.row)
}
