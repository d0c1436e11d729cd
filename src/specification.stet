// What the products file's specifications mean: their columns' marks, and their cells'
// placeholders, kinds, numbers and labels.
import unicode
import ./decimals
import ./names { Dictionary }
import ./sheet { Row, Sheet }
import ./stock { reversed }

pub const fixed_columns: List<Text> = ["product", "price", "floor"]

type Measure = Decimal(6)

// The last character of a specification's column says how it's compared.
pub type Direction = more_is_better | less_is_better | must_match

table direction_of(mark: u8?) -> Direction? {
  some('+') => :more_is_better
  some('-') => :less_is_better
  some('=') => :must_match
  else      => none
}

pub data Specification { column: Size, direction: Direction }

// A column without a mark is refused and not ignored, since a specification that was left out of
// the comparison would make products look better than they are.
pub fn specifications_in(sheet: Sheet) -> List<Specification> {
  var found = List<Specification>()
  for position, column in sheet.columns {
    if fixed_columns.has(column) { continue }
    direction = direction_of(column.bytes.last()) else fail sheet.mistake(
      "the column \"{column}\" has to end in + (more is better), - (less is) or = (must match)"
    )
    found.push(Specification { column: position, direction })
  }

  if found.all(specification => specification.direction is :must_match) {
    fail sheet.mistake("no column ends in + or -, so there's nothing to compare")
  }

  found
}

// What people write for a specification that they don't know.
const placeholders: List<Text> = ["N/A", "#N/A", "unknown", "TBD", "?", "-"]

pub fn is_missing(text: [u8]) -> Bool {
  text.is_empty() or placeholders.any(word => text.equals_no_case_ascii(word))
}

// What a + or - column holds.
pub type Kind = numbers | yes_and_no

pub fn kind_of(cell: [u8]) -> Kind {
  if cell.equals_no_case_ascii("yes") or cell.equals_no_case_ascii("no") {
    :yes_and_no
  } else {
    :numbers
  }
}

// Returns the cell's number in millionths, or none if it's missing.
fn measure_in(row: Row, column: Size) -> Int? {
  cell = row.cell(column)
  if is_missing(cell) { return none }
  if kind_of(cell) is :yes_and_no { return 1_000_000 * Int(cell.equals_no_case_ascii("yes")) }
  units = decimals.read_units<Measure>(cell)
    else fail row.bad_cell(column, "a number with at most 6 decimal places, yes, no or blank")
  units
}

fn plain_mark(c: Char) -> Char {
  match c {
    '\u{2018}' | '\u{2019}' | '\u{2bc}' | '\u{2032}' => '\''
    '\u{201c}' | '\u{201d}' | '\u{2033}' => '"'
    '\u{2010}'..='\u{2015}' | '\u{2212}' => '-'
    else => c
  }
}

// Returns one text for all the labels that read the same. A difference that nobody can see would
// otherwise split a range in two, and hide its pairs.
fn label_in(row: Row, column: Size) -> Text {
  var seen = ""
  for c in row.cell(column).utf8_lossy().chars {
    is_invisible = unicode.is_default_ignorable(c) or c.is_unsafe_to_print()
    if c.is_space() or not is_invisible { seen.push_char(c) }
  }

  if seen.is_blank() {
    fail row.bad_cell(column, "a label that can be seen, or blank")
  }

  // The marks come last, since folding the case of U+0149 makes one.
  var label = ""
  for c in unicode.name_key(unicode.words(seen).join(" ")).chars { label.push_char(plain_mark(c)) }
  label
}

// `labels` numbers the different labels that have been seen in the columns that must match.
pub fn score_in(row: Row, specification: Specification, edit labels: Dictionary) -> Int? {
  claim if succeeds {
    // A blank or a placeholder is missing, as is a label that reads like one, and nothing else is.
    (result is none)
        == (is_missing(row.cell(specification.column))
          or (specification.direction is :must_match
            and is_missing(label_in(row, specification.column))))
      and match specification.direction {
        :more_is_better => result == measure_in(row, specification.column)
        :less_is_better => result == reversed(measure_in(row, specification.column))
        :must_match => true
      }
  }

  match specification.direction {
    :more_is_better => measure_in(row, specification.column)
    :less_is_better => reversed(measure_in(row, specification.column))
    :must_match => {
      if is_missing(row.cell(specification.column)) { return none }
      label = label_in(row, specification.column)
      if is_missing(label) { none } else { Int(labels.add(label)) }
    }
  }
}
