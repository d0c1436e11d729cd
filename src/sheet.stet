// What the two input files have in common. Each is a CSV sheet with a header row, and a mistake in
// either is reported with its line.
import csv
import ./money { Cents }

pub data Mistake { line: Size, message: Text }

pub type Sheet { reader: csv.Reader }

// Reads the header, which has to have all the `required` columns.
pub fn Sheet.new(text: Str, required: [Str]) -> Sheet {
  var reader = csv.named_reader(text, ',') catch e { fail malformed(e) }
  reader.rename_columns(name => name.trim().lower_ascii()) catch e { fail malformed(e) }
  sheet = Sheet { reader }
  for column in required {
    if not sheet.columns().has(column) { fail sheet.mistake("there's no column called {column}") }
  }

  sheet
}

fn malformed(error: csv.ParseError) -> Mistake {
  Mistake { line: error.line, message: "{error.kind.message()}" }
}

pub fn Sheet.columns(self) -> [Text] { @reader.names }

// Moves to the next row, and returns false if there are no more. Spreadsheets export rows of empty
// cells, which are passed over.
pub fn Sheet.next(edit self) -> Bool {
  loop {
    has_row = @reader.next() catch e { fail malformed(e) }
    if not has_row { return false }
    if @reader.row.any(cell => not cell.is_blank()) { return true }
  }
}

pub fn Sheet.mistake(self, message: Str) -> Mistake { Mistake { line: @reader.line, message } }

pub fn Sheet.cell(self, column: Str) -> Str {
  (@reader.get(column) else panic("only the header's columns are asked for")).trim()
}

pub fn Sheet.bad_cell(self, column: Str, expected: Str) -> Mistake {
  @mistake("{column} is \"{@cell(column)}\", but has to be {expected}")
}

pub fn Sheet.amount(self, column: Str) -> Cents {
  money.read(@cell(column)) else fail @bad_cell(column, "an amount in whole cents, such as 799.50")
}

// Names go into the report, where a line break or an escape code could forge a line.
pub fn Sheet.name(self, column: Str) -> Text {
  name = @cell(column)
  if name.is_empty() or name.chars.any(c => c.is_unsafe_to_print() or c is '\n' | '\t') {
    fail @bad_cell(column, "a name, without control characters")
  }

  name
}
