// What the two input files have in common. Each is a CSV sheet with a header row, and a mistake in
// either is reported with its line.
//
// The rows are cut into parts that can be read separately. Vector code finds the cells of a part
// that has no quotes, and the CSV library reads any other part.
import csv
import masks
import unicode
import csv/split
import ./money { Cents }

pub data Mistake { line: Size, message: Text }

// What's wrong with a row, before its line has been looked up.
pub data Refusal { message: Text }

// Whole rows, as offsets in the text.
pub data Part { start: Size, end: Size }

// This many bytes and their cells fit in a core's cache. Tests pass a smaller number.
pub const usual_part_size = 64 * 1024

pub type Sheet {
  text: Str,
  pub readonly columns: List<Text>,
  pub readonly headings: List<Text>,  // the columns' names in their own case
  header_size: Size,
  header_line: Size,
}

// Reads the header, which has to have all the `required` columns.
pub fn Sheet.new(text: Str, required: [Str]) -> Sheet {
  from text

  var reader = csv.named_reader(text, ',') catch e { fail malformed(e) }
  headings = reader.names.map(name => copy without_spaces(name))
  reader.rename_columns(name => without_spaces(name).lower_ascii()) catch e { fail malformed(e) }
  sheet = Sheet {
    text,
    columns: reader.names,
    headings,
    header_size: header_size(text),
    header_line: reader.line,
  }

  for column in required {
    if not sheet.columns.has(column) { fail sheet.mistake("there's no column called {column}") }
  }

  sheet
}

fn malformed(error: csv.ParseError) -> Mistake {
  Mistake { line: error.line, message: "{error.kind.message()}" }
}

// Counts the bytes up to the end of the first row, if that's well formed.
pub fn header_size(text: [u8]) -> Size {
  start = if text.starts_with(byte_order_mark) { byte_order_mark.size } else { 0 }
  var is_quoted = false
  for at in text.skip(start, line_endings)..text.size {
    if text[at] == '"' { is_quoted = not is_quoted }
    if text[at] == '\n' and not is_quoted { return at + 1 }
  }

  text.size
}

pub const byte_order_mark = "\u{feff}"
const line_endings = ascii_set("\r\n")

// Returns a mistake in the header.
pub fn Sheet.mistake(self, message: Str) -> Mistake { Mistake { line: @header_line, message } }

// Returns a mistake in one of the rows that `each_row` visits, counting from 0.
pub fn Sheet.mistake_in(self, part: Part, number: Size, message: Str) -> Mistake {
  var passed = 0
  @each_library_row(part, _ => {
    if passed == number { fail Refusal { message } }
    passed += 1
  }) catch mistake {
    return mistake
  }

  panic("the part has that row")
}

// Returns a mistake that only shows once all the rows have been read.
pub fn Sheet.mistake_at_end(self, message: Str) -> Mistake {
  var reader = csv.named_reader(@text, ',') catch e { return malformed(e) }
  while reader.next() catch e { return malformed(e) } {}
  Mistake { line: reader.line, message }
}

pub fn Sheet.column(self, name: Str) -> Size {
  @columns.find(name) else panic("only the required columns are asked for")
}

pub fn Sheet.all_rows(self) -> Part { Part { start: @header_size, end: @text.size } }

// The last part may be empty.
pub fn Sheet.parts(self, part_size: Size) -> List<Part> {
  require part_size > 0

  var found = List<Part>(), start = @header_size
  for offset in split.split_offsets(@text.bytes[@header_size..], part_size) {
    found.push(Part { start, end: @header_size + offset })
    start = @header_size + offset
  }

  found.push(Part { start, end: @text.size })
  found
}

// Cell k is in `text`, from `starts[k]` up to the separator before `starts[k + 1]`. The cells of
// later rows may follow.
pub type Row { text: [u8], starts: [Size], columns: [Text] }

// Calls `visit` with each row of the part. Spreadsheets export rows of empty cells, which are
// passed over.
pub inline fn Sheet.each_row(self, part: Part, visit: fn(Row) fails Refusal) {
  text = @text.bytes[part.start..part.end]
  width = @columns.size
  starts = cell_starts(text, width) else return @each_library_row(part, visit)
  for number in 0..starts.size / width {
    row = Row { text, starts: starts[number * width..], columns: @columns }
    if row.is_blank() { continue }
    visit(row) catch e {
      fail Mistake { line: @lines_before(part.start) + number + 1, message: e.message }
    }
  }
}

fn Sheet.lines_before(self, offset: Size) -> Size {
  @text.bytes[..offset].count(byte => byte == '\n')
}

// The library is given the header too, so that it finds just what it would in the whole file.
fn Sheet.each_library_row(self, part: Part, visit: fn(Row) fails Refusal) {
  source = "{@text[..@header_size]}{@text[part.start..part.end]}"
  var joined = List<u8>(), starts = List<Size>()
  var reader = csv.named_reader(source, ',') catch _ { panic("the header has been read before") }
  while reader.next() catch e { fail @moved_to(part, malformed(e)) } {
    joined.clear()
    starts.clear()
    starts.push(0)
    for cell in reader.row {
      joined.extend(cell)
      joined.push(',')
      starts.push(joined.size)
    }

    if reader.row.all(cell => cell.is_blank()) { continue }
    visit(Row { text: joined, starts, columns: @columns }) catch e {
      fail @moved_to(part, Mistake { line: reader.line, message: e.message })
    }
  }
}

fn Sheet.moved_to(self, part: Part, take mistake: Mistake) -> Mistake {
  mistake.line += @lines_before(part.start) - @lines_before(@header_size)
  mistake
}

// Returns where each cell starts, and where one more would. Returns none unless each line has
// `width` cells, and there are no quotes, and no CRs but those before an LF.
simd fn cell_starts(text: [u8], width: Size) -> List<Size>? {
  require width > 0

  var starts: List<Size> = [0], line_count = 0, at: Size = 0
  starts.reserve(text.size / 4)
  while at + 65 <= text.size {
    block = text[at..at + 65]
    line_ends = masks.bitmask_x64(k => block[k] == '\n')
    returns =
      masks.bitmask_x64(k => block[k] == '\r') & ~masks.bitmask_x64(k => block[k + 1] == '\n')
    if returns | masks.bitmask_x64(k => block[k] == '"') != 0 { return none }
    line_count += line_ends.count_ones()
    var separators = line_ends | masks.bitmask_x64(k => block[k] == ',')
    while separators != 0 {
      starts.push(at + masks.first_set_bit(separators) + 1)
      separators = masks.clear_first_set_bit(separators)
    }

    at += 64
  }

  for k in at..text.size {
    if text[k] == '"' or (text[k] == '\r' and text.get(k + 1) != '\n') { return none }
    if text[k] == ',' or text[k] == '\n' { starts.push(k + 1) }
    line_count += Int(text[k] == '\n')
  }

  whole_lines = line_count
  if text.last() != '\n' {
    starts.push(text.size + 1)
    line_count += 1
  }

  if starts.size != line_count * width + 1 { return none }
  for line in 1..=whole_lines {
    if text.get(starts[line * width] - 1) != '\n' { return none }
  }

  starts
}

inline fn is_visible_ascii(byte: u8) -> Bool { ' ' < byte < 0x7f }

// Text that's pasted into a cell often brings a no-break space with it, or one that has no width.
fn without_spaces(text: Str) -> Str {
  unicode.trim_where(
    text,
    c => c.is_space() or c is '\u{200b}'..='\u{200d}' | '\u{2060}' | '\u{feff}',
  )
}

inline fn Row.is_blank(self) -> Bool {
  first = @text[@starts[0]]
  if is_visible_ascii(first) and first != ',' { return false }
  for column in 0..@columns.size {
    if not @cell(column).is_empty() { return false }
  }

  true
}

// Returns a cell, or a piece of one, without the spaces around it.
pub inline fn trimmed(text: [u8]) -> [u8] {
  if text.is_empty() or is_visible_ascii(text[0]) & is_visible_ascii(text[text.size - 1]) {
    return text
  }

  without_spaces(text.utf8() else panic("a sheet is text, and is cut at ASCII characters")).bytes
}

pub inline fn Row.cell(self, column: Size) -> [u8] {
  trimmed(@text[@starts[column]..@starts[column + 1] - 1])
}

// Returns a cell of a later row as it stands, if that's at hand, so that what it needs can be
// fetched.
pub inline fn Row.peek(self, rows_ahead: Size, column: Size) -> [u8]? {
  at = rows_ahead * @columns.size + column
  if at + 1 < @starts.size { @text[@starts[at]..@starts[at + 1] - 1] } else { none }
}

pub fn Row.refuse_cell(self, column: Size, objection: Str) -> Refusal {
  Refusal { message: "{@columns[column]} is \"{@cell(column).utf8_lossy()}\", but {objection}" }
}

pub fn Row.bad_cell(self, column: Size, expected: Str) -> Refusal {
  @refuse_cell(column, "has to be {expected}")
}

pub inline fn Row.amount(self, column: Size) -> Cents {
  money.read(@cell(column))
    else fail @bad_cell(column, "an amount in whole cents, such as 799.50. {money.rule}")
}

const printable_ascii = ascii_set_where(c => c is ' '..='~')

// Names go into the report, where a line break or an escape code could forge a line.
pub fn Row.name(self, column: Size) -> [u8] {
  name = @cell(column)
  is_safe = name.skip(0, printable_ascii) == name.size
    or (name.utf8() is some(text) and not text.chars.any(c => c.is_unsafe_to_print()))
  if name.is_empty() or not is_safe { fail @bad_cell(column, "a name, without control characters") }
  name
}
