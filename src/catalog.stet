// Reads the products file.
import ./decimals
import ./products { Product }
import ./sheet { Refusal, Row, Sheet, usual_part_size }

const fixed_columns: List<Text> = ["product", "price", "floor"]

type Measure = Decimal(6)

// The last character of a specification's column says how it's compared.
type Direction = more_is_better | less_is_better | must_match

table direction_of(mark: u8?) -> Direction? {
  some('+') => :more_is_better
  some('-') => :less_is_better
  some('=') => :must_match
  else      => none
}

data Specification { column: Size, direction: Direction }

// A column without a mark is refused and not ignored, since a specification that was left out of
// the comparison would make products look better than they are.
fn specifications_in(sheet: Sheet) -> List<Specification> {
  var found = List<Specification>()
  for position, column in sheet.columns {
    if fixed_columns.has(column) { continue }
    direction = direction_of(column.bytes.last()) else fail sheet.mistake(
      "the column \"{column}\" has to end in + (more is better), - (less is) or = (must match)"
    )
    found.push(Specification { column: position, direction })
  }

  if found.all(specification => specification.direction is :must_match) {
    fail sheet.mistake("no column ends in + or -, so there's nothing to compare")
  }

  found
}

// Returns the cell's number in millionths, or none if it's blank.
inline fn measure_in(row: Row, column: Size) -> Int? {
  cell = row.cell(column)
  if cell.is_empty() { return none }
  if cell[0].is_letter() {
    if cell.equals_no_case_ascii("yes") { return 1_000_000 }
    if cell.equals_no_case_ascii("no") { return 0 }
  }

  units = decimals.read_units<Measure>(cell)
    else fail row.bad_cell(column, "a number with at most 6 decimal places, yes, no or blank")
  units
}

// Flipping a number's bits reverses its order as negating it would, but can't overflow.
fn reversed(score: Int?) -> Int? { score.map(n => ~n) }

// `labels` numbers the different texts that have been seen in the columns that must match.
fn scores_in(
  row: Row,
  specifications: [Specification],
  edit labels: Map<List<u8>, Int>,
) -> List<Int?> {
  var scores = List<Int?>()
  for specification in specifications {
    match specification.direction {
      :more_is_better => scores.push(measure_in(row, specification.column))
      :less_is_better => scores.push(reversed(measure_in(row, specification.column)))
      :must_match => {
        // Only an equal label is at least as high in both directions.
        label = row.cell(specification.column).lower_ascii()
        score: Int? = if label.is_empty() { none } else { labels.get_or_insert(label, labels.size) }
        scores.push(score)
        scores.push(reversed(score))
      }
    }
  }

  scores
}

pub fn read(text: Str, part_size: Size = usual_part_size) -> List<Product> {
  sheet = Sheet(text, fixed_columns.map(column => column[..]))
  specifications = specifications_in(sheet)
  (product, price, floor) = (sheet.column("product"), sheet.column("price"), sheet.column("floor"))
  var found = List<Product>(), names = Set<Text>(), labels = Map<List<u8>, Int>()
  for part in sheet.parts(part_size) {
    sheet.each_row(part, row => {
      name = row.name(product).utf8_lossy()
      if not names.add(name) { fail Refusal { message: "\"{name}\" is listed twice" } }
      found.push(Product {
        name,
        regular: row.amount(price),
        floor: row.amount(floor),
        scores: scores_in(row, specifications, edit labels),
      })
    })
  }

  found
}
