// Reads the products file.
import ./products { Product }
import ./sheet { Sheet }

const fixed_columns: List<Text> = ["product", "price", "floor"]

type Measure = Decimal(6)

// The last character of a specification's column says how it's compared.
type Direction = more_is_better | less_is_better | must_match

table direction_of(mark: u8?) -> Direction? {
  some('+') => :more_is_better
  some('-') => :less_is_better
  some('=') => :must_match
  else      => none
}

data Specification { column: Text, direction: Direction }

// A column without a mark is refused and not ignored, since a specification that was left out of
// the comparison would make products look better than they are.
fn specifications_in(sheet: Sheet) -> List<Specification> {
  var found = List<Specification>()
  for column in sheet.columns() {
    if fixed_columns.has(column) { continue }
    direction = direction_of(column.bytes.last()) else fail sheet.mistake(
      "the column \"{column}\" has to end in + (more is better), - (less is) or = (must match)"
    )
    found.push(Specification { column, direction })
  }

  if found.all(specification => specification.direction is :must_match) {
    fail sheet.mistake("no column ends in + or -, so there's nothing to compare")
  }

  found
}

// Returns the cell's number in millionths, or none if it's blank.
fn measure_in(sheet: Sheet, column: Str) -> Int? {
  text = match sheet.cell(column).lower_ascii() {
    "" => return none
    "yes" => "1"
    "no" => "0"
    else => sheet.cell(column)
  }

  measure = Measure.read(text)
    else fail sheet.bad_cell(column, "a number with at most 6 decimal places, yes, no or blank")
  measure.units
}

// Flipping a number's bits reverses its order as negating it would, but can't overflow.
fn reversed(score: Int?) -> Int? { score.map(n => ~n) }

// `labels` numbers the different texts that have been seen in the columns that must match.
fn scores_in(
  sheet: Sheet,
  specifications: [Specification],
  edit labels: Map<Text, Int>,
) -> List<Int?> {
  var scores = List<Int?>()
  for specification in specifications {
    match specification.direction {
      :more_is_better => scores.push(measure_in(sheet, specification.column))
      :less_is_better => scores.push(reversed(measure_in(sheet, specification.column)))
      :must_match => {
        // Only an equal label is at least as high in both directions.
        label = sheet.cell(specification.column).lower_ascii()
        score: Int? = if label.is_empty() { none } else { labels.get_or_insert(label, labels.size) }
        scores.push(score)
        scores.push(reversed(score))
      }
    }
  }

  scores
}

pub fn read(text: Str) -> List<Product> {
  var sheet = Sheet(text, fixed_columns.map(column => column[..]))
  specifications = specifications_in(sheet)
  var found = List<Product>(), names = Set<Text>(), labels = Map<Text, Int>()
  while sheet.next() {
    name = sheet.name("product")
    if not names.add(name) { fail sheet.mistake("\"{name}\" is listed twice") }
    found.push(Product {
      name,
      regular: sheet.amount("price"),
      floor: sheet.amount("floor"),
      scores: scores_in(sheet, specifications, edit labels),
    })
  }

  found
}
