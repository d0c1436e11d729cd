// Reads the products file.
import parallel
import unicode
import ./decimals
import ./money { Cents }
import ./names { Dictionary, Names }
import ./ordering { is_rising, rising }
import ./sheet { Mistake, Part, Row, Sheet, usual_part_size }
import ./stock { Ranks, Respect, Stock, rank_among, reversed }

const fixed_columns: List<Text> = ["product", "price", "floor"]

type Measure = Decimal(6)

// The last character of a specification's column says how it's compared.
type Direction = more_is_better | less_is_better | must_match

table direction_of(mark: u8?) -> Direction? {
  some('+') => :more_is_better
  some('-') => :less_is_better
  some('=') => :must_match
  else      => none
}

data Specification { column: Size, direction: Direction }

// A column without a mark is refused and not ignored, since a specification that was left out of
// the comparison would make products look better than they are.
fn specifications_in(sheet: Sheet) -> List<Specification> {
  var found = List<Specification>()
  for position, column in sheet.columns {
    if fixed_columns.has(column) { continue }
    direction = direction_of(column.bytes.last()) else fail sheet.mistake(
      "the column \"{column}\" has to end in + (more is better), - (less is) or = (must match)"
    )
    found.push(Specification { column: position, direction })
  }

  if found.all(specification => specification.direction is :must_match) {
    fail sheet.mistake("no column ends in + or -, so there's nothing to compare")
  }

  found
}

// What people write for a specification that they don't know.
const placeholders: List<Text> = ["N/A", "#N/A", "unknown", "TBD", "?", "-"]

fn is_missing(text: [u8]) -> Bool {
  text.is_empty() or placeholders.any(word => text.equals_no_case_ascii(word))
}

// What a + or - column holds. Its first cell that isn't missing decides.
table Kind   | words: Str {
  numbers    | "numbers"
  yes_and_no | "yes and no"
}

fn kind_of(cell: [u8]) -> Kind {
  if cell.equals_no_case_ascii("yes") or cell.equals_no_case_ascii("no") {
    :yes_and_no
  } else {
    :numbers
  }
}

// Returns the cell's number in millionths, or none if it's missing.
fn measure_in(row: Row, column: Size) -> Int? {
  cell = row.cell(column)
  if is_missing(cell) { return none }
  if kind_of(cell) is :yes_and_no { return 1_000_000 * Int(cell.equals_no_case_ascii("yes")) }
  units = decimals.read_units<Measure>(cell)
    else fail row.bad_cell(column, "a number with at most 6 decimal places, yes, no or blank")
  units
}

fn plain_mark(c: Char) -> Char {
  match c {
    '\u{2018}' | '\u{2019}' | '\u{2bc}' | '\u{2032}' => '\''
    '\u{201c}' | '\u{201d}' | '\u{2033}' => '"'
    '\u{2010}'..='\u{2015}' | '\u{2212}' => '-'
    else => c
  }
}

// Returns one text for all the labels that read the same. A difference that nobody can see would
// otherwise split a range in two, and hide its pairs.
fn label_in(row: Row, column: Size) -> Text {
  var seen = ""
  for c in row.cell(column).utf8_lossy().chars {
    is_invisible = unicode.is_default_ignorable(c) or c.is_unsafe_to_print()
    if c.is_space() or not is_invisible { seen.push_char(c) }
  }

  if seen.is_blank() {
    fail row.bad_cell(column, "a label that can be seen, or blank")
  }

  // The marks come last, since folding the case of U+0149 makes one.
  var label = ""
  for c in unicode.name_key(unicode.words(seen).join(" ")).chars { label.push_char(plain_mark(c)) }
  label
}

// `labels` numbers the different labels that have been seen in the columns that must match.
fn score_in(row: Row, specification: Specification, edit labels: Dictionary) -> Int? {
  claim if succeeds {
    // A blank or a placeholder is missing, as is a label that reads like one, and nothing else is.
    (result is none)
        == (is_missing(row.cell(specification.column))
          or (specification.direction is :must_match
            and is_missing(label_in(row, specification.column))))
      and match specification.direction {
        :more_is_better => result == measure_in(row, specification.column)
        :less_is_better => result == reversed(measure_in(row, specification.column))
        :must_match => true
      }
  }

  match specification.direction {
    :more_is_better => measure_in(row, specification.column)
    :less_is_better => reversed(measure_in(row, specification.column))
    :must_match => {
      if is_missing(row.cell(specification.column)) { return none }
      label = label_in(row, specification.column)
      if is_missing(label) { none } else { Int(labels.add(label)) }
    }
  }
}

// `held` is the kind of the column's earlier cells, or none if they were all missing.
fn check_kind(row: Row, specification: Specification, edit held: Kind?) {
  cell = row.cell(specification.column)
  if specification.direction is :must_match or is_missing(cell) { return }
  if held is some(kind) and kind != kind_of(cell) {
    fail row.refuse_cell(
      specification.column,
      "the column holds {kind.words}, and the two kinds can't be mixed",
    )
  }

  held = kind_of(cell)
}

// One specification in one part of the file. Each different text is read only once, and a cell's
// code is the position of its score.
type Cells { scores: List<Int?>, codes: Ranks }

// Returns each row's score.
spec fn Cells.column(self) -> [Int?] { @codes.all().map(code => @scores.get(code) else none) }

type OpenCells { texts: Dictionary = Dictionary(), scores: List<Int?> = [], codes: List<u32> = [] }

// What one part of the file holds. After a mistake, `names` still has all those up to that point,
// since a name that's listed twice would be an earlier mistake.
pub type Batch {
  specifications: List<Specification>,
  kinds: List<Kind?>,  // one for each specification
  names: Names = Names(),
  regular: List<Cents> = [],
  floors: List<Cents> = [],
  cells: List<Cells>,
  labels: Dictionary = Dictionary(),
  mistake: Mistake? = none,
}

// `earlier` has the kinds that the rows before this part have decided, if those are known.
fn read_part(
  sheet: Sheet,
  part: Part,
  specifications: [Specification],
  take earlier: List<Kind?>? = none,
) -> Batch {
  (product, price, floor) = (sheet.column("product"), sheet.column("price"), sheet.column("floor"))
  kinds = earlier else List<Kind?>.filled(specifications.size, none)
  var batch = Batch { specifications, kinds, cells: [] }
  var open = specifications.map(_ => OpenCells {})
  sheet.each_row(part, row => {
    batch.names.push(row.name(product))
    batch.regular.push(row.amount(price))
    batch.floors.push(row.amount(floor))
    for k, specification in specifications {
      edit cells = open[k]
      code = cells.texts.add(row.cell(specification.column))
      if code == cells.scores.size {
        cells.scores.push(score_in(row, specification, edit batch.labels))
        check_kind(row, specification, edit batch.kinds[k])
      }

      cells.codes.push(code)
    }
  }) catch mistake {
    batch.mistake = mistake
  }

  for own in take open {
    batch.cells.push(Cells { scores: own.scores, codes: Ranks(own.codes) })
  }

  batch.names.shrink_to_fit()
  batch.regular.shrink_to_fit()
  batch.floors.shrink_to_fit()
  batch
}

fn sheet_of(text: Str) -> Sheet { Sheet(text, fixed_columns.map(column => column[..])) }

// Reads a sheet that has some of the file's rows.
pub fn read_slab(text: Str) -> Batch {
  sheet = sheet_of(text)
  batch = read_part(sheet, sheet.all_rows(), specifications_in(sheet))
  if batch.mistake is some(mistake) { fail mistake }
  batch
}

// Returns the first batch in which a column has another kind than before, and the kinds before it.
fn first_clash(batches: [Batch]) -> (Size, List<Kind?>)? {
  var earlier = copy (try batches.first()).kinds
  for at, batch in batches {
    for k, kind in batch.kinds {
      if kind is some(own) and earlier[k] is some(held) and own != held { return (at, earlier) }
    }

    for k, kind in batch.kinds { earlier[k] = earlier[k] else kind }
  }

  none
}

pub fn agree_on_kinds(batches: [Batch]) -> Bool { first_clash(batches) is none }

// A name that an earlier row has too.
pub data Repeat { name: Text, batch: Size, row: Size }

fn numbers_for(batches: [Names]) -> Dictionary {
  var all = Dictionary(batches)
  for batch, names in batches {
    earlier = all.names.size()
    for row in 0..names.size() {
      if row + 8 < names.size() { all.prefetch_slot(names.get(row + 8)) }
      if all.add(names.get(row)) != earlier + row {
        fail Repeat { name: names.get(row).utf8_lossy(), batch, row }
      }
    }
  }

  all
}

// Gives the labels the numbers that they'd have had if the file had been read in one part.
fn renumber_labels(edit batches: [Batch], specifications: [Specification]) {
  var all = Dictionary()
  for edit batch in batches {
    numbers = List.filled_by(batch.labels.names.size(), k => all.add(batch.labels.names.get(k)))
    for k, specification in specifications {
      if specification.direction is not :must_match { continue }
      for edit score in batch.cells[k].scores { score = score.map(label => Int(numbers[label])) }
    }
  }
}

fn respect_of(batches: [Batch], k: Size, must_match: Bool) -> Respect {
  claim result.must_match == must_match

  // Each row's rank stands for just the score that was read for it.
  claim scores_for(result.ranks.all(), result.levels.value) == column_of(batches, k)

  levels = rising(batches.flat_map(batch => batch.cells[k].scores.filter_map(score => score)))
  var ranks = List<u32>()
  ranks.reserve(batches.sum(batch => Int(batch.regular.size)))
  for at, batch in batches {
    invariant scores_for(ranks, levels) == column_of(batches[..at], k)
    invariant every rank in ranks { rank <= levels.size }

    batch.cells[k].add_ranks(levels, edit ranks)
  }

  Respect(levels, ranks, must_match)
}

fn Cells.add_ranks(self, levels: [Int], edit ranks: List<u32>) {
  proved require is_rising(levels), every rank in ranks { rank <= levels.size }
  proved require every score in @scores {
    if score is some(known) { levels.has(known) }
  }

  claim every rank in ranks { rank <= levels.size }
  claim scores_for(ranks, levels) == scores_for(old ranks, levels) + @column()

  rank_of = @scores.map(score => rank_among(levels, score))
  for at, code in @codes.list() {
    invariant scores_for(ranks, levels) == scores_for(old ranks, levels) + @column()[..at]

    ranks.push(rank_of[code])
  }
}

spec fn scores_for(ranks: [u32], levels: [Int]) -> [Int?] {
  ranks.map(rank => levels.get(rank - 1))
}

spec fn Batch.column(self, k: Int) -> [Int?] {
  if 0 <= k < @cells.size { @cells[k].column() } else { [] }
}

spec fn column_of(batches: [Batch], k: Int) -> [Int?] { batches.flat_map(batch => batch.column(k)) }

fn stock_of(take batches: List<Batch>, names: [Names]) -> Stock {
  specifications = copy batches[0].specifications
  renumber_labels(edit batches, specifications)
  var all_names = Names.with_room_for(names), regular = List<Cents>(), floors = List<Cents>()
  regular.reserve_exact(batches.sum(batch => Int(batch.regular.size)))
  floors.reserve_exact(batches.sum(batch => Int(batch.floors.size)))
  for k, batch in batches {
    all_names.extend(names[k])
    regular.extend(batch.regular)
    floors.extend(batch.floors)
  }

  respects = parallel.filled_by(specifications.size, k => {
    respect_of(batches, k, specifications[k].direction is :must_match)
  })

  Stock { names: all_names, regular, floors, respects }
}

// The products in the order of the file, a way to find each by its name, and `Stock.in_order`.
pub data Catalog { stock: Stock, numbers: Dictionary, order: List<u32> }

pub fn Catalog.without_numbers(take self) -> (Stock, List<u32>) { (@stock, @order) }

// There has to be a batch, and none can have a mistake.
pub fn join(take batches: List<Batch>) -> Catalog {
  require agree_on_kinds(batches)

  var names = List<Names>()
  for edit batch in batches { names.push(replace(edit batch.names, Names())) }
  (numbers, (stock, order)) = parallel.both_complete(
    () => numbers_for(names),
    () => {
      joined = stock_of(batches.take(), names)
      in_order = joined.in_order()
      (joined, in_order)
    },
  )

  Catalog { stock, numbers, order }
}

pub fn read(text: Str, part_size: Size = usual_part_size) -> Catalog {
  sheet = sheet_of(text)
  specifications = specifications_in(sheet)
  parts = sheet.parts(part_size)
  var batches = parallel.map(parts, part => read_part(sheet, part, specifications))

  // Each part went by its own first cells. One that was misled is read again, to find its mistake.
  if first_clash(batches) is some((at, earlier)) {
    batches[at] = read_part(sheet, parts[at], specifications, earlier)
  }

  {
    for last, batch in batches {
      mistake = batch.mistake else continue
      _ = numbers_for(batches[..last + 1].map(earlier => earlier.names))
      fail mistake
    }

    join(batches)
  } catch Repeat(repeat) {
    fail sheet.mistake_in(parts[repeat.batch], repeat.row, "\"{repeat.name}\" is listed twice")
  }
}
