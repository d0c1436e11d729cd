// Reads one part of the products file, without knowing what's in the others.
import ./kinds { Kinds }
import ./money { Cents }
import ./names { Dictionary, Names }
import ./sheet { Mistake, Part, Sheet }
import ./specification { Specification, score_in }
import ./stock { Ranks }

// One specification in one part of the file. Each different text is read only once, and a cell's
// code is the position of its score.
pub data Cells { scores: List<Int?>, codes: Ranks }

// Returns each row's score.
pub spec fn Cells.column(self) -> [Int?] { @codes.all().map(code => @scores.get(code) else none) }

type OpenCells { texts: Dictionary = Dictionary(), scores: List<Int?> = [], codes: List<u32> = [] }

// What one part of the file holds. After a mistake, `names` still has all those up to that point,
// since a name that's listed twice would be an earlier mistake.
pub data Batch {
  specifications: List<Specification>,
  kinds: Kinds,
  names: Names = Names(),
  regular: List<Cents> = [],
  floors: List<Cents> = [],
  cells: List<Cells>,
  labels: Dictionary = Dictionary(),
  mistake: Mistake? = none,
}

pub spec fn Batch.column(self, k: Int) -> [Int?] {
  if 0 <= k < @cells.size { @cells[k].column() } else { [] }
}

pub fn read_part(sheet: Sheet, part: Part, specifications: [Specification]) -> Batch {
  (product, price, floor) = (sheet.column("product"), sheet.column("price"), sheet.column("floor"))
  var batch = Batch { specifications, kinds: Kinds(specifications.size), cells: [] }
  var open = specifications.map(_ => OpenCells {})
  sheet.each_row(part, row => {
    batch.names.push(row.name(product))
    batch.regular.push(row.amount(price))
    batch.floors.push(row.amount(floor))
    for k, specification in specifications {
      edit cells = open[k]
      code = cells.texts.add(row.cell(specification.column))
      if code == cells.scores.size {
        cells.scores.push(score_in(row, specification, edit batch.labels))
        batch.kinds.add_cell(k, specification, row, number: cells.codes.size)
      }

      cells.codes.push(code)
    }
  }) catch mistake {
    batch.mistake = mistake
  }

  for own in take open {
    batch.cells.push(Cells { scores: own.scores, codes: Ranks(own.codes) })
  }

  batch.names.shrink_to_fit()
  batch.regular.shrink_to_fit()
  batch.floors.shrink_to_fit()
  batch
}
