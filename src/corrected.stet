// Writes the offers file again, with the report's repairs applied.
import csv
import io
import time { Date }
import ./fixes { Fix }
import ./money { Cents }
import ./offers { Columns }
import ./pieces { Piece }
import ./ranges
import ./report { Verdict }
import ./sale { Sale }
import ./sheet { byte_order_mark, usual_part_size }
import ./stock { Stock }

// `sale` is what was read from `text`, and `order` is `stock.in_order()`. Returns the report's
// verdict.
pub fn write(
  text: Str,
  sale: Sale,
  stock: Stock,
  order: List<u32>,
  excuses_conflicts: Bool,
  part_size: Size = usual_part_size,
  add: fn([u8]) fails io.Error,
) -> Verdict {
  shelves = ranges.shelve(stock, order, sale.offers, sale.promotions)
  var (by_product, verdict) = fixes.gather(shelves, order, sale.promotions, excuses_conflicts)
  sheet = offers.sheet_of(text) catch _ { panic("the header has been read before") }
  columns = Columns(sheet)
  var out = csv.Writer.for_programs(',', line_ending: :lf)
  if text.starts_with(byte_order_mark) { add(byte_order_mark) }
  out.write_row(sheet.headings)

  rows = sale.offers.flatten()
  var cells = List<Text>.filled(sheet.columns.size, ""), done: Size = 0
  for part in sheet.parts(part_size) {
    sheet.each_row(part, row => {
      for column, edit cell in cells { cell = row.cell(column).utf8_lossy() }
      offer = rows[done]
      own = sale.promotions[offer.promotion]
      repaired = fixes.repaired_days(edit by_product[offer.product], offer, own)
      for piece in pieces.split(own.first, own.last, repaired) {
        write_piece(edit out, piece, cells, columns, stock.regular[offer.product])
      }

      done += 1
    }) catch _ {
      panic("the rows have been read before")
    }

    add(out.take_text())
  }

  for edit cell in cells { cell.clear() }
  cells[columns.promotion] = "Price repair"
  cells[columns.locked] = "no"
  for product, own in by_product {
    cells[columns.product] = stock.names.get(product).utf8_lossy()
    for fix in own {
      if fix.was.source != 0 { continue }
      piece = Piece { first: fix.first, last: fix.last, price: fix.price }
      write_piece(edit out, piece, cells, columns, stock.regular[product])
    }

    if out.pending_bytes() >= part_size { add(out.take_text()) }
  }

  add(out.take_text())
  verdict
}

// Writes a row that has the piece's own dates and any new price, and copies the other cells.
fn write_piece(
  edit out: csv.Writer,
  piece: Piece,
  cells: [Text],
  columns: Columns,
  regular: Cents,
) {
  for column, cell in cells {
    if column == columns.from {
      out.write_cell("{Date.from_day_number(piece.first)}")
    } else if column == columns.to {
      out.write_cell("{Date.from_day_number(piece.last)}")
    } else if column == columns.deal and piece.price is some(price) {
      out.write_cell(offers.deal_for(price, regular))
    } else {
      out.write_cell(cell)
    }
  }

  out.end_row()
}
