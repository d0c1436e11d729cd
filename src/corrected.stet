// Writes the offers file again, with the report's repairs applied.
import csv
import io
import time { Date }
import ./fixes { Fix }
import ./money { Cents }
import ./offers { Columns }
import ./pieces { Piece }
import ./sale { Sale }
import ./sheet { byte_order_mark }
import ./stock { Stock }

// `sale` is what was read from `text`, and `by_product` is what `fixes.gather` found for it.
pub fn write(
  text: Str,
  sale: Sale,
  stock: Stock,
  take by_product: List<List<Fix>>,
  part_size: Size,
  add: fn([u8]) fails io.Error,
) {
  sheet = offers.sheet_of(text) catch _ { panic("the header has been read before") }
  columns = Columns(sheet)
  var out: Text = if text.starts_with(byte_order_mark) { byte_order_mark } else { "" }
  add_row(edit out, sheet.headings)

  rows = sale.offers.flatten()
  var cells = List<Text>.filled(sheet.columns.size, ""), done: Size = 0
  for part in sheet.parts(part_size) {
    sheet.each_row(part, row => {
      offer = rows[done]
      own = sale.promotions[offer.promotion]
      repaired = fixes.advance_to_row(edit by_product[offer.product], offer, own)
      for piece in pieces.split(own.first, own.last, repaired) {
        for column, edit cell in cells { cell = row.cell(column).utf8_lossy() }
        set_cells(edit cells, piece, columns, stock.regular[offer.product])
        add_row(edit out, cells)
      }

      done += 1
    }) catch _ {
      panic("the rows have been read before")
    }

    add(replace(edit out, ""))
  }

  for edit cell in cells { cell.clear() }
  cells[columns.promotion] = "Price repair"
  cells[columns.locked] = "no"
  for product, own in by_product {
    cells[columns.product] = stock.names.get(product).utf8_lossy()
    for fix in own {
      if not fix.is_of_regular_price() { continue }
      piece = Piece { first: fix.first, last: fix.last, price: fix.price }
      set_cells(edit cells, piece, columns, stock.regular[product])
      add_row(edit out, cells)
    }

    if out.size >= part_size { add(replace(edit out, "")) }
  }

  add(out)
}

// Gives a row the piece's own dates and any new price.
fn set_cells(edit cells: [Text], piece: Piece, columns: Columns, regular: Cents) {
  cells[columns.from] = "{Date.from_day_number(piece.first)}"
  cells[columns.to] = "{Date.from_day_number(piece.last)}"
  if piece.price is some(price) { cells[columns.deal] = offers.deal_for(price, regular) }
}

// A `csv.Writer` that's given one cell at a time would quote a few more of them.
fn add_row(edit out: Text, cells: [Text]) { csv.add_exact_row(edit out, cells, ',', :lf) }
