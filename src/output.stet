// Takes what was read from the two files, and writes the report or the corrected offers file.
import io
import ./bits { tile_size }
import ./catalog { Catalog }
import ./corrected
import ./fixes
import ./policy { Policy }
import ./ranges
import ./report
import ./sale { Sale }
import ./sheet { usual_part_size }
import ./survey { Verdict }

// A corrected file is made from the text that the sale was read from.
pub type Form = report | corrected(offers_text: Text)

// How the work is cut up. Tests make these small.
pub data Sizes {
  shared_shelf: Size = tile_size,  // the most products on a shelf that several ranges share
  report: report.Sizes = report.Sizes {},
  corrected_part: Size = usual_part_size,  // the bytes of the offers file to correct at a time
}

pub data Summary { verdict: Verdict, uncompared_count: Size }

pub fn write(
  form: Form,
  take products: Catalog,
  take sale: Sale,
  policy: Policy,
  sizes: Sizes = Sizes {},
  add: fn([u8]) fails io.Error,
) -> Summary {
  (stock, order) = products.without_numbers()
  uncompared = stock.uncompared(order)
  verdict = match form {
    :report => {
      // The preface comes first, so that the shelves can have the stock and offers without a copy.
      preface = report.preface(uncompared, stock.names)
      Sale { promotions, offers } = take sale
      shelves = ranges.shelve(stock, order, offers, promotions, sizes.shared_shelf)
      report.write(preface, shelves, promotions, policy, sizes.report, add)
    }
    :corrected(text) => {
      shelves = ranges.shelve(stock, order, sale.offers, sale.promotions, sizes.shared_shelf)
      (by_product, worst) = fixes.gather(shelves, order, sale.promotions, policy)
      corrected.write(text, sale, stock, by_product, sizes.corrected_part, add)
      worst
    }
  }

  Summary { verdict, uncompared_count: uncompared.size }
}
