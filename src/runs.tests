// Runs the program on the texts of two files, for the tests of several modules.
import io
import random
import ./catalog
import ./offers
import ./output { Form, Sizes }
import ./policy { Policy }
import ./report
import ./samples { Files, offers_header }
import ./sheet { usual_part_size }
import ./survey { Verdict }

// How the files are cut up to be read, and how the rest of the work is.
pub data Cuts { part_size: Size = usual_part_size, sizes: Sizes = Sizes {} }

// These differ from one input to the next.
pub fn small_cuts(files: Files) -> Cuts {
  var rng = random.new(u64(files.products.size + files.offers.size))
  part_size = 1 + rng.below(1 << rng.below(12))
  sizes = Sizes {
    shared_shelf: rng.below(40),
    report: report.Sizes { block: part_size, band: rng.below(40), passage: rng.below(200) },
    corrected_part: 1 + files.offers.size % 300,
  }

  Cuts { part_size, sizes }
}

pub fn write(
  form: Form,
  files: Files,
  policy: Policy,
  cuts: Cuts,
  add: fn([u8]) fails io.Error,
) -> Verdict {
  products = catalog.read(files.products, cuts.part_size)
  sale = offers.read(files.offers, products, cuts.part_size)
  output.write(form, products, sale, policy, cuts.sizes, add).verdict
}

fn printed(form: Form, files: Files, policy: Policy, cuts: Cuts) -> (Text, Verdict) {
  var text = List<u8>()
  verdict = write(form, files, policy, cuts, bytes => text.extend(bytes)) catch io.Error(_) {
    panic("nothing is lost")
  }

  (text.utf8_lossy(), verdict)
}

// The cuts are small unless others are given.
pub fn fast_report(files: Files, policy: Policy = Policy {}, cuts: Cuts? = none) -> Text {
  printed(:report, files, policy, cuts else small_cuts(files)).0
}

pub fn correct(files: Files, policy: Policy) -> (Text, Verdict) {
  printed(:corrected(files.offers), files, policy, small_cuts(files))
}

// Reads a products file and any rows of offers. Returns the first mistake, or else "accepted".
pub fn refusal(products: Str, offer_rows: Str? = none, part_size: Size = usual_part_size) -> Text {
  {
    listed = catalog.read(products, part_size)
    if offer_rows is some(rows) { _ = offers.read(offers_header + rows, listed, part_size) }
  } catch e {
    return "{e.line}: {e.message}"
  }

  "accepted"
}
