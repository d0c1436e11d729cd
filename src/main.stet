// holiday-prices [--corrected] [--excuse-conflicts] [--end-in-99] PRODUCTS OFFERS
//
// Reads both files, and writes the report or the corrected offers file to standard output.
import cli
import io
import system
import ./catalog { Catalog }
import ./inputs
import ./offers
import ./output { Form, Summary }
import ./policy { Policy }
import ./sale { Sale }
import ./sheet { Mistake }

// Finds sale prices where a plainly better product costs less than a worse one, and proposes
// repairs. Exits with 0 if all is in order, 1 if repairs are proposed, and 3 if no consistent
// prices exist.
data Options {
  // a CSV file of product, price, floor, and specifications such as ram+, kg- or os=
  products: cli.File,
  offers: cli.File,  // a CSV file of promotion, product, from, to, deal and locked
  corrected: Bool,  // print the offers file with the repairs applied, in place of the report
  excuse_conflicts: Bool,  // repair around the locks that can't be reconciled
  end_in_99: Bool,  // round repaired prices to end in .99, where floors and other prices allow
}

Options is cli.Cli { products as "PRODUCTS", offers as "OFFERS" }

fn Options.policy(self) -> Policy {
  Policy { excuses_conflicts: @excuse_conflicts, ends_in_99: @end_in_99 }
}

// The ways that a run can fail. Each one holds the message for the user.
type Failure = bad_input(Text) | output_lost(Text)

fn read_sheet<T: Owned>(file: cli.File, read: fn(Path) -> T fails Mistake | io.Error) -> T {
  read(file.path()) catch e {
    fail Failure.bad_input(match e {
      io.Error(error) => "{error.unquoted()}"
      Mistake(mistake) => "{file.text()}, line {mistake.line}: {mistake.message}"
    })
  }
}

fn read_sale(path: Path, products: Catalog, options: Options) -> (Sale, Form) {
  if not options.corrected { return (inputs.read_offers(path, products), :report) }

  // The file is read whole and kept, since a pipe couldn't be read again.
  text = inputs.read_whole(path)
  sale = offers.read(text, products)
  (sale, :corrected(text))
}

fn run(options: Options) -> Summary {
  products = read_sheet(options.products, path => inputs.read_products(path))
  (sale, form) = read_sheet(options.offers, path => read_sale(path, products, options))
  output.write(form, products, sale, options.policy(), add: block => print_block(block)) catch e {
    name = if options.corrected { "corrected file" } else { "report" }
    fail Failure.output_lost("the {name} is incomplete: {e.text()}")
  }
}

// Tells the user what the report would have shown, and a corrected file can't.
fn warn_of_omissions(summary: Summary) {
  count = summary.uncompared_count
  if count > 0 {
    noun: LogLine = if count == 1 { "product" } else { "products" }
    Log.line("holiday-prices: {count} {noun} not compared. Run without --corrected to see which.")
  }

  if summary.verdict is :conflict {
    Log.line("holiday-prices: conflicts remain. Run without --corrected to see them.")
  }
}

fn print_block(block: [u8]) { io.with_stdout(add => add(block)) }

fn report_error(exit_code: u8, message: Str) -> u8 {
  io.report(exit_code, "holiday-prices: {system.unquoted_line(message)}")
}

fn main() -> u8 {
  options = cli.read<Options>("holiday-prices") catch e { return cli.report(e) }
  summary = run(options) catch failure {
    return match failure {
      :bad_input(message) => report_error(2, message)
      :output_lost(message) => report_error(4, message)
    }
  }

  if options.corrected { warn_of_omissions(summary) }
  summary.verdict.exit_code
}
