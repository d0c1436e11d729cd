// Runs the real main on a simulated machine. This file has the helpers for that, and the tests of
// how it starts and stops. The other main_*.tests files each have one subject.
import server/scenarios { CommandResult, run_command, start_command }
import ./samples { offers_header }

pub const conflicts_line =
  "holiday-prices: conflicts remain. Run without --corrected to see them.\n"

// Runs a scene on a machine whose files `products` and `offers` have these texts.
pub fn with_files(products: Str, sale: Str, scene: fn()) {
  scenarios.run(main, autostart: false, files: [("products", products), ("offers", sale)], scene)
}

pub fn with_columns(columns: Str, product_rows: [Str], offer_rows: [Str], scene: fn()) {
  products = "product,price,floor,{columns}\n" + product_rows.join("\n")
  with_files(products, offers_header + offer_rows.join("\n"), scene)
}

pub fn with_sale(product_rows: [Str], offer_rows: [Str], scene: fn()) {
  with_columns("ram+,kg-", product_rows, offer_rows, scene)
}

pub fn expect_output(options: Str, exit_code: u8, lines: [Str]) {
  expect run_command("{options} products offers")
    == CommandResult { exit_code, stdout: lines.join("\n") + "\n" }
}

pub fn expect_report(exit_code: u8, lines: [Str]) { expect_output("", exit_code, lines) }

pub fn expect_refusal(message: Str) {
  expect run_command("products offers")
    == CommandResult { exit_code: 2, stderr: "holiday-prices: {message}\n" }
}

pub fn with_doorbuster(scene: fn()) {
  offers = [
    "Holiday,Plus,2027-11-25,2027-11-28,20% off,no",
    "Doorbuster,Pro,2027-11-26,2027-11-27,600,yes",
    "Saturday,Air,2027-11-27,2027-11-27,100 off,no",
  ]
  with_sale(["Air,800,650,8,1", "Plus,900,0,16,1", "Pro,1100,0,32,1"], offers, scene)
}

pub fn uncompared_line(count: Str) -> Text {
  "holiday-prices: {count} not compared. Run without --corrected to see which.\n"
}

test "bad input exits with 2, and names the file" with scenarios {
  with_sale(["Air,800,0,8,1.3"], ["Sale,Air,2027-12-02,2027-12-01,1,"], () => {
    expect run_command("products offers") == CommandResult {
      exit_code: 2,
      stderr: "holiday-prices: offers, line 2: the offer ends before it starts\n",
    }

    expect run_command("x offers")
      == CommandResult { exit_code: 2, stderr: "holiday-prices: x: no such file or folder\n" }
    expect run_command("products").exit_code == 2
    expect run_command("--help").stdout.contains("usage")
  })
}

test "a reader that goes away ends the tool with 141" with scenarios {
  with_sale(["Air,800,0,8,1.3"], ["Sale,Air,2027-12-01,2027-12-01,1,"], () => {
    process = start_command("products offers")
    process.close_output()
    expect process.wait_for_exit(1m) == 141
  })
}
