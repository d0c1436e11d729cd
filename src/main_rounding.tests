// Tests the real main with --end-in-99.
import server/scenarios { run_command }
import ./main { expect_output, with_columns }
import ./samples { offers_header }

test "a lowered price goes on down to .99, and days that come out alike share a row"
    with scenarios {
  products = ["Air,799.00,600.00,8", "Pro,999.00,600.00,16", "Max,1299.00,900.00,32"]
  offers = [
    "Holiday,Air,2027-11-25,2027-11-28,50 off,no",
    "Holiday,Max,2027-11-25,2027-11-28,10% off,no",
    "Friday,Pro,2027-11-26,2027-11-26,729.00,yes",
    "Saturday,Pro,2027-11-27,2027-11-27,729.98,yes",
    "Sunday,Pro,2027-11-28,2027-11-28,729.99,yes",
  ]
  with_columns("ram_gb+", products, offers, () => {
    expect_output("--end-in-99", 1, [
      "2027-11-25",
      "  Prices are in order.",
      "2027-11-26",
      "  Upside down: Pro at 729.00 (Friday, locked) is better than Air at 749.00 (Holiday)",
      "  Repair: lower Air at 749.00 (Holiday) to 728.99, to cost no more than Pro",
      "  1 repair, moving prices by 20.01 in all.",
      "2027-11-27",
      "  Upside down: Pro at 729.98 (Saturday, locked) is better than Air at 749.00 (Holiday)",
      "  Repair: lower Air at 749.00 (Holiday) to 728.99, to cost no more than Pro",
      "  1 repair, moving prices by 20.01 in all.",
      "2027-11-28",
      "  Upside down: Pro at 729.99 (Sunday, locked) is better than Air at 749.00 (Holiday)",
      "  Repair: lower Air at 749.00 (Holiday) to 729.99, to cost no more than Pro",
      "  1 repair, moving prices by 19.01 in all.",
    ])

    expect_output("--corrected --end-in-99", 1, [
      offers_header + "Holiday,Air,2027-11-25,2027-11-25,50 off,no",
      "Holiday,Air,2027-11-26,2027-11-27,728.99,no",
      "Holiday,Air,2027-11-28,2027-11-28,729.99,no",
      offers[1..].join("\n"),
    ])
  })
}

test "a raise that's rounded may pass another offer, and the regular price" with scenarios {
  offers = [
    "Partner,Air,2027-11-26,2027-11-26,800.00,yes",
    "Flash,Pro,2027-11-26,2027-11-26,700.00,no",
    "Members,Pro,2027-11-26,2027-11-26,800.25,no",
    "Holiday,Pro,2027-11-26,2027-11-26,750.00,no",
  ]
  with_columns("ram_gb+", ["Air,850.00,600.00,8", "Pro,800.50,600.00,16"], offers, () => {
    expect_output("--end-in-99", 1, [
      "2027-11-26",
      "  Upside down: Pro at 700.00 (Flash) is better than Air at 800.00 (Partner, locked)",
      "  Repair: raise Pro at 700.00 (Flash) to 800.99, to cost no less than Air"
        + " (above its regular price)",
      "    Also raise Holiday from 750.00 to 800.99",
      "    Also raise Members from 800.25 to 800.99",
      "  1 repair, moving prices by 100.99 in all.",
    ])

    expect_output("--end-in-99 --corrected", 1, [
      offers_header + offers[0],
      "Flash,Pro,2027-11-26,2027-11-26,raised to 800.99,no",
      "Members,Pro,2027-11-26,2027-11-26,raised to 800.99,no",
      "Holiday,Pro,2027-11-26,2027-11-26,raised to 800.99,no",
    ])
  })
}

test "rounded prices set the order, and may be just above a floor" with scenarios {
  products = [
    "Air,700.00,500.00,8,Linux",
    "Pro,900.00,500.00,16,Linux",
    "Slate,800.00,640.00,8,Windows",
    "Book,400.00,299.99,4,Chrome",
  ]
  offers = [
    "Flash,Pro,2027-11-26,2027-11-26,640.50,yes",
    "Flash,Slate,2027-11-26,2027-11-26,25% off,no",
    "Flash,Book,2027-11-26,2027-11-26,50% off,no",
  ]
  with_columns("ram_gb+,os=", products, offers, () => expect_output("--end-in-99", 1, [
    "2027-11-26",
    "  Upside down: Pro at 640.50 (Flash, locked) is better than Air at 700.00 (regular price)",
    "  Repair: raise Slate at 600.00 (Flash) to 640.99, just above its floor",
    "  Repair: lower Air at 700.00 (regular price) to 639.99, to cost no more than Pro",
    "  Repair: raise Book at 200.00 (Flash) to 299.99, its floor",
    "  3 repairs, moving prices by 200.99 in all.",
  ]))
}

test "a price that's lowered to under 0.99 isn't rounded" with scenarios {
  products = ["Short cable,2.00,0,1", "Long cable,3.00,0,2"]
  offers = [
    "Friday,Long cable,2027-11-26,2027-11-26,0.50,yes",
    "Saturday,Long cable,2027-11-27,2027-11-27,1.00,yes",
  ]
  short = "Short cable at 2.00 (regular price)"
  with_columns("meters+", products, offers, () => expect_output("--end-in-99", 1, [
    "2027-11-26",
    "  Upside down: Long cable at 0.50 (Friday, locked) is better than {short}",
    "  Repair: lower {short} to 0.50, to cost no more than Long cable",
    "  1 repair, moving prices by 1.50 in all.",
    "2027-11-27",
    "  Upside down: Long cable at 1.00 (Saturday, locked) is better than {short}",
    "  Repair: lower {short} to 0.99, to cost no more than Long cable",
    "  1 repair, moving prices by 1.01 in all.",
  ]))
}

test "neighbors are rounded together, and an excused lock doesn't stop them" with scenarios {
  products = ["Air,700.00,640.00,8", "Pro,900.00,500.00,16", "Max,1200.00,500.00,32"]
  offers = [
    "Doorbuster,Pro,2027-11-26,2027-11-26,599.00,yes",
    "Flash,Air,2027-11-26,2027-11-26,10% off,no",
    "Flash,Max,2027-11-26,2027-11-26,50% off,no",
  ]
  with_columns("ram_gb+", products, offers, () => {
    expect_output("--excuse-conflicts --end-in-99", 3, [
      "2027-11-26",
      "  Upside down: Pro at 599.00 (Doorbuster, locked) is better than Air at 630.00 (Flash)",
      "  Upside down: Max at 600.00 (Flash) is better than Air at 630.00 (Flash)",
      "  Conflict: Pro at 599.00 (Doorbuster, locked) can't cost less than 640.00, because",
      "    Pro is better than Air",
      "    Air has a floor of 640.00",
      "  No consistent prices exist, so these locks are excused.",
      "  Repair: raise Max at 600.00 (Flash) to 640.99, to cost no less than Air",
      "  Repair: raise Air at 630.00 (Flash) to 640.99, just above its floor",
      "  2 repairs, moving prices by 51.98 in all.",
    ])
  })
}

test "repairs that can't be rounded are listed, unmarked, among those that are" with scenarios {
  products = [
    "Mini,660,0,4,Linux",
    "Air,700,640,8,Linux",
    "Pro,900,0,32,Linux",
    "Tab,900,800,4,Android",
    "Tab Max,800.50,0,8,Android",
  ]
  offers = [
    "Doorbuster,Pro,2027-11-26,2027-11-26,640.50,yes", "Flash,Tab,2027-11-26,2027-11-26,700,no",
  ]
  pro = "Pro at 640.50 (Doorbuster, locked)"
  with_columns("ram_gb+,os=", products, offers, () => expect_output("--end-in-99", 1, [
    "2027-11-26",
    "  Upside down: {pro} is better than Mini at 660.00 (regular price)",
    "  Upside down: {pro} is better than Air at 700.00 (regular price)",
    "  Repair: raise Tab at 700.00 (Flash) to 800.00, its floor",
    "  Repair: lower Air at 700.00 (regular price) to 640.50, to cost no more than Pro",
    "  Repair: lower Mini at 660.00 (regular price) to 639.99, to cost no more than Air",
    "  3 repairs, moving prices by 179.51 in all.",
  ]))
}

fn expect_rounded_repairs(lines: [Str]) {
  report = run_command("--end-in-99 products offers").stdout
  expect report.lines().filter_map(line => line.strip_prefix("  Repair: ")) == lines
}

test "a floor stops the rounding of its product and of better ones, but no others" with scenarios {
  products = ["Mini,660,0,4", "Air,700,640,8", "Plus,800,0,16", "Pro,900,0,32"]
  with_columns("ram+", products, ["Door,Pro,2027-12-01,2027-12-01,640.50,yes"], () => {
    expect_rounded_repairs([
      "lower Plus at 800.00 (regular price) to 640.50, to cost no more than Pro",
      "lower Air at 700.00 (regular price) to 640.50, to cost no more than Plus",
      "lower Mini at 660.00 (regular price) to 639.99, to cost no more than Air",
    ])
  })
}

test "a raise isn't rounded past a better product that has no repair" with scenarios {
  products = ["Air,900,800,8", "Plus,800.50,0,16", "Pro,900,800.75,32"]
  offers = ["Flash,Air,2027-12-01,2027-12-01,700,", "Flash,Pro,2027-12-01,2027-12-01,700,"]
  with_columns("ram+", products, offers, () => expect_rounded_repairs([
    "raise Pro at 700.00 (Flash) to 800.99, just above its floor",
    "raise Air at 700.00 (Flash) to 800.00, its floor",
  ]))
}

test "a raise and a lowering aren't rounded past each other" with scenarios {
  products = ["Air,900,800,8", "Plus,950,0,16", "Pro,1000,0,32"]
  offers = ["Flash,Air,2027-12-01,2027-12-01,700,", "Door,Pro,2027-12-01,2027-12-01,800.50,yes"]
  with_columns("ram+", products, offers, () => expect_rounded_repairs([
    "lower Plus at 950.00 (regular price) to 800.50, to cost no more than Pro",
    "raise Air at 700.00 (Flash) to 800.00, its floor",
  ]))
}
