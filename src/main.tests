// These tests run the real main on a simulated machine.
import random
import server/scenarios { CommandResult, run_command, start_command }
import ./plain
import ./plain_files { amount_rule }
import ./runs { fast_report }
import ./samples { Files, damaged, offers_header, retyped }

const conflicts_line = "holiday-prices: conflicts remain. Run without --corrected to see them.\n"

// Runs a scene on a machine whose files `products` and `offers` have these texts.
fn with_files(products: Str, sale: Str, scene: fn()) {
  scenarios.run(main, autostart: false, files: [("products", products), ("offers", sale)], scene)
}

fn with_columns(columns: Str, product_rows: [Str], offer_rows: [Str], scene: fn()) {
  products = "product,price,floor,{columns}\n" + product_rows.join("\n")
  with_files(products, offers_header + offer_rows.join("\n"), scene)
}

fn with_sale(product_rows: [Str], offer_rows: [Str], scene: fn()) {
  with_columns("ram+,kg-", product_rows, offer_rows, scene)
}

fn expect_output(options: Str, exit_code: u8, lines: [Str]) {
  expect run_command("{options} products offers")
    == CommandResult { exit_code, stdout: lines.join("\n") + "\n" }
}

fn expect_report(exit_code: u8, lines: [Str]) { expect_output("", exit_code, lines) }

fn expect_refusal(message: Str) {
  expect run_command("products offers")
    == CommandResult { exit_code: 2, stderr: "holiday-prices: {message}\n" }
}

test "equal prices are in order, and a product with a blank isn't compared" with scenarios {
  products = ["Air,800,0,8,1.3", "Pro,900,0,16,1.3", "Max,100,0,32,"]
  with_sale(products, ["Sale,Pro,2027-12-01,2027-12-03,100 off,"], () => expect_report(0, [
    "Not compared, since a specification is missing: Max",
    "2027-12-01 to 2027-12-03",
    "  Prices are in order.",
  ]))
}

test "a product with a placeholder isn't compared" with scenarios {
  products = [
    "Air,900,0,8,1.3,N/A",
    "Pro,1000,0,16,1.3, n/a ",
    "Flex,500,0,#N/A,1.0,Linux",
    "Slate,500,0,32,-,Linux",
    "Edge,500,0,32,tbd,Linux",
    "Mini,500,0,UNKNOWN,1.0,Linux",
    "Max,500,0,64,1.0,?",
    "Base,950,0,4,2.0,Linux",
  ]
  offers = ["Flash,Pro,2027-11-26,2027-11-26,700,no"]
  with_columns("ram_gb+,kg-,os=", products, offers, () => expect_report(0, [
    "Not compared, since a specification is missing: Flex",
    "Not compared, since a specification is missing: Mini",
    "Not compared, since a specification is missing: Air",
    "Not compared, since a specification is missing: Pro",
    "Not compared, since a specification is missing: Edge",
    "Not compared, since a specification is missing: Slate",
    "Not compared, since a specification is missing: Max",
    "2027-11-26",
    "  Prices are in order.",
  ]))
}

test "NA, none, -1 and a promotion called TBD aren't placeholders" with scenarios {
  products = ["Chill,300,0,-5,?,NA,none", "Cool,500,0,0,no,NA,none", "Frost,600,0,-1,yes,na,None"]
  offers = ["TBD,Frost,2027-11-26,2027-11-26,450,no"]
  with_columns("coldest_c-,ice+,region=,hub=", products, offers, () => expect_report(1, [
    "Not compared, since a specification is missing: Chill",
    "2027-11-26",
    "  Upside down: Frost at 450.00 (TBD) is better than Cool at 500.00 (regular price)",
    "  Repair: lower Cool at 500.00 (regular price) to 450.00, to cost no more than Frost",
    "  1 repair, moving prices by 50.00 in all.",
  ]))
}

test "curly quotes and a no-break hyphen don't hide a pair" with scenarios {
  products = [
    `Air,900,0,8,Men's,wi-fi,"13"""`,
    "Pro,1000,0,16,Men\u{2019}s,Wi\u{2011}Fi,13\u{2033}",
    "Max,600,0,32,Men\u{2019}s,wifi,13\u{201d}",
  ]
  offers = ["Flash,Pro,2027-11-26,2027-11-26,700,no"]
  with_columns("ram_gb+,line=,radio=,screen=", products, offers, () => expect_report(1, [
    "2027-11-26",
    "  Upside down: Pro at 700.00 (Flash) is better than Air at 900.00 (regular price)",
    "  Repair: lower Air at 900.00 (regular price) to 700.00, to cost no more than Pro",
    "  1 repair, moving prices by 200.00 in all.",
  ]))
}

test "a label that's just a dash is missing, and a name keeps its curly quote" with scenarios {
  products = ["Air,900,0,8,\u{2014}", "Pro,1000,720,16,\u{2014}"]
  start = "Members\u{2019} day,Pro,2027-11-26,2027-11-26"
  with_columns("ram_gb+,os=", products, ["{start},700,no"], () => {
    expect run_command("--corrected products offers") == CommandResult {
      exit_code: 1,
      stdout: "{offers_header}{start},720.00,no\n",
      stderr: uncompared_line("2 products"),
    }
  })
}

test "a pair can be upside down for just the day when two promotions overlap" with scenarios {
  offers = ["Week,Pro,2027-12-01,2027-12-03,5% off,", "Flash,Pro,2027-12-02,2027-12-02,799.99,"]
  with_sale(["Air,800,0,8,1.3", "Pro,900,0,16,1.3"], offers, () => expect_report(1, [
    "2027-12-01",
    "  Prices are in order.",
    "2027-12-02",
    "  Upside down: Pro at 799.99 (Flash) is better than Air at 800.00 (regular price)",
    "  Repair: lower Air at 800.00 (regular price) to 799.99, to cost no more than Pro",
    "  1 repair, moving prices by 0.01 in all.",
    "2027-12-03",
    "  Prices are in order.",
  ]))
}

test "days between offers are checked at regular prices, and twins aren't ordered" with scenarios {
  products = ["Air,800,0,8", "Air Blue,700,0,8", "Pro,750,0,16"]
  offers = [
    "Friday,Air,2027-11-26,2027-11-26,750,no",
    "Monday,Air,2027-11-29,2027-11-29,10% off,no",
  ]
  with_columns("ram_gb+", products, offers, () => expect_report(1, [
    "2027-11-26",
    "  Prices are in order.",
    "2027-11-27 to 2027-11-28",
    "  Upside down: Pro at 750.00 (regular price) is better than Air at 800.00 (regular price)",
    "  Repair: lower Air at 800.00 (regular price) to 750.00, to cost no more than Pro",
    "  1 repair, moving prices by 50.00 in all.",
    "2027-11-29",
    "  Prices are in order.",
  ]))
}

test "one price is raised if that moves less than lowering two" with scenarios {
  products = ["Air,860,0,8,1.0", "Slate,860,0,16,2.0", "Pro,999.95,0,16,1.0"]
  with_sale(products, ["Holiday,Pro,2027-11-26,2027-11-26,15% off,no"], () => expect_report(1, [
    "2027-11-26",
    "  Upside down: Pro at 849.95 (Holiday) is better than Air at 860.00 (regular price)",
    "  Upside down: Pro at 849.95 (Holiday) is better than Slate at 860.00 (regular price)",
    "  Repair: raise Pro at 849.95 (Holiday) to 860.00, to cost no less than Slate",
    "  1 repair, moving prices by 10.05 in all.",
  ]))
}

test "a locked offer pushes prices down the range" with scenarios {
  products = ["Air,700,0,8,1", "Plus,800,0,16,1", "Pro,900,0,32,1"]
  with_sale(products, ["Door,Pro,2027-12-01,2027-12-01,650,yes"], () => expect_report(1, [
    "2027-12-01",
    "  Upside down: Pro at 650.00 (Door, locked) is better than Air at 700.00 (regular price)",
    "  Upside down: Pro at 650.00 (Door, locked) is better than Plus at 800.00 (regular price)",
    "  Repair: lower Plus at 800.00 (regular price) to 650.00, to cost no more than Pro",
    "  Repair: lower Air at 700.00 (regular price) to 650.00, to cost no more than Plus",
    "  2 repairs, moving prices by 200.00 in all.",
  ]))
}

test "a floor pushes prices up the range, even if no pair was upside down" with scenarios {
  products = ["Air,700,650,8,1", "Plus,640,0,16,1", "Odd,10,9,,1"]
  offers = ["Half,Air,2027-12-01,2027-12-01,50% off,", "Half,Odd,2027-12-01,2027-12-01,50% off,"]
  with_sale(products, offers, () => expect_report(1, [
    "Not compared, since a specification is missing: Odd",
    "2027-12-01",
    "  Repair: raise Plus at 640.00 (regular price) to 650.00, to cost no less than Air"
      + " (above its regular price)",
    "  Repair: raise Air at 350.00 (Half) to 650.00, its floor",
    "  Repair: raise Odd at 5.00 (Half) to 9.00, its floor",
    "  3 repairs, moving prices by 314.00 in all.",
  ]))
}

test "a raise names the other offer that would take over" with scenarios {
  offers = [
    "Flash,Pro,2027-11-26,2027-11-26,700,no",
    "Holiday,Pro,2027-11-26,2027-11-26,750,no",
    "Doorbuster,Air,2027-11-26,2027-11-26,800,yes",
  ]
  with_sale(["Air,900,0,8,1", "Pro,1000,0,16,1"], offers, () => expect_report(1, [
    "2027-11-26",
    "  Upside down: Pro at 700.00 (Flash) is better than Air at 800.00 (Doorbuster, locked)",
    "  Repair: raise Pro at 700.00 (Flash) to 800.00, to cost no less than Air",
    "    Also raise Holiday from 750.00 to 800.00",
    "  1 repair, moving prices by 100.00 in all.",
  ]))
}

test "each other row under a floor is named, by price and then in file order" with scenarios {
  offers = [
    "Weekend,Pro,2027-11-26,2027-11-27,799.99,no",
    "Student,Pro,2027-11-26,2027-11-26,25% off,no",
    "Flash,Pro,2027-11-26,2027-11-26,700,no",
    "Members,Pro,2027-11-26,2027-11-26,250 off,no",
    "Holiday,Pro,2027-11-26,2027-11-27,20% off,no",
    "Flash,Pro,2027-11-26,2027-11-26,700,no",
  ]
  with_sale(["Pro,1000,800,16,1"], offers, () => expect_report(1, [
    "2027-11-26",
    "  Repair: raise Pro at 700.00 (Flash) to 800.00, its floor",
    "    Also raise Flash from 700.00 to 800.00",
    "    Also raise Student from 750.00 to 800.00",
    "    Also raise Members from 750.00 to 800.00",
    "    Also raise Weekend from 799.99 to 800.00",
    "  1 repair, moving prices by 100.00 in all.",
    "2027-11-27",
    "  Repair: raise Pro at 799.99 (Weekend) to 800.00, its floor",
    "  1 repair, moving prices by 0.01 in all.",
  ]))
}

test "a raise above the regular price names other offers, and a lowering doesn't" with scenarios {
  offers = [
    "Doorbuster,Air,2027-11-26,2027-11-26,880,yes",
    "Flash,Pro,2027-11-26,2027-11-27,700,no",
    "Holiday,Pro,2027-11-26,2027-11-27,10% off,no",
    "Flash,Air,2027-11-26,2027-11-27,720,no",
    "Holiday,Air,2027-11-26,2027-11-27,10% off,no",
  ]
  with_sale(["Air,900,0,8,1", "Pro,850,0,16,1"], offers, () => expect_report(1, [
    "2027-11-26",
    "  Upside down: Pro at 700.00 (Flash) is better than Air at 880.00 (Doorbuster, locked)",
    "  Repair: raise Pro at 700.00 (Flash) to 880.00, to cost no less than Air"
      + " (above its regular price)",
    "    Also raise Holiday from 765.00 to 880.00",
    "  1 repair, moving prices by 180.00 in all.",
    "2027-11-27",
    "  Upside down: Pro at 700.00 (Flash) is better than Air at 720.00 (Flash)",
    "  Repair: lower Air at 720.00 (Flash) to 700.00, to cost no more than Pro",
    "  1 repair, moving prices by 20.00 in all.",
  ]))
}

test "a raised offer beats the regular price, but not a lower offer" with scenarios {
  offers = [
    "Vendor,Air,2027-12-01,2027-12-02,850,yes",
    "Price repair,Pro,2027-12-01,2027-12-01,Raised  To 850,no",
    "Price repair,Pro,2027-12-02,2027-12-02,raised to 820.00,no",
    "Flash,Pro,2027-12-02,2027-12-02,10 off,no",
  ]
  with_sale(["Air,900,0,8,1", "Pro,800,0,16,1"], offers, () => expect_report(1, [
    "2027-12-01",
    "  Prices are in order.",
    "2027-12-02",
    "  Upside down: Pro at 790.00 (Flash) is better than Air at 850.00 (Vendor, locked)",
    "  Repair: raise Pro at 790.00 (Flash) to 850.00, to cost no less than Air"
      + " (above its regular price)",
    "    Also raise Price repair from 820.00 to 850.00",
    "  1 repair, moving prices by 60.00 in all.",
  ]))
}

test "a pasted deal may have a no-break space" with scenarios {
  offers = [
    "Holiday,Pro,2027-11-26,2027-11-26,15%\u{a0}off,no",
    "Holiday,Air,2027-11-26,2027-11-26,50 \u{a0}off,no",
  ]
  with_sale(["Air,920,0,8,1", "Pro,1000,0,16,1"], offers, () => expect_report(1, [
    "2027-11-26",
    "  Upside down: Pro at 850.00 (Holiday) is better than Air at 870.00 (Holiday)",
    "  Repair: lower Air at 870.00 (Holiday) to 850.00, to cost no more than Pro",
    "  1 repair, moving prices by 20.00 in all.",
  ]))
}

test "the repairs' total can be more than any one price" with scenarios {
  most = "92233720368547758.07"
  products = ["A,0,{most},1,1", "B,0,0,2,1"]
  with_sale([products[0], products[1]], ["Free,A,2027-12-01,2027-12-01,0,"], () => {
    expect run_command("products offers").stdout.ends_with("by 184467440737095516.14 in all.\n")
  })
}

test "each kind of conflict is shown as a chain, and outranks a later stretch" with scenarios {
  products = ["Pro,900,600,32,1", "Air,700,650,8,1", "Plus,800,0,16,1"]
  offers = [
    "Door,Pro,2027-12-01,2027-12-01,640,yes",
    "Door,Pro,2027-12-02,2027-12-02,750,yes",
    "Ad,Plus,2027-12-02,2027-12-04,760,yes",
    "Door,Air,2027-12-03,2027-12-03,649.99,yes",
  ]
  with_sale(products, offers, () => expect_report(3, [
    "2027-12-01",
    "  Upside down: Pro at 640.00 (Door, locked) is better than Air at 700.00 (regular price)",
    "  Upside down: Pro at 640.00 (Door, locked) is better than Plus at 800.00 (regular price)",
    "  Conflict: Pro at 640.00 (Door, locked) can't cost less than 650.00, because",
    "    Pro is better than Plus",
    "    Plus is better than Air",
    "    Air has a floor of 650.00",
    "  No consistent prices exist, so no repair is proposed.",
    "2027-12-02",
    "  Upside down: Pro at 750.00 (Door, locked) is better than Plus at 760.00 (Ad, locked)",
    "  Conflict: Pro at 750.00 (Door, locked) can't cost less than 760.00, because",
    "    Pro is better than Plus",
    "    Plus is locked at 760.00",
    "  No consistent prices exist, so no repair is proposed.",
    "2027-12-03",
    "  Conflict: Air at 649.99 (Door, locked) can't cost less than 650.00, because",
    "    Air has a floor of 650.00",
    "  No consistent prices exist, so no repair is proposed.",
    "2027-12-04",
    "  Prices are in order.",
  ]))
}

test "the lower of two locks shuts out a deeper offer, and can end a chain" with scenarios {
  products = ["Air,900,0,8", "Plus,950,0,16", "Pro,1000,0,32"]
  offers = [
    "Vendor,Air,2027-11-26,2027-11-26,850,yes",
    "Partner,Air,2027-11-26,2027-11-26,820,yes",
    "Flash,Air,2027-11-26,2027-11-26,500,no",
    "Doorbuster,Pro,2027-11-26,2027-11-26,800,yes",
  ]
  pro = "Pro at 800.00 (Doorbuster, locked)"
  with_columns("ram_gb+", products, offers, () => expect_report(3, [
    "2027-11-26",
    "  Upside down: {pro} is better than Air at 820.00 (Partner, locked)",
    "  Upside down: {pro} is better than Plus at 950.00 (regular price)",
    "  Conflict: {pro} can't cost less than 820.00, because",
    "    Pro is better than Plus",
    "    Plus is better than Air",
    "    Air is locked at 820.00",
    "  No consistent prices exist, so no repair is proposed.",
  ]))
}

test "a conflict in one range withholds another's repairs, for just that stretch" with scenarios {
  products = ["Air,800,0,8,Linux", "Pro,900,0,16,Linux", "Tab,300,250,4,Android"]
  offers = [
    "Flash,Pro,2027-11-26,2027-11-27,750,no", "Doorbuster,Tab,2027-11-26,2027-11-26,199,yes",
  ]
  pair = "  Upside down: Pro at 750.00 (Flash) is better than Air at 800.00 (regular price)"
  with_columns("ram_gb+,os=", products, offers, () => expect_report(3, [
    "2027-11-26",
    pair,
    "  Conflict: Tab at 199.00 (Doorbuster, locked) can't cost less than 250.00, because",
    "    Tab has a floor of 250.00",
    "  No consistent prices exist, so no repair is proposed.",
    "2027-11-27",
    pair,
    "  Repair: lower Air at 800.00 (regular price) to 750.00, to cost no more than Pro",
    "  1 repair, moving prices by 50.00 in all.",
  ]))
}

fn with_doorbuster(scene: fn()) {
  offers = [
    "Holiday,Plus,2027-11-25,2027-11-28,20% off,no",
    "Doorbuster,Pro,2027-11-26,2027-11-27,600,yes",
    "Saturday,Air,2027-11-27,2027-11-27,100 off,no",
  ]
  with_sale(["Air,800,650,8,1", "Plus,900,0,16,1", "Pro,1100,0,32,1"], offers, scene)
}

test "the other prices are repaired around an excused lock, if they need it" with scenarios {
  pair = "  Upside down: Plus at 720.00 (Holiday) is better than Air at 800.00 (regular price)"
  repair = "  Repair: lower Air at 800.00 (regular price) to 720.00, to cost no more than Plus\n"
    + "  1 repair, moving prices by 80.00 in all."
  pro = "Pro at 600.00 (Doorbuster, locked)"
  conflict = "  Conflict: {pro} can't cost less than 650.00, because\n"
    + "    Pro is better than Plus\n    Plus is better than Air\n    Air has a floor of 650.00\n"
    + "  No consistent prices exist, so these locks are excused."
  with_doorbuster(() => expect_output("--excuse-conflicts", 3, [
    "2027-11-25",
    pair,
    repair,
    "2027-11-26",
    "  Upside down: {pro} is better than Plus at 720.00 (Holiday)",
    pair,
    "  Upside down: {pro} is better than Air at 800.00 (regular price)",
    conflict,
    repair,
    "2027-11-27",
    "  Upside down: {pro} is better than Air at 700.00 (Saturday)",
    "  Upside down: {pro} is better than Plus at 720.00 (Holiday)",
    conflict,
    "  Other prices are in order.",
    "2027-11-28",
    pair,
    repair,
  ]))
}

test "an excused lock's price holds up a better product, but its floor doesn't" with scenarios {
  offers = [
    "Doorbuster,Air,2027-11-26,2027-11-26,500,yes",
    "Flash,Pro,2027-11-26,2027-11-26,450,no",
    "Holiday,Pro,2027-11-26,2027-11-26,480,no",
  ]
  products = ["Air,800,600,8,1", "Pro,1000,0,16,1"]
  with_sale(products, offers, () => expect_output("--excuse-conflicts", 3, [
    "2027-11-26",
    "  Upside down: Pro at 450.00 (Flash) is better than Air at 500.00 (Doorbuster, locked)",
    "  Conflict: Air at 500.00 (Doorbuster, locked) can't cost less than 600.00, because",
    "    Air has a floor of 600.00",
    "  No consistent prices exist, so these locks are excused.",
    "  Repair: raise Pro at 450.00 (Flash) to 500.00, to cost no less than Air",
    "    Also raise Holiday from 480.00 to 500.00",
    "  1 repair, moving prices by 50.00 in all.",
  ]))
}

test "a corrected file splits rows where they stand, and tidies their cells" with scenarios {
  products = "product,price,floor,ram+\nAir,900,0,8\nPro,1000,0,16\n"
  mark = each("", "\u{feff}")
  rows = [
    "promotion,product,from,to,deal,locked,Note",
    `Vendor,Air,2027-12-01,2027-12-09,800,YES,"by contract, ""firm"""`,
    `Flash, Pro ,2027-12-03,2027-12-04,700,no,"web"`,
    ",,,,,,",
    "Holiday,Pro,2027-11-28,2027-12-06,25% off,,flyer",
    "Early,Air,2027-11-28,2027-11-30,200 off,no,",
  ]
  sale = mark + rows.join("\r\n") + "\r\n"
  with_files(products, sale, () => {
    expect_output("--corrected", 1, [
      "{mark}promotion,product,from,to,deal,locked,Note",
      `Vendor,Air,2027-12-01,2027-12-09,800,YES,"by contract, ""firm"""`,
      "Flash,Pro,2027-12-03,2027-12-04,800.00,no,web",
      "Holiday,Pro,2027-11-28,2027-11-30,25% off,,flyer",
      "Holiday,Pro,2027-12-01,2027-12-06,800.00,,flyer",
      "Early,Air,2027-11-28,2027-11-30,200 off,no,",
    ])
  })
}

test "a Price repair row follows the file's own columns, and quotes a name" with scenarios {
  products = "ram_gb+,floor,price,product\n8,0,800,\"Air, 13\"\n16,0,900,Pro\n"
  sale = "\u{feff}Store,Deal,product,locked,to,from,promotion\n"
    + "\"Leeds\nYork\",750,Pro,yes,2027-11-27,2027-11-26,Doorbuster"
  with_files(products, sale, () => expect_output("--corrected", 1, [
    sale,
    `,750.00,"Air, 13",no,2027-11-27,2027-11-26,Price repair`,
  ]))
}

test "repairs of regular prices come last, by product and then by date" with scenarios {
  products = [
    "Plus,900,0,16,Linux",
    "Tab Max,480,0,8,Android",
    "Air,800,0,8,Linux",
    "Pro,1000,0,32,Linux",
    "Tab,520,0,4,Android",
  ]
  offers = [
    "Friday,Pro,2027-11-26,2027-11-28,750,yes",
    "Monday,Pro,2027-11-29,2027-11-29,850,yes",
    "Vendor,Tab,2027-11-26,2027-11-29,500,yes",
    "Flash,Tab Max,2027-11-27,2027-11-27,10% off,no",
  ]
  with_columns("ram+,os=", products, offers, () => expect_output("--corrected", 1, [
    offers_header + offers[..3].join("\n"),
    "Flash,Tab Max,2027-11-27,2027-11-27,raised to 500.00,no",
    "Price repair,Plus,2027-11-26,2027-11-28,750.00,no",
    "Price repair,Plus,2027-11-29,2027-11-29,850.00,no",
    "Price repair,Tab Max,2027-11-26,2027-11-26,raised to 500.00,no",
    "Price repair,Tab Max,2027-11-28,2027-11-29,raised to 500.00,no",
    "Price repair,Air,2027-11-26,2027-11-28,750.00,no",
  ]))
}

test "a stretch with a conflict is corrected only if that's excused" with scenarios {
  (option, last) = each(("", "2027-11-25"), ("--excuse-conflicts", "2027-11-26"))
  with_doorbuster(() => {
    expect run_command("--corrected {option} products offers") == CommandResult {
      exit_code: 3,
      stdout: offers_header
        + "Holiday,Plus,2027-11-25,2027-11-28,20% off,no\n"
        + "Doorbuster,Pro,2027-11-26,2027-11-27,600,yes\n"
        + "Saturday,Air,2027-11-27,2027-11-27,100 off,no\n"
        + "Price repair,Air,2027-11-25,{last},720.00,no\n"
        + "Price repair,Air,2027-11-28,2027-11-28,720.00,no\n",
      stderr: conflicts_line,
    }
  })
}

fn uncompared_line(count: Str) -> Text {
  "holiday-prices: {count} not compared. Run without --corrected to see which.\n"
}

test "a corrected file comes with a warning if a product wasn't compared" with scenarios {
  offer = "Flash,Pro,2027-11-26,2027-11-26,750,no"
  with_columns("ram_gb+", ["Air,800,0,8", "Pro,950,0,"], [offer], () => {
    expect run_command("--corrected products offers") == CommandResult {
      exit_code: 0,
      stdout: "{offers_header}{offer}\n",
      stderr: uncompared_line("1 product"),
    }

    expect run_command("--corrected products x")
      == CommandResult { exit_code: 2, stderr: "holiday-prices: x: no such file or folder\n" }
  })
}

test "uncompared products are counted once each, ahead of the warning of conflicts" with scenarios {
  products = ["Air,800,0,8,1.3", "Pro,950,800,16,1.3", "Flex,500,0,?,", "Mini,400,0,4,TBD"]
  offer = "Doorbuster,Pro,2027-11-26,2027-11-26,750,yes"
  with_sale(products, [offer], () => {
    expect run_command("--corrected products offers") == CommandResult {
      exit_code: 3,
      stdout: "{offers_header}{offer}\n",
      stderr: uncompared_line("2 products") + conflicts_line,
    }
  })
}

test "a corrected file can be rounded around an excused lock, with both warnings" with scenarios {
  products = ["Air,700,640,8", "Pro,900,500,16", "Flex,500,450,"]
  offers = [
    "Doorbuster,Pro,2027-11-26,2027-11-26,599,yes",
    "Flash,Air,2027-11-26,2027-11-27,10% off,no",
    "Flash,Flex,2027-11-27,2027-11-27,20% off,no",
  ]
  with_columns("ram_gb+", products, offers, () => {
    expect run_command("--corrected --excuse-conflicts --end-in-99 products offers")
      == CommandResult {
        exit_code: 3,
        stdout: "{offers_header}{offers[0]}\n"
          + "Flash,Air,2027-11-26,2027-11-27,640.99,no\n"
          + "Flash,Flex,2027-11-27,2027-11-27,450.99,no\n",
        stderr: uncompared_line("1 product") + conflicts_line,
      }
  })
}

test "I'm told of every product that isn't compared, whichever options I use" (seed: u64)
    with scenarios {
  var rng = random.new(seed)
  drawn = samples.any_files(edit rng, 1 + rng.below(20))
  count = plain_files.read_products(drawn.products).count(product => product.scores.has(none))
  with_files(drawn.products, drawn.offers, () => {
    for options in ["", "--excuse-conflicts", "--end-in-99", "--excuse-conflicts --end-in-99"] {
      reported = run_command("{options} products offers")
      expect reported.stdout.count("Not compared") == count and reported.stderr == ""

      var warnings = ""
      if count > 0 {
        warnings.add(uncompared_line(count.with_noun("product", "products")))
      }

      if reported.exit_code == 3 { warnings.add(conflicts_line) }
      answer = run_command("--corrected {options} products offers")
      expect answer.stderr == warnings and answer.exit_code == reported.exit_code
    }
  })
}

test "none of a corrected file is printed if its last row is bad" with scenarios {
  offers = [
    "Vendor,Air,2027-12-01,2027-12-02,850,yes",
    "Price repair,Pro,2027-12-01,2027-12-02,raised to 800.00,no",
  ]
  with_sale(["Air,900,0,8,1", "Pro,800,0,16,1"], offers, () => {
    expect run_command("--corrected products offers") == CommandResult {
      exit_code: 2,
      stderr: `holiday-prices: offers, line 3: deal is "raised to 800.00",`
        + " but has to be for a price above the regular 800.00\n",
    }
  })
}

test "a lowered price goes on down to .99, and days that come out alike share a row"
    with scenarios {
  products = ["Air,799.00,600.00,8", "Pro,999.00,600.00,16", "Max,1299.00,900.00,32"]
  offers = [
    "Holiday,Air,2027-11-25,2027-11-28,50 off,no",
    "Holiday,Max,2027-11-25,2027-11-28,10% off,no",
    "Friday,Pro,2027-11-26,2027-11-26,729.00,yes",
    "Saturday,Pro,2027-11-27,2027-11-27,729.98,yes",
    "Sunday,Pro,2027-11-28,2027-11-28,729.99,yes",
  ]
  with_columns("ram_gb+", products, offers, () => {
    expect_output("--end-in-99", 1, [
      "2027-11-25",
      "  Prices are in order.",
      "2027-11-26",
      "  Upside down: Pro at 729.00 (Friday, locked) is better than Air at 749.00 (Holiday)",
      "  Repair: lower Air at 749.00 (Holiday) to 728.99, to cost no more than Pro",
      "  1 repair, moving prices by 20.01 in all.",
      "2027-11-27",
      "  Upside down: Pro at 729.98 (Saturday, locked) is better than Air at 749.00 (Holiday)",
      "  Repair: lower Air at 749.00 (Holiday) to 728.99, to cost no more than Pro",
      "  1 repair, moving prices by 20.01 in all.",
      "2027-11-28",
      "  Upside down: Pro at 729.99 (Sunday, locked) is better than Air at 749.00 (Holiday)",
      "  Repair: lower Air at 749.00 (Holiday) to 729.99, to cost no more than Pro",
      "  1 repair, moving prices by 19.01 in all.",
    ])

    expect_output("--corrected --end-in-99", 1, [
      offers_header + "Holiday,Air,2027-11-25,2027-11-25,50 off,no",
      "Holiday,Air,2027-11-26,2027-11-27,728.99,no",
      "Holiday,Air,2027-11-28,2027-11-28,729.99,no",
      offers[1..].join("\n"),
    ])
  })
}

test "a raise that's rounded may pass another offer, and the regular price" with scenarios {
  offers = [
    "Partner,Air,2027-11-26,2027-11-26,800.00,yes",
    "Flash,Pro,2027-11-26,2027-11-26,700.00,no",
    "Members,Pro,2027-11-26,2027-11-26,800.25,no",
    "Holiday,Pro,2027-11-26,2027-11-26,750.00,no",
  ]
  with_columns("ram_gb+", ["Air,850.00,600.00,8", "Pro,800.50,600.00,16"], offers, () => {
    expect_output("--end-in-99", 1, [
      "2027-11-26",
      "  Upside down: Pro at 700.00 (Flash) is better than Air at 800.00 (Partner, locked)",
      "  Repair: raise Pro at 700.00 (Flash) to 800.99, to cost no less than Air"
        + " (above its regular price)",
      "    Also raise Holiday from 750.00 to 800.99",
      "    Also raise Members from 800.25 to 800.99",
      "  1 repair, moving prices by 100.99 in all.",
    ])

    expect_output("--end-in-99 --corrected", 1, [
      offers_header + offers[0],
      "Flash,Pro,2027-11-26,2027-11-26,raised to 800.99,no",
      "Members,Pro,2027-11-26,2027-11-26,raised to 800.99,no",
      "Holiday,Pro,2027-11-26,2027-11-26,raised to 800.99,no",
    ])
  })
}

test "rounded prices set the order, and may be just above a floor" with scenarios {
  products = [
    "Air,700.00,500.00,8,Linux",
    "Pro,900.00,500.00,16,Linux",
    "Slate,800.00,640.00,8,Windows",
    "Book,400.00,299.99,4,Chrome",
  ]
  offers = [
    "Flash,Pro,2027-11-26,2027-11-26,640.50,yes",
    "Flash,Slate,2027-11-26,2027-11-26,25% off,no",
    "Flash,Book,2027-11-26,2027-11-26,50% off,no",
  ]
  with_columns("ram_gb+,os=", products, offers, () => expect_output("--end-in-99", 1, [
    "2027-11-26",
    "  Upside down: Pro at 640.50 (Flash, locked) is better than Air at 700.00 (regular price)",
    "  Repair: raise Slate at 600.00 (Flash) to 640.99, just above its floor",
    "  Repair: lower Air at 700.00 (regular price) to 639.99, to cost no more than Pro",
    "  Repair: raise Book at 200.00 (Flash) to 299.99, its floor",
    "  3 repairs, moving prices by 200.99 in all.",
  ]))
}

test "a price that's lowered to under 0.99 isn't rounded" with scenarios {
  products = ["Short cable,2.00,0,1", "Long cable,3.00,0,2"]
  offers = [
    "Friday,Long cable,2027-11-26,2027-11-26,0.50,yes",
    "Saturday,Long cable,2027-11-27,2027-11-27,1.00,yes",
  ]
  short = "Short cable at 2.00 (regular price)"
  with_columns("meters+", products, offers, () => expect_output("--end-in-99", 1, [
    "2027-11-26",
    "  Upside down: Long cable at 0.50 (Friday, locked) is better than {short}",
    "  Repair: lower {short} to 0.50, to cost no more than Long cable",
    "  1 repair, moving prices by 1.50 in all.",
    "2027-11-27",
    "  Upside down: Long cable at 1.00 (Saturday, locked) is better than {short}",
    "  Repair: lower {short} to 0.99, to cost no more than Long cable",
    "  1 repair, moving prices by 1.01 in all.",
  ]))
}

test "neighbors are rounded together, and an excused lock doesn't stop them" with scenarios {
  products = ["Air,700.00,640.00,8", "Pro,900.00,500.00,16", "Max,1200.00,500.00,32"]
  offers = [
    "Doorbuster,Pro,2027-11-26,2027-11-26,599.00,yes",
    "Flash,Air,2027-11-26,2027-11-26,10% off,no",
    "Flash,Max,2027-11-26,2027-11-26,50% off,no",
  ]
  with_columns("ram_gb+", products, offers, () => {
    expect_output("--excuse-conflicts --end-in-99", 3, [
      "2027-11-26",
      "  Upside down: Pro at 599.00 (Doorbuster, locked) is better than Air at 630.00 (Flash)",
      "  Upside down: Max at 600.00 (Flash) is better than Air at 630.00 (Flash)",
      "  Conflict: Pro at 599.00 (Doorbuster, locked) can't cost less than 640.00, because",
      "    Pro is better than Air",
      "    Air has a floor of 640.00",
      "  No consistent prices exist, so these locks are excused.",
      "  Repair: raise Max at 600.00 (Flash) to 640.99, to cost no less than Air",
      "  Repair: raise Air at 630.00 (Flash) to 640.99, just above its floor",
      "  2 repairs, moving prices by 51.98 in all.",
    ])
  })
}

test "repairs that can't be rounded are listed, unmarked, among those that are" with scenarios {
  products = [
    "Mini,660,0,4,Linux",
    "Air,700,640,8,Linux",
    "Pro,900,0,32,Linux",
    "Tab,900,800,4,Android",
    "Tab Max,800.50,0,8,Android",
  ]
  offers = [
    "Doorbuster,Pro,2027-11-26,2027-11-26,640.50,yes", "Flash,Tab,2027-11-26,2027-11-26,700,no",
  ]
  pro = "Pro at 640.50 (Doorbuster, locked)"
  with_columns("ram_gb+,os=", products, offers, () => expect_output("--end-in-99", 1, [
    "2027-11-26",
    "  Upside down: {pro} is better than Mini at 660.00 (regular price)",
    "  Upside down: {pro} is better than Air at 700.00 (regular price)",
    "  Repair: raise Tab at 700.00 (Flash) to 800.00, its floor",
    "  Repair: lower Air at 700.00 (regular price) to 640.50, to cost no more than Pro",
    "  Repair: lower Mini at 660.00 (regular price) to 639.99, to cost no more than Air",
    "  3 repairs, moving prices by 179.51 in all.",
  ]))
}

fn expect_rounded_repairs(lines: [Str]) {
  report = run_command("--end-in-99 products offers").stdout
  expect report.lines().filter_map(line => line.strip_prefix("  Repair: ")) == lines
}

test "a floor stops the rounding of its product and of better ones, but no others" with scenarios {
  products = ["Mini,660,0,4", "Air,700,640,8", "Plus,800,0,16", "Pro,900,0,32"]
  with_columns("ram+", products, ["Door,Pro,2027-12-01,2027-12-01,640.50,yes"], () => {
    expect_rounded_repairs([
      "lower Plus at 800.00 (regular price) to 640.50, to cost no more than Pro",
      "lower Air at 700.00 (regular price) to 640.50, to cost no more than Plus",
      "lower Mini at 660.00 (regular price) to 639.99, to cost no more than Air",
    ])
  })
}

test "a raise isn't rounded past a better product that has no repair" with scenarios {
  products = ["Air,900,800,8", "Plus,800.50,0,16", "Pro,900,800.75,32"]
  offers = ["Flash,Air,2027-12-01,2027-12-01,700,", "Flash,Pro,2027-12-01,2027-12-01,700,"]
  with_columns("ram+", products, offers, () => expect_rounded_repairs([
    "raise Pro at 700.00 (Flash) to 800.99, just above its floor",
    "raise Air at 700.00 (Flash) to 800.00, its floor",
  ]))
}

test "a raise and a lowering aren't rounded past each other" with scenarios {
  products = ["Air,900,800,8", "Plus,950,0,16", "Pro,1000,0,32"]
  offers = ["Flash,Air,2027-12-01,2027-12-01,700,", "Door,Pro,2027-12-01,2027-12-01,800.50,yes"]
  with_columns("ram+", products, offers, () => expect_rounded_repairs([
    "lower Plus at 950.00 (regular price) to 800.50, to cost no more than Pro",
    "raise Air at 700.00 (Flash) to 800.00, its floor",
  ]))
}

test "bad input exits with 2, and names the file" with scenarios {
  with_sale(["Air,800,0,8,1.3"], ["Sale,Air,2027-12-02,2027-12-01,1,"], () => {
    expect run_command("products offers") == CommandResult {
      exit_code: 2,
      stderr: "holiday-prices: offers, line 2: the offer ends before it starts\n",
    }

    expect run_command("x offers")
      == CommandResult { exit_code: 2, stderr: "holiday-prices: x: no such file or folder\n" }
    expect run_command("products").exit_code == 2
    expect run_command("--help").stdout.contains("usage")
  })
}

test "a file that was saved as Windows-1252 is refused with the line" with scenarios {
  with_sale([], ["Flash,Air,2027-11-26,2027-11-26,700,no"], () => {
    start = "product,price,floor,ram+\nAir,800,0,8\nCaf"
    scenarios.write_file("products", concat([start, [u8(0xe9)], ",900,0,16\n"]))
    expect_refusal("products, line 3: it isn't UTF-8 text")
  })
}

// A stray byte, half a character, one that's written too long, and a surrogate.
const bad_bytes: List<List<u8>> = [[0xff], [0x92], [0xe2, 0x80], [0xc0, 0x8a], [0xed, 0xa0, 0x80]]

test "either file's first bad byte is given its line, ahead of other mistakes" (seed: u64)
    with scenarios {
  var rng = random.new(seed)
  drawn = samples.any_files(edit rng, 1 + rng.below(10))
  files: [(Str, [u8])] = [("products", drawn.products), ("offers", drawn.offers)]
  (name, valid) = files[rng.below(2)]
  text = damaged(valid.utf8_lossy(), u16(rng.below(valid.size)), rng.choice("\",\r1".bytes))
  var lines = text.split('\n').map(line => copy line.bytes)
  first = rng.below(lines.size)
  bad = bad_bytes[rng.below(bad_bytes.size)]  // Two different ones could add up to a character.
  for at in [first, first + rng.below(lines.size - first)] {
    before = copy lines[at][..rng.below(lines[at].size + 1)].trim_partial_char()
    lines[at] = concat([before, bad, lines[at][before.size..]])
  }

  with_files(drawn.products, drawn.offers, () => {
    scenarios.write_file(name, lines.join("\n"))
    for option in ["", "--corrected"] {
      expect run_command("{option} products offers") == CommandResult {
        exit_code: 2,
        stderr: "holiday-prices: {name}, line {first + 1}: it isn't UTF-8 text\n",
      }
    }
  })
}

test "a price with a point for thousands is refused" with scenarios {
  offers = ["Flash,Air,2027-11-26,2027-11-26,10% off,no"]
  with_columns(
    "ram_gb+",
    ["Air,700,0,8", "Pro,1.200,0,16"],
    offers,
    () => expect_refusal(
      `products, line 3: price is "1.200", but has to be an amount in whole cents, such as 799.50. `
        + amount_rule
    ),
  )
}

test "a deal with a sign, or with a point for thousands, is refused" with scenarios {
  (option, deal) = (each("", "--corrected"), each("+50", "1.000 off", "raised to +2000"))
  offers = [
    "Flash,Air,2027-11-26,2027-11-26,10 off,no",
    "Flash,Pro,2027-11-26,2027-11-26,{deal},no",
  ]
  with_columns("ram_gb+", ["Air,800,0,8", "Pro,1500,0,16"], offers, () => {
    expect run_command("{option} products offers") == CommandResult {
      exit_code: 2,
      stderr: "holiday-prices: offers, line 3: deal is \"{deal}\","
        + " but has to be like 15% off, 50.00 off or 799.00. {amount_rule}\n",
    }
  })
}

test "specifications and percentages may have a sign or three places" with scenarios {
  products = ["Air,799.0000,5.,1.300,+5", "Pro,800,0.0000,1.200,-5"]
  offers = [
    "Flash,Air,2027-11-26,2027-11-26,.5 off,no",
    "Flash,Pro,2027-11-26,2027-11-26,12.500% off,no",
  ]
  with_columns("kg-,coldest_c-", products, offers, () => expect_report(1, [
    "2027-11-26",
    "  Upside down: Pro at 700.00 (Flash) is better than Air at 798.50 (Flash)",
    "  Repair: lower Air at 798.50 (Flash) to 700.00, to cost no more than Pro",
    "  1 repair, moving prices by 98.50 in all.",
  ]))
}

test "a weight of no is refused" with scenarios {
  offers = ["Flash,Pro,2027-11-26,2027-11-26,700,no"]
  with_sale(
    ["Air,900,0,8,1.3", "Pro,1000,0,8,no"],
    offers,
    () => expect_refusal(
      `products, line 3: kg- is "no", but the column holds numbers, and the two kinds can't be mixed`
    ),
  )
}

test "a column's first known cell decides its kind, for all ranges" with scenarios {
  products = [
    "Mini,500,0,N/A,Linux",
    "Air,900,0,no,Linux",
    "Pro,1000,0,yes,Linux",
    "Slate,950,0,1,Windows",
    "Edge,800,0,0,Windows",
  ]
  offers = ["Flash,Pro,2027-11-26,2027-11-26,700,no"]
  with_columns(
    "touch+,os=",
    products,
    offers,
    () => expect_refusal(
      `products, line 5: touch+ is "1", but the column holds yes and no,`
        + " and the two kinds can't be mixed"
    ),
  )
}

test "a reader that goes away ends the tool with 141" with scenarios {
  with_sale(["Air,800,0,8,1.3"], ["Sale,Air,2027-12-01,2027-12-01,1,"], () => {
    process = start_command("products offers")
    process.close_output()
    expect process.wait_for_exit(1m) == 141
  })
}

test "damaged input is read or refused, and never panics" (
  in_products: Bool,
  position: u16,
  new_byte: u8?,
) {
  var products =
    "product,price,floor,ram+,pen+,kg-,os=\n\"Air\",800,7.50,8,no,1.3,a\nPro,900,0,1,yes,,b\n"
  var sale =
    offers_header + "A,Air,2027-12-01,2027-12-03,5% off,yes\nB,Pro,2027-12-02,2027-12-09,1 off,\n"
  if in_products {
    products = damaged(products, position, new_byte)
  } else {
    sale = damaged(sale, position, new_byte)
  }

  expect_plain_answer(Files { products, offers: sale })
}

// The answer is the whole report, or else the first mistake.
fn expect_plain_answer(files: Files) {
  expected = plain.report(files.products, files.offers) catch e { "{e.line}: {e.message}" }
  expect (fast_report(files) catch e { "{e.line}: {e.message}" }) == expected
}

const example_products: [u8] = embed "../example/products.csv"
const example_offers: [u8] = embed "../example/offers.csv"

test "the example gets the plain version's report" {
  expect_plain_answer(Files {
    products: example_products.utf8_lossy(),
    offers: example_offers.utf8_lossy(),
  })
}

test "a generated sale gets the plain version's report" (seed: u64, count: u8) {
  var rng = random.new(seed)
  files = samples.any_files(edit rng, 1 + count % 100)
  expect fast_report(files) == plain.report(files.products, files.offers)
}

test "a sale with excused conflicts gets the plain version's report" (seed: u64, count: u8) {
  var rng = random.new(seed)
  var files = samples.any_files(edit rng, 1 + count % 100)
  files.offers = samples.with_more_locks(edit rng, files.offers)
  policy = Policy { excuses_conflicts: true }
  expect fast_report(files, policy) == plain.report(files.products, files.offers, policy)
}

test "a sale with rounded repairs gets the plain version's report" (
  seed: u64,
  count: u8,
  excuses_conflicts: Bool,
) {
  var rng = random.new(seed)
  files = samples.any_files(edit rng, 1 + count % 60)
  policy = Policy { excuses_conflicts, ends_in_99: true }
  expect fast_report(files, policy) == plain.report(files.products, files.offers, policy)
}

test "a wide sale with excused conflicts gets the plain version's report" {
  var rng = random.new(1)
  var files = samples.wide_files(edit rng)
  files.offers = files.offers.replace("3 off,", "3 off,yes")
  policy = Policy { excuses_conflicts: true, ends_in_99: each(false, true) }
  report = fast_report(files, policy)
  expect report == plain.report(files.products, files.offers, policy)
  expect ["are excused", "Repair: lower", "Repair: raise"].all(line => report.contains(line))
}

test "a sale with many columns, levels and products gets the plain version's report" {
  var rng = random.new(each(1, 2))
  files = samples.wide_files(edit rng)
  report = fast_report(files)
  expect report == plain.report(files.products, files.offers)
  expect ["Not compared", "Upside down", "Repair: lower", "Repair: raise"].all(
    line => report.contains(line)
  )
}

test "the first of several mistakes is the one that the plain version finds" (seed: u64) {
  var rng = random.new(seed)
  var files = samples.any_files(edit rng, 1 + rng.below(20))
  edit text = if rng.below(2) == 0 { files.products } else { files.offers }
  for _ in 0..1 + rng.below(3) {
    byte = rng.choice("\",\n\r\t .-%01a\u{7f}".bytes)
    text = damaged(text, u16(rng.below(text.size)), byte)
  }

  expect_plain_answer(files)
}

test "no kind of space, around any cell, changes the report" (seed: u64) {
  var rng = random.new(seed)
  files = samples.any_files(edit rng, 1 + rng.below(8))
  expected = fast_report(files)
  for space in samples.spaces {
    var padded = copy files
    edit text = if rng.below(2) == 0 { padded.products } else { padded.offers }
    text = retyped(text, cell => "{space.repeat(rng.below(3))}{cell}{space.repeat(rng.below(3))}")
    expect (fast_report(padded) catch e { e.message }) == expected
  }
}
