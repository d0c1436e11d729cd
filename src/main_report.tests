// Tests the real main's report of pairs and repairs.
import server/scenarios { run_command }
import ./main { expect_report, with_columns, with_sale }

test "equal prices are in order, and a product with a blank isn't compared" with scenarios {
  products = ["Air,800,0,8,1.3", "Pro,900,0,16,1.3", "Max,100,0,32,"]
  with_sale(products, ["Sale,Pro,2027-12-01,2027-12-03,100 off,"], () => expect_report(0, [
    "Not compared, since a specification is missing: Max",
    "2027-12-01 to 2027-12-03",
    "  Prices are in order.",
  ]))
}

test "a pair can be upside down for just the day when two promotions overlap" with scenarios {
  offers = ["Week,Pro,2027-12-01,2027-12-03,5% off,", "Flash,Pro,2027-12-02,2027-12-02,799.99,"]
  with_sale(["Air,800,0,8,1.3", "Pro,900,0,16,1.3"], offers, () => expect_report(1, [
    "2027-12-01",
    "  Prices are in order.",
    "2027-12-02",
    "  Upside down: Pro at 799.99 (Flash) is better than Air at 800.00 (regular price)",
    "  Repair: lower Air at 800.00 (regular price) to 799.99, to cost no more than Pro",
    "  1 repair, moving prices by 0.01 in all.",
    "2027-12-03",
    "  Prices are in order.",
  ]))
}

test "days between offers are checked at regular prices, and twins aren't ordered" with scenarios {
  products = ["Air,800,0,8", "Air Blue,700,0,8", "Pro,750,0,16"]
  offers = [
    "Friday,Air,2027-11-26,2027-11-26,750,no",
    "Monday,Air,2027-11-29,2027-11-29,10% off,no",
  ]
  with_columns("ram_gb+", products, offers, () => expect_report(1, [
    "2027-11-26",
    "  Prices are in order.",
    "2027-11-27 to 2027-11-28",
    "  Upside down: Pro at 750.00 (regular price) is better than Air at 800.00 (regular price)",
    "  Repair: lower Air at 800.00 (regular price) to 750.00, to cost no more than Pro",
    "  1 repair, moving prices by 50.00 in all.",
    "2027-11-29",
    "  Prices are in order.",
  ]))
}

test "one price is raised if that moves less than lowering two" with scenarios {
  products = ["Air,860,0,8,1.0", "Slate,860,0,16,2.0", "Pro,999.95,0,16,1.0"]
  with_sale(products, ["Holiday,Pro,2027-11-26,2027-11-26,15% off,no"], () => expect_report(1, [
    "2027-11-26",
    "  Upside down: Pro at 849.95 (Holiday) is better than Air at 860.00 (regular price)",
    "  Upside down: Pro at 849.95 (Holiday) is better than Slate at 860.00 (regular price)",
    "  Repair: raise Pro at 849.95 (Holiday) to 860.00, to cost no less than Slate",
    "  1 repair, moving prices by 10.05 in all.",
  ]))
}

test "a locked offer pushes prices down the range" with scenarios {
  products = ["Air,700,0,8,1", "Plus,800,0,16,1", "Pro,900,0,32,1"]
  with_sale(products, ["Door,Pro,2027-12-01,2027-12-01,650,yes"], () => expect_report(1, [
    "2027-12-01",
    "  Upside down: Pro at 650.00 (Door, locked) is better than Air at 700.00 (regular price)",
    "  Upside down: Pro at 650.00 (Door, locked) is better than Plus at 800.00 (regular price)",
    "  Repair: lower Plus at 800.00 (regular price) to 650.00, to cost no more than Pro",
    "  Repair: lower Air at 700.00 (regular price) to 650.00, to cost no more than Plus",
    "  2 repairs, moving prices by 200.00 in all.",
  ]))
}

test "a floor pushes prices up the range, even if no pair was upside down" with scenarios {
  products = ["Air,700,650,8,1", "Plus,640,0,16,1", "Odd,10,9,,1"]
  offers = ["Half,Air,2027-12-01,2027-12-01,50% off,", "Half,Odd,2027-12-01,2027-12-01,50% off,"]
  with_sale(products, offers, () => expect_report(1, [
    "Not compared, since a specification is missing: Odd",
    "2027-12-01",
    "  Repair: raise Plus at 640.00 (regular price) to 650.00, to cost no less than Air"
      + " (above its regular price)",
    "  Repair: raise Air at 350.00 (Half) to 650.00, its floor",
    "  Repair: raise Odd at 5.00 (Half) to 9.00, its floor",
    "  3 repairs, moving prices by 314.00 in all.",
  ]))
}

test "a raise names the other offer that would take over" with scenarios {
  offers = [
    "Flash,Pro,2027-11-26,2027-11-26,700,no",
    "Holiday,Pro,2027-11-26,2027-11-26,750,no",
    "Doorbuster,Air,2027-11-26,2027-11-26,800,yes",
  ]
  with_sale(["Air,900,0,8,1", "Pro,1000,0,16,1"], offers, () => expect_report(1, [
    "2027-11-26",
    "  Upside down: Pro at 700.00 (Flash) is better than Air at 800.00 (Doorbuster, locked)",
    "  Repair: raise Pro at 700.00 (Flash) to 800.00, to cost no less than Air",
    "    Also raise Holiday from 750.00 to 800.00",
    "  1 repair, moving prices by 100.00 in all.",
  ]))
}

test "each other row under a floor is named, by price and then in file order" with scenarios {
  offers = [
    "Weekend,Pro,2027-11-26,2027-11-27,799.99,no",
    "Student,Pro,2027-11-26,2027-11-26,25% off,no",
    "Flash,Pro,2027-11-26,2027-11-26,700,no",
    "Members,Pro,2027-11-26,2027-11-26,250 off,no",
    "Holiday,Pro,2027-11-26,2027-11-27,20% off,no",
    "Flash,Pro,2027-11-26,2027-11-26,700,no",
  ]
  with_sale(["Pro,1000,800,16,1"], offers, () => expect_report(1, [
    "2027-11-26",
    "  Repair: raise Pro at 700.00 (Flash) to 800.00, its floor",
    "    Also raise Flash from 700.00 to 800.00",
    "    Also raise Student from 750.00 to 800.00",
    "    Also raise Members from 750.00 to 800.00",
    "    Also raise Weekend from 799.99 to 800.00",
    "  1 repair, moving prices by 100.00 in all.",
    "2027-11-27",
    "  Repair: raise Pro at 799.99 (Weekend) to 800.00, its floor",
    "  1 repair, moving prices by 0.01 in all.",
  ]))
}

test "a raise above the regular price names other offers, and a lowering doesn't" with scenarios {
  offers = [
    "Doorbuster,Air,2027-11-26,2027-11-26,880,yes",
    "Flash,Pro,2027-11-26,2027-11-27,700,no",
    "Holiday,Pro,2027-11-26,2027-11-27,10% off,no",
    "Flash,Air,2027-11-26,2027-11-27,720,no",
    "Holiday,Air,2027-11-26,2027-11-27,10% off,no",
  ]
  with_sale(["Air,900,0,8,1", "Pro,850,0,16,1"], offers, () => expect_report(1, [
    "2027-11-26",
    "  Upside down: Pro at 700.00 (Flash) is better than Air at 880.00 (Doorbuster, locked)",
    "  Repair: raise Pro at 700.00 (Flash) to 880.00, to cost no less than Air"
      + " (above its regular price)",
    "    Also raise Holiday from 765.00 to 880.00",
    "  1 repair, moving prices by 180.00 in all.",
    "2027-11-27",
    "  Upside down: Pro at 700.00 (Flash) is better than Air at 720.00 (Flash)",
    "  Repair: lower Air at 720.00 (Flash) to 700.00, to cost no more than Pro",
    "  1 repair, moving prices by 20.00 in all.",
  ]))
}

test "a raised offer beats the regular price, but not a lower offer" with scenarios {
  offers = [
    "Vendor,Air,2027-12-01,2027-12-02,850,yes",
    "Price repair,Pro,2027-12-01,2027-12-01,Raised  To 850,no",
    "Price repair,Pro,2027-12-02,2027-12-02,raised to 820.00,no",
    "Flash,Pro,2027-12-02,2027-12-02,10 off,no",
  ]
  with_sale(["Air,900,0,8,1", "Pro,800,0,16,1"], offers, () => expect_report(1, [
    "2027-12-01",
    "  Prices are in order.",
    "2027-12-02",
    "  Upside down: Pro at 790.00 (Flash) is better than Air at 850.00 (Vendor, locked)",
    "  Repair: raise Pro at 790.00 (Flash) to 850.00, to cost no less than Air"
      + " (above its regular price)",
    "    Also raise Price repair from 820.00 to 850.00",
    "  1 repair, moving prices by 60.00 in all.",
  ]))
}

test "the repairs' total can be more than any one price" with scenarios {
  most = "92233720368547758.07"
  products = ["A,0,{most},1,1", "B,0,0,2,1"]
  with_sale([products[0], products[1]], ["Free,A,2027-12-01,2027-12-01,0,"], () => {
    expect run_command("products offers").stdout.ends_with("by 184467440737095516.14 in all.\n")
  })
}
