// Tests how the real main reports conflicts, and excuses them.
import server/scenarios
import ./main { expect_output, expect_report, with_columns, with_doorbuster, with_sale }

test "each kind of conflict is shown as a chain, and outranks a later stretch" with scenarios {
  products = ["Pro,900,600,32,1", "Air,700,650,8,1", "Plus,800,0,16,1"]
  offers = [
    "Door,Pro,2027-12-01,2027-12-01,640,yes",
    "Door,Pro,2027-12-02,2027-12-02,750,yes",
    "Ad,Plus,2027-12-02,2027-12-04,760,yes",
    "Door,Air,2027-12-03,2027-12-03,649.99,yes",
  ]
  with_sale(products, offers, () => expect_report(3, [
    "2027-12-01",
    "  Upside down: Pro at 640.00 (Door, locked) is better than Air at 700.00 (regular price)",
    "  Upside down: Pro at 640.00 (Door, locked) is better than Plus at 800.00 (regular price)",
    "  Conflict: Pro at 640.00 (Door, locked) can't cost less than 650.00, because",
    "    Pro is better than Plus",
    "    Plus is better than Air",
    "    Air has a floor of 650.00",
    "  No consistent prices exist, so no repair is proposed.",
    "2027-12-02",
    "  Upside down: Pro at 750.00 (Door, locked) is better than Plus at 760.00 (Ad, locked)",
    "  Conflict: Pro at 750.00 (Door, locked) can't cost less than 760.00, because",
    "    Pro is better than Plus",
    "    Plus is locked at 760.00",
    "  No consistent prices exist, so no repair is proposed.",
    "2027-12-03",
    "  Conflict: Air at 649.99 (Door, locked) can't cost less than 650.00, because",
    "    Air has a floor of 650.00",
    "  No consistent prices exist, so no repair is proposed.",
    "2027-12-04",
    "  Prices are in order.",
  ]))
}

test "the lower of two locks shuts out a deeper offer, and can end a chain" with scenarios {
  products = ["Air,900,0,8", "Plus,950,0,16", "Pro,1000,0,32"]
  offers = [
    "Vendor,Air,2027-11-26,2027-11-26,850,yes",
    "Partner,Air,2027-11-26,2027-11-26,820,yes",
    "Flash,Air,2027-11-26,2027-11-26,500,no",
    "Doorbuster,Pro,2027-11-26,2027-11-26,800,yes",
  ]
  pro = "Pro at 800.00 (Doorbuster, locked)"
  with_columns("ram_gb+", products, offers, () => expect_report(3, [
    "2027-11-26",
    "  Upside down: {pro} is better than Air at 820.00 (Partner, locked)",
    "  Upside down: {pro} is better than Plus at 950.00 (regular price)",
    "  Conflict: {pro} can't cost less than 820.00, because",
    "    Pro is better than Plus",
    "    Plus is better than Air",
    "    Air is locked at 820.00",
    "  No consistent prices exist, so no repair is proposed.",
  ]))
}

test "a conflict in one range withholds another's repairs, for just that stretch" with scenarios {
  products = ["Air,800,0,8,Linux", "Pro,900,0,16,Linux", "Tab,300,250,4,Android"]
  offers = [
    "Flash,Pro,2027-11-26,2027-11-27,750,no", "Doorbuster,Tab,2027-11-26,2027-11-26,199,yes",
  ]
  pair = "  Upside down: Pro at 750.00 (Flash) is better than Air at 800.00 (regular price)"
  with_columns("ram_gb+,os=", products, offers, () => expect_report(3, [
    "2027-11-26",
    pair,
    "  Conflict: Tab at 199.00 (Doorbuster, locked) can't cost less than 250.00, because",
    "    Tab has a floor of 250.00",
    "  No consistent prices exist, so no repair is proposed.",
    "2027-11-27",
    pair,
    "  Repair: lower Air at 800.00 (regular price) to 750.00, to cost no more than Pro",
    "  1 repair, moving prices by 50.00 in all.",
  ]))
}

test "the other prices are repaired around an excused lock, if they need it" with scenarios {
  pair = "  Upside down: Plus at 720.00 (Holiday) is better than Air at 800.00 (regular price)"
  repair = "  Repair: lower Air at 800.00 (regular price) to 720.00, to cost no more than Plus\n"
    + "  1 repair, moving prices by 80.00 in all."
  pro = "Pro at 600.00 (Doorbuster, locked)"
  conflict = "  Conflict: {pro} can't cost less than 650.00, because\n"
    + "    Pro is better than Plus\n    Plus is better than Air\n    Air has a floor of 650.00\n"
    + "  No consistent prices exist, so these locks are excused."
  with_doorbuster(() => expect_output("--excuse-conflicts", 3, [
    "2027-11-25",
    pair,
    repair,
    "2027-11-26",
    "  Upside down: {pro} is better than Plus at 720.00 (Holiday)",
    pair,
    "  Upside down: {pro} is better than Air at 800.00 (regular price)",
    conflict,
    repair,
    "2027-11-27",
    "  Upside down: {pro} is better than Air at 700.00 (Saturday)",
    "  Upside down: {pro} is better than Plus at 720.00 (Holiday)",
    conflict,
    "  Other prices are in order.",
    "2027-11-28",
    pair,
    repair,
  ]))
}

test "an excused lock's price holds up a better product, but its floor doesn't" with scenarios {
  offers = [
    "Doorbuster,Air,2027-11-26,2027-11-26,500,yes",
    "Flash,Pro,2027-11-26,2027-11-26,450,no",
    "Holiday,Pro,2027-11-26,2027-11-26,480,no",
  ]
  products = ["Air,800,600,8,1", "Pro,1000,0,16,1"]
  with_sale(products, offers, () => expect_output("--excuse-conflicts", 3, [
    "2027-11-26",
    "  Upside down: Pro at 450.00 (Flash) is better than Air at 500.00 (Doorbuster, locked)",
    "  Conflict: Air at 500.00 (Doorbuster, locked) can't cost less than 600.00, because",
    "    Air has a floor of 600.00",
    "  No consistent prices exist, so these locks are excused.",
    "  Repair: raise Pro at 450.00 (Flash) to 500.00, to cost no less than Air",
    "    Also raise Holiday from 480.00 to 500.00",
    "  1 repair, moving prices by 50.00 in all.",
  ]))
}
