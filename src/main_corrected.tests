// Tests the real main with --corrected.
import random
import server/scenarios { CommandResult, run_command }
import ./main {
  conflicts_line, expect_output, uncompared_line, with_columns, with_doorbuster, with_files,
  with_sale,
}
import ./plain_files
import ./samples { offers_header }

test "a corrected file splits rows where they stand, and tidies their cells" with scenarios {
  products = "product,price,floor,ram+\nAir,900,0,8\nPro,1000,0,16\n"
  mark = each("", "\u{feff}")
  rows = [
    "promotion,product,from,to,deal,locked,Note",
    `Vendor,Air,2027-12-01,2027-12-09,800,YES,"by contract, ""firm"""`,
    `Flash, Pro ,2027-12-03,2027-12-04,700,no,"web"`,
    ",,,,,,",
    "Holiday,Pro,2027-11-28,2027-12-06,25% off,,flyer",
    "Early,Air,2027-11-28,2027-11-30,200 off,no,",
  ]
  sale = mark + rows.join("\r\n") + "\r\n"
  with_files(products, sale, () => {
    expect_output("--corrected", 1, [
      "{mark}promotion,product,from,to,deal,locked,Note",
      `Vendor,Air,2027-12-01,2027-12-09,800,YES,"by contract, ""firm"""`,
      "Flash,Pro,2027-12-03,2027-12-04,800.00,no,web",
      "Holiday,Pro,2027-11-28,2027-11-30,25% off,,flyer",
      "Holiday,Pro,2027-12-01,2027-12-06,800.00,,flyer",
      "Early,Air,2027-11-28,2027-11-30,200 off,no,",
    ])
  })
}

test "a Price repair row follows the file's own columns, and quotes a name" with scenarios {
  products = "ram_gb+,floor,price,product\n8,0,800,\"Air, 13\"\n16,0,900,Pro\n"
  sale = "\u{feff}Store,Deal,product,locked,to,from,promotion\n"
    + "\"Leeds\nYork\",750,Pro,yes,2027-11-27,2027-11-26,Doorbuster"
  with_files(products, sale, () => expect_output("--corrected", 1, [
    sale,
    `,750.00,"Air, 13",no,2027-11-27,2027-11-26,Price repair`,
  ]))
}

test "repairs of regular prices come last, by product and then by date" with scenarios {
  products = [
    "Plus,900,0,16,Linux",
    "Tab Max,480,0,8,Android",
    "Air,800,0,8,Linux",
    "Pro,1000,0,32,Linux",
    "Tab,520,0,4,Android",
  ]
  offers = [
    "Friday,Pro,2027-11-26,2027-11-28,750,yes",
    "Monday,Pro,2027-11-29,2027-11-29,850,yes",
    "Vendor,Tab,2027-11-26,2027-11-29,500,yes",
    "Flash,Tab Max,2027-11-27,2027-11-27,10% off,no",
  ]
  with_columns("ram+,os=", products, offers, () => expect_output("--corrected", 1, [
    offers_header + offers[..3].join("\n"),
    "Flash,Tab Max,2027-11-27,2027-11-27,raised to 500.00,no",
    "Price repair,Plus,2027-11-26,2027-11-28,750.00,no",
    "Price repair,Plus,2027-11-29,2027-11-29,850.00,no",
    "Price repair,Tab Max,2027-11-26,2027-11-26,raised to 500.00,no",
    "Price repair,Tab Max,2027-11-28,2027-11-29,raised to 500.00,no",
    "Price repair,Air,2027-11-26,2027-11-28,750.00,no",
  ]))
}

test "a stretch with a conflict is corrected only if that's excused" with scenarios {
  (option, last) = each(("", "2027-11-25"), ("--excuse-conflicts", "2027-11-26"))
  with_doorbuster(() => {
    expect run_command("--corrected {option} products offers") == CommandResult {
      exit_code: 3,
      stdout: offers_header
        + "Holiday,Plus,2027-11-25,2027-11-28,20% off,no\n"
        + "Doorbuster,Pro,2027-11-26,2027-11-27,600,yes\n"
        + "Saturday,Air,2027-11-27,2027-11-27,100 off,no\n"
        + "Price repair,Air,2027-11-25,{last},720.00,no\n"
        + "Price repair,Air,2027-11-28,2027-11-28,720.00,no\n",
      stderr: conflicts_line,
    }
  })
}

test "a corrected file comes with a warning if a product wasn't compared" with scenarios {
  offer = "Flash,Pro,2027-11-26,2027-11-26,750,no"
  with_columns("ram_gb+", ["Air,800,0,8", "Pro,950,0,"], [offer], () => {
    expect run_command("--corrected products offers") == CommandResult {
      exit_code: 0,
      stdout: "{offers_header}{offer}\n",
      stderr: uncompared_line("1 product"),
    }

    expect run_command("--corrected products x")
      == CommandResult { exit_code: 2, stderr: "holiday-prices: x: no such file or folder\n" }
  })
}

test "uncompared products are counted once each, ahead of the warning of conflicts" with scenarios {
  products = ["Air,800,0,8,1.3", "Pro,950,800,16,1.3", "Flex,500,0,?,", "Mini,400,0,4,TBD"]
  offer = "Doorbuster,Pro,2027-11-26,2027-11-26,750,yes"
  with_sale(products, [offer], () => {
    expect run_command("--corrected products offers") == CommandResult {
      exit_code: 3,
      stdout: "{offers_header}{offer}\n",
      stderr: uncompared_line("2 products") + conflicts_line,
    }
  })
}

test "a corrected file can be rounded around an excused lock, with both warnings" with scenarios {
  products = ["Air,700,640,8", "Pro,900,500,16", "Flex,500,450,"]
  offers = [
    "Doorbuster,Pro,2027-11-26,2027-11-26,599,yes",
    "Flash,Air,2027-11-26,2027-11-27,10% off,no",
    "Flash,Flex,2027-11-27,2027-11-27,20% off,no",
  ]
  with_columns("ram_gb+", products, offers, () => {
    expect run_command("--corrected --excuse-conflicts --end-in-99 products offers")
      == CommandResult {
        exit_code: 3,
        stdout: "{offers_header}{offers[0]}\n"
          + "Flash,Air,2027-11-26,2027-11-27,640.99,no\n"
          + "Flash,Flex,2027-11-27,2027-11-27,450.99,no\n",
        stderr: uncompared_line("1 product") + conflicts_line,
      }
  })
}

test "I'm told of every product that isn't compared, whichever options I use" (seed: u64)
    with scenarios {
  var rng = random.new(seed)
  drawn = samples.any_files(edit rng, 1 + rng.below(20))
  count = plain_files.read_products(drawn.products).count(product => product.scores.has(none))
  with_files(drawn.products, drawn.offers, () => {
    for options in ["", "--excuse-conflicts", "--end-in-99", "--excuse-conflicts --end-in-99"] {
      reported = run_command("{options} products offers")
      expect reported.stdout.count("Not compared") == count and reported.stderr == ""

      var warnings = ""
      if count > 0 {
        warnings.add(uncompared_line(count.with_noun("product", "products")))
      }

      if reported.exit_code == 3 { warnings.add(conflicts_line) }
      answer = run_command("--corrected {options} products offers")
      expect answer.stderr == warnings and answer.exit_code == reported.exit_code
    }
  })
}

test "none of a corrected file is printed if its last row is bad" with scenarios {
  offers = [
    "Vendor,Air,2027-12-01,2027-12-02,850,yes",
    "Price repair,Pro,2027-12-01,2027-12-02,raised to 800.00,no",
  ]
  with_sale(["Air,900,0,8,1", "Pro,800,0,16,1"], offers, () => {
    expect run_command("--corrected products offers") == CommandResult {
      exit_code: 2,
      stderr: `holiday-prices: offers, line 3: deal is "raised to 800.00",`
        + " but has to be for a price above the regular 800.00\n",
    }
  })
}
