// Tests how the real main reads cells, and refuses those that it can't read.
import random
import server/scenarios { CommandResult, run_command }
import ./main {
  expect_refusal, expect_report, uncompared_line, with_columns, with_files, with_sale,
}
import ./plain_files { amount_rule }
import ./samples { damaged, offers_header }

test "a product with a placeholder isn't compared" with scenarios {
  products = [
    "Air,900,0,8,1.3,N/A",
    "Pro,1000,0,16,1.3, n/a ",
    "Flex,500,0,#N/A,1.0,Linux",
    "Slate,500,0,32,-,Linux",
    "Edge,500,0,32,tbd,Linux",
    "Mini,500,0,UNKNOWN,1.0,Linux",
    "Max,500,0,64,1.0,?",
    "Base,950,0,4,2.0,Linux",
  ]
  offers = ["Flash,Pro,2027-11-26,2027-11-26,700,no"]
  with_columns("ram_gb+,kg-,os=", products, offers, () => expect_report(0, [
    "Not compared, since a specification is missing: Flex",
    "Not compared, since a specification is missing: Mini",
    "Not compared, since a specification is missing: Air",
    "Not compared, since a specification is missing: Pro",
    "Not compared, since a specification is missing: Edge",
    "Not compared, since a specification is missing: Slate",
    "Not compared, since a specification is missing: Max",
    "2027-11-26",
    "  Prices are in order.",
  ]))
}

test "NA, none, -1 and a promotion called TBD aren't placeholders" with scenarios {
  products = ["Chill,300,0,-5,?,NA,none", "Cool,500,0,0,no,NA,none", "Frost,600,0,-1,yes,na,None"]
  offers = ["TBD,Frost,2027-11-26,2027-11-26,450,no"]
  with_columns("coldest_c-,ice+,region=,hub=", products, offers, () => expect_report(1, [
    "Not compared, since a specification is missing: Chill",
    "2027-11-26",
    "  Upside down: Frost at 450.00 (TBD) is better than Cool at 500.00 (regular price)",
    "  Repair: lower Cool at 500.00 (regular price) to 450.00, to cost no more than Frost",
    "  1 repair, moving prices by 50.00 in all.",
  ]))
}

test "curly quotes and a no-break hyphen don't hide a pair" with scenarios {
  products = [
    `Air,900,0,8,Men's,wi-fi,"13"""`,
    "Pro,1000,0,16,Men\u{2019}s,Wi\u{2011}Fi,13\u{2033}",
    "Max,600,0,32,Men\u{2019}s,wifi,13\u{201d}",
  ]
  offers = ["Flash,Pro,2027-11-26,2027-11-26,700,no"]
  with_columns("ram_gb+,line=,radio=,screen=", products, offers, () => expect_report(1, [
    "2027-11-26",
    "  Upside down: Pro at 700.00 (Flash) is better than Air at 900.00 (regular price)",
    "  Repair: lower Air at 900.00 (regular price) to 700.00, to cost no more than Pro",
    "  1 repair, moving prices by 200.00 in all.",
  ]))
}

test "a label that's just a dash is missing, and a name keeps its curly quote" with scenarios {
  products = ["Air,900,0,8,\u{2014}", "Pro,1000,720,16,\u{2014}"]
  start = "Members\u{2019} day,Pro,2027-11-26,2027-11-26"
  with_columns("ram_gb+,os=", products, ["{start},700,no"], () => {
    expect run_command("--corrected products offers") == CommandResult {
      exit_code: 1,
      stdout: "{offers_header}{start},720.00,no\n",
      stderr: uncompared_line("2 products"),
    }
  })
}

test "a pasted deal may have a no-break space" with scenarios {
  offers = [
    "Holiday,Pro,2027-11-26,2027-11-26,15%\u{a0}off,no",
    "Holiday,Air,2027-11-26,2027-11-26,50 \u{a0}off,no",
  ]
  with_sale(["Air,920,0,8,1", "Pro,1000,0,16,1"], offers, () => expect_report(1, [
    "2027-11-26",
    "  Upside down: Pro at 850.00 (Holiday) is better than Air at 870.00 (Holiday)",
    "  Repair: lower Air at 870.00 (Holiday) to 850.00, to cost no more than Pro",
    "  1 repair, moving prices by 20.00 in all.",
  ]))
}

test "a file that was saved as Windows-1252 is refused with the line" with scenarios {
  with_sale([], ["Flash,Air,2027-11-26,2027-11-26,700,no"], () => {
    start = "product,price,floor,ram+\nAir,800,0,8\nCaf"
    scenarios.write_file("products", concat([start, [u8(0xe9)], ",900,0,16\n"]))
    expect_refusal("products, line 3: it isn't UTF-8 text")
  })
}

// A stray byte, half a character, one that's written too long, and a surrogate.
const bad_bytes: List<List<u8>> = [[0xff], [0x92], [0xe2, 0x80], [0xc0, 0x8a], [0xed, 0xa0, 0x80]]

test "either file's first bad byte is given its line, ahead of other mistakes" (seed: u64)
    with scenarios {
  var rng = random.new(seed)
  drawn = samples.any_files(edit rng, 1 + rng.below(10))
  files: [(Str, [u8])] = [("products", drawn.products), ("offers", drawn.offers)]
  (name, valid) = files[rng.below(2)]
  text = damaged(valid.utf8_lossy(), u16(rng.below(valid.size)), rng.choice("\",\r1".bytes))
  var lines = text.split('\n').map(line => copy line.bytes)
  first = rng.below(lines.size)
  bad = bad_bytes[rng.below(bad_bytes.size)]  // Two different ones could add up to a character.
  for at in [first, first + rng.below(lines.size - first)] {
    before = copy lines[at][..rng.below(lines[at].size + 1)].trim_partial_char()
    lines[at] = concat([before, bad, lines[at][before.size..]])
  }

  with_files(drawn.products, drawn.offers, () => {
    scenarios.write_file(name, lines.join("\n"))
    for option in ["", "--corrected"] {
      expect run_command("{option} products offers") == CommandResult {
        exit_code: 2,
        stderr: "holiday-prices: {name}, line {first + 1}: it isn't UTF-8 text\n",
      }
    }
  })
}

test "a price with a point for thousands is refused" with scenarios {
  offers = ["Flash,Air,2027-11-26,2027-11-26,10% off,no"]
  with_columns(
    "ram_gb+",
    ["Air,700,0,8", "Pro,1.200,0,16"],
    offers,
    () => expect_refusal(
      `products, line 3: price is "1.200", but has to be an amount in whole cents, such as 799.50. `
        + amount_rule
    ),
  )
}

test "a deal with a sign, or with a point for thousands, is refused" with scenarios {
  (option, deal) = (each("", "--corrected"), each("+50", "1.000 off", "raised to +2000"))
  offers = [
    "Flash,Air,2027-11-26,2027-11-26,10 off,no",
    "Flash,Pro,2027-11-26,2027-11-26,{deal},no",
  ]
  with_columns("ram_gb+", ["Air,800,0,8", "Pro,1500,0,16"], offers, () => {
    expect run_command("{option} products offers") == CommandResult {
      exit_code: 2,
      stderr: "holiday-prices: offers, line 3: deal is \"{deal}\","
        + " but has to be like 15% off, 50.00 off or 799.00. {amount_rule}\n",
    }
  })
}

test "specifications and percentages may have a sign or three places" with scenarios {
  products = ["Air,799.0000,5.,1.300,+5", "Pro,800,0.0000,1.200,-5"]
  offers = [
    "Flash,Air,2027-11-26,2027-11-26,.5 off,no",
    "Flash,Pro,2027-11-26,2027-11-26,12.500% off,no",
  ]
  with_columns("kg-,coldest_c-", products, offers, () => expect_report(1, [
    "2027-11-26",
    "  Upside down: Pro at 700.00 (Flash) is better than Air at 798.50 (Flash)",
    "  Repair: lower Air at 798.50 (Flash) to 700.00, to cost no more than Pro",
    "  1 repair, moving prices by 98.50 in all.",
  ]))
}

test "a weight of no is refused" with scenarios {
  offers = ["Flash,Pro,2027-11-26,2027-11-26,700,no"]
  with_sale(
    ["Air,900,0,8,1.3", "Pro,1000,0,8,no"],
    offers,
    () => expect_refusal(
      `products, line 3: kg- is "no", but the column holds numbers, and the two kinds can't be mixed`
    ),
  )
}

test "a column's first known cell decides its kind, for all ranges" with scenarios {
  products = [
    "Mini,500,0,N/A,Linux",
    "Air,900,0,no,Linux",
    "Pro,1000,0,yes,Linux",
    "Slate,950,0,1,Windows",
    "Edge,800,0,0,Windows",
  ]
  offers = ["Flash,Pro,2027-11-26,2027-11-26,700,no"]
  with_columns(
    "touch+,os=",
    products,
    offers,
    () => expect_refusal(
      `products, line 5: touch+ is "1", but the column holds yes and no,`
        + " and the two kinds can't be mixed"
    ),
  )
}

test "a repeated name is reported ahead of later mixed kinds and a bad deal" with scenarios {
  products = ["Air,800,0,8", "Pro,900,0,16", "Air,700,0,8", "Max,1000,0,yes"]
  with_columns("ram_gb+", products, ["Flash,Pro,2027-11-26,2027-11-26,half,no"], () => {
    expect_refusal(`products, line 4: "Air" is listed twice`)
  })
}
