// Checks the printed report, a day at a time, against a model that shares no code with the program.
import random
import ./output
import ./runs { Cuts, fast_report }
import ./samples { Files, offers_header }

data Laptop { dollars: Int, floor: Int, ram: Int?, kg: Int? }
data Deal { name: Text, laptop: Int, first: Int, last: Int, dollars_off: Int, is_locked: Bool }
data Shop { laptops: List<Laptop>, deals: List<Deal>, policy: Policy = Policy {} }

fn any_specification(edit rng: random.Rng) -> Int? {
  if rng.below(12) == 0 { none } else { rng.below(3) }
}

// Days are from 10 to 19 December.
fn any_shop(edit rng: random.Rng, most_deals: Size = 8) -> Shop {
  var shop = Shop { laptops: [], deals: [] }
  for _ in 0..1 + rng.below(8) {
    ram = any_specification(edit rng)
    kg = any_specification(edit rng)
    shop.laptops.push(Laptop { dollars: 10 + rng.below(6), floor: rng.below(11), ram, kg })
  }

  for _ in 0..1 + rng.below(most_deals) {
    first = 10 + rng.below(5)
    shop.deals.push(Deal {
      name: ["Sale", "Flash"][rng.below(2)],
      laptop: rng.below(shop.laptops.size),
      first,
      last: first + rng.below(6),
      dollars_off: rng.below(8),
      is_locked: rng.below(4) == 0,
    })
  }

  shop
}

fn cell(number: Int?) -> Text {
  if number is some(n) { "{n}" } else { "" }
}

fn Shop.files(self) -> Files {
  var products = "product,price,floor,ram+,kg-\n", sale: Text = offers_header
  for number, laptop in @laptops {
    products.add("{number},{laptop.dollars},{laptop.floor},{cell(laptop.ram)},{cell(laptop.kg)}\n")
  }

  for deal in @deals {
    sale.add("{deal.name},{deal.laptop},2027-12-{deal.first},2027-12-{deal.last},")
    sale.add("{deal.dollars_off} off,{if deal.is_locked { "yes" } else { "no" }}\n")
  }

  Files { products, offers: sale }
}

fn Shop.report(self) -> Text { fast_report(@files(), @policy, Cuts {}) }

fn Shop.is_better(self, a: Int, b: Int) -> Bool {
  (some(ram_a), some(kg_a)) = (@laptops[a].ram, @laptops[a].kg) else return false
  (some(ram_b), some(kg_b)) = (@laptops[b].ram, @laptops[b].kg) else return false
  (ram_a > ram_b and kg_a <= kg_b) or (ram_a >= ram_b and kg_a < kg_b)
}

// Returns the price in dollars, and whether it's locked.
fn Shop.price_on(self, laptop: Int, day: Int) -> (Int, Bool) {
  running = @deals.filter(deal => deal.laptop == laptop and deal.first <= day <= deal.last)
  is_locked = running.any(deal => deal.is_locked)
  off = running.filter(deal => deal.is_locked == is_locked).map(deal => deal.dollars_off).max()
  (@laptops[laptop].dollars - (off else 0), is_locked)
}

fn Shop.upside_down(self, prices: [Int]) -> List<(Int, Int)> {
  var pairs = List<(Int, Int)>()
  for a in 0..prices.size {
    for b in 0..prices.size {
      if @is_better(a, b) and prices[a] < prices[b] { pairs.push((a, b)) }
    }
  }

  pairs
}

// Returns the lines under the headings for a day.
fn lines_on(report: Str, day: Int) -> List<Text> {
  var found = List<Text>(), is_that_day = false
  for line in report.lines() {
    if line.starts_with("2027") {
      is_that_day = line[..10] <= "2027-12-{day}" <= line.last_bytes(10)
    } else if is_that_day {
      found.push(line)
    }
  }

  found
}

fn whole_numbers_in(line: Str) -> List<Int> {
  line.replace(".00", " ").words().filter_map(word => word.to_int())
}

// Returns the whole numbers in each of a day's lines that starts with `start`.
fn numbers_printed(report: Str, day: Int, start: Str) -> List<List<Int>> {
  lines_on(report, day).filter(line => line.starts_with(start)).map(line => whole_numbers_in(line))
}

test "each day's pairs are the model's, and its repairs work unless nothing could" (seed: u64) {
  var rng = random.new(seed)
  shop = Shop { ..any_shop(edit rng), policy: Policy { excuses_conflicts: each(false, true) } }
  report = shop.report()
  for day in 10..20 {
    if shop.deals.all(deal => day < deal.first) or shop.deals.all(deal => day > deal.last) {
      continue
    }

    today = List.filled_by(shop.laptops.size, laptop => shop.price_on(laptop, day))
    var prices = today.map(((price, _)) => price)
    expect numbers_printed(report, day, "  Upside down").map(n => (n[0], n[2])).sorted()
      == shop.upside_down(prices)

    // Raise the lowest allowed prices until they're in order, and see whether a lock had to give.
    var lowest = List.filled_by(prices.size, p => {
      max(shop.laptops[p].floor, if today[p].1 { prices[p] } else { 0 })
    })

    while shop.upside_down(lowest).first() is some((a, b)) { lowest[a] = lowest[b] }
    stuck = List.filled_by(prices.size, p => p).filter(p => today[p].1 and lowest[p] > prices[p])
    expect numbers_printed(report, day, "  Conflict").sorted()
      == stuck.map(p => List<Int>() + [p, prices[p], lowest[p]])

    repairs = numbers_printed(report, day, "  Repair")
    if not stuck.is_empty() and not shop.policy.excuses_conflicts {
      expect repairs.is_empty()
      continue
    }

    for numbers in repairs {
      expect numbers[1] == prices[numbers[0]] and not today[numbers[0]].1
      prices[numbers[0]] = numbers[2]
    }

    expect shop.upside_down(prices).all(((better, _)) => stuck.has(better))
    for p, laptop in shop.laptops { expect prices[p] >= laptop.floor or stuck.has(p) }
  }
}

// Gives a laptop its new price by changing just what a line names: one deal, or its regular price.
fn Shop.follow(edit self, line: Str, day: Int, laptop: Int, price: Int) {
  if line.contains("(regular price)") {
    @laptops[laptop].dollars = price
    return
  }

  regular = @laptops[laptop].dollars
  named = @deals.find_where(deal => {
    now = "{regular - deal.dollars_off}.00"
    deal.laptop == laptop
      and deal.first <= day <= deal.last
      and not deal.is_locked
      and (line.contains(" at {now} ({deal.name}) ")
        or line == "    Also raise {deal.name} from {now} to {price}.00")
  }) else panic("the line names an unlocked deal that's running")

  expect regular - @deals[named].dollars_off != price
  @deals[named].dollars_off = regular - price
}

test "changing just what the report names gives each repaired product its new price" (seed: u64) {
  var rng = random.new(seed)
  shop = Shop {
    ..any_shop(edit rng, most_deals: 24),
    policy: Policy { excuses_conflicts: each(false, true) },
  }

  report = shop.report()
  for day in 10..20 {
    var changed = copy shop, repairs = List<(Int, Int)>()
    for line in lines_on(report, day) {
      numbers = whole_numbers_in(line)
      if line.starts_with("  Repair") {
        repairs.push((numbers[0], numbers[2]))
      } else if line.starts_with("    Also raise") {
        expect numbers[0] < numbers[1]
      } else {
        continue
      }

      (laptop, price) = repairs[repairs.size - 1]
      changed.follow(line, day, laptop, price)
    }

    for (laptop, price) in repairs { expect changed.price_on(laptop, day) == (price, false) }
  }
}

test "whichever block is lost, the report fails and goes no further" (seed: u64) {
  var rng = random.new(seed)
  shop = any_shop(edit rng)
  report = shop.report()
  room = rng.below(report.size)
  var printed = List<u8>(), lost = 0
  cuts = Cuts { sizes: output.Sizes { report: Sizes { block: 1 + rng.below(200) } } }
  expect runs.write(:report, shop.files(), shop.policy, cuts, bytes => {
    if printed.size + bytes.size > room and lost == 0 {
      lost += 1
      fail io.error("report", :full)
    }

    expect lost == 0
    printed.extend(bytes)
  }) fails io.Error { reason: :full, .. }

  expect report.bytes.starts_with(printed)
}
