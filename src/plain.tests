// The plain version of the whole program, which gives the same report byte for byte. It shares only
// the plain comparison with the fast one, and has to stay that way.
import time { Date }
import ./plain_files { Offer, dollars }
import ./policy { Policy }
import ./products { Product }

// A product as it's sold on one day.
data Item {
  name: Text,
  regular: Int,
  floor: Int,
  price: Int,
  is_locked: Bool,
  description: Text,
  other_offers: List<Offer>,  // those that are running, but don't set the price
}

// `betters[p]` has the products that are better than p, in ascending order.
data Shop { items: List<Item>, betters: List<List<Int>> }

fn up_to(count: Int) -> List<Int> { List.filled_by(count, n => n) }

pub fn report(products_text: Str, offers_text: Str, policy: Policy = Policy {}) -> Text {
  products = plain_files.read_products(products_text).sorted_by(
    product => (product.scores.map(score => (score is not none, score else 0)), product.name)
  )
  offers = plain_files.read_offers(offers_text, products)
  all = up_to(products.size)
  betters = products.map(worse => all.filter(b => products[b].is_better_than(worse)))
  var out = ""
  for product in products {
    if product.scores.has(none) {
      out.add("Not compared, since a specification is missing: {product.name}\n")
    }
  }

  var cuts = List<Int>()
  for offer in offers.flatten() {
    cuts.push_unique(offer.first.day_number())
    cuts.push_unique(offer.last.day_number() + 1)
  }

  cuts.sort()
  for k in 1..cuts.size {
    (first, last) = (Date.from_day_number(cuts[k - 1]), Date.from_day_number(cuts[k] - 1))
    out.add(if first == last { "{first}\n" } else { "{first} to {last}\n" })
    shop = Shop { items: all.map(p => item_on(first, products[p], offers[p])), betters }
    conflicts = shop.conflicts()
    out.add(shop.pairs())
    out.add(conflicts)
    if conflicts.is_empty() {
      out.add(shop.repairs(policy) else "  Prices are in order.\n")
    } else if policy.excuses_conflicts {
      out.add("  No consistent prices exist, so these locks are excused.\n")
      out.add(shop.excusing().repairs(policy) else "  Other prices are in order.\n")
    } else {
      out.add("  No consistent prices exist, so no repair is proposed.\n")
    }
  }

  out
}

fn item_on(day: Date, product: Product, offers: [Offer]) -> Item {
  var running = offers.filter(offer => offer.first <= day <= offer.last)
  best = running.find_min_by(offer => (not offer.is_locked, offer.price))
  winner = best.map(at => running.remove(at))
  price = winner?.price else product.regular
  is_locked = winner?.is_locked else false
  source = if winner is some(offer) { offer.promotion[..] } else { "regular price" }
  note = if is_locked { ", locked" } else { "" }
  description = "{product.name} at {dollars(price)} ({source}{note})"
  Item {
    name: product.name,
    regular: product.regular,
    floor: product.floor,
    price,
    is_locked,
    description,
    other_offers: running,
  }
}

fn Item.lowest(self) -> Int {
  max(@floor, if @is_locked { @price } else { 0 })
}

fn Shop.is_better(self, a: Int, b: Int) -> Bool { @betters[b].has(a) }

fn Shop.pairs(self) -> Text {
  var out = ""
  for w in up_to(@items.size).sorted_by(p => @items[p].price) {
    for b in @betters[w] {
      if @items[b].price >= @items[w].price { continue }
      out.add("  Upside down: {@items[b].description} is better than {@items[w].description}\n")
    }
  }

  out
}

// For each product, the one at or below it whose lowest allowed price is the highest.
fn Shop.supports(self) -> List<Int> {
  var found = up_to(@items.size)
  for w, betters in @betters {
    for b in betters {
      if (@items[w].lowest(), w) > (@items[found[b]].lowest(), found[b]) { found[b] = w }
    }
  }

  found
}

fn Shop.conflicts(self) -> Text {
  var out = ""
  for top, bottom in @supports() {
    lowest = @items[bottom].lowest()
    if not @items[top].is_locked or @items[top].price >= lowest { continue }
    out.add(
      "  Conflict: {@items[top].description} can't cost less than {dollars(lowest)}, because\n"
    )
    var links = "", reached = bottom
    while @betters[reached].first_where(p => p == top or @is_better(top, p)) is some(next) {
      links = "    {@items[next].name} is better than {@items[reached].name}\n{links}"
      reached = next
    }

    limit = if lowest == @items[bottom].floor { "has a floor of" } else { "is locked at" }
    out.add("{links}    {@items[bottom].name} {limit} {dollars(lowest)}\n")
  }

  out
}

// Returns a shop where each lock that has a chain has no floor, and counts as better than nothing.
fn Shop.excusing(self) -> Shop {
  var eased = copy self
  for top, bottom in @supports() {
    if not @items[top].is_locked or @items[top].price >= @items[bottom].lowest() { continue }
    eased.items[top].floor = 0
    for edit betters in eased.betters { betters.retain(b => b != top) }
  }

  eased
}

// The textbook search for a matching. `options[w]` has the products that w may be matched to.
pub fn find_partner(
  options: [List<Int>],
  w: Int,
  edit partners: Map<Int, Int>,
  edit seen: Set<Int>,
) -> Bool {
  for b in options[w] {
    if not seen.add(b) { continue }
    rival = partners.get(b) else -1
    if rival < 0 or find_partner(options, rival, edit partners, edit seen) {
      partners[b] = w
      return true
    }
  }

  false
}

// Decides for each level by itself which products end up at or above it. By König's theorem, they
// are those that a largest matching of the pairs that are upside down across it leaves in reach.
pub fn nearest_in_order(betters: [List<Int>], targets: [Int]) -> List<Int> {
  var prices = copy targets
  for level in Set.of(targets).keys().sorted() {
    options = betters.map(own => own.filter(b => targets[b] < level))
    var partners = Map<Int, Int>()
    for w, target in targets {
      var seen = Set<Int>()
      if target < level or find_partner(options, w, edit partners, edit seen) { continue }
      prices[w] = level
      for b in seen {
        prices[b] = level
        prices[partners.get(b) else panic("the search found no free product")] = level
      }
    }
  }

  prices
}

fn Shop.repaired_prices(self) -> List<Int> {
  supports = @supports()
  targets = up_to(@items.size).map(p => {
    locks = @betters[p].filter(b => @items[b].is_locked).map(b => @items[b].price)
    min(max(@items[p].price, @items[supports[p]].lowest()), locks.min() else Int.max_value())
  })

  nearest_in_order(@betters, targets)
}

// Rounds every repair a cent at a time, and then takes back what breaks a rule until nothing does.
fn Shop.rounded(self, least: [Int]) -> List<Int> {
  var prices = copy least
  for p, item in @items {
    if least[p] == item.price { continue }
    var price = i128(least[p])
    while (price + 1) % 100 != 0 { price += (least[p] - item.price).sign() }
    if item.floor <= price <= Int.max_value() { prices[p] = Int(price) }
  }

  loop {
    before = copy prices
    for w, betters in @betters {
      for b in betters {
        if prices[b] >= prices[w] { continue }
        prices[b] = max(prices[b], least[b])
        prices[w] = min(prices[w], least[w])
      }
    }

    if prices == before { return prices }
  }
}

fn Shop.reason(self, prices: [Int], p: Int, is_rounded: Bool) -> Text {
  level = up_to(prices.size).filter(other => prices[other] == prices[p])
  if prices[p] < @items[p].price {
    cause = level.first_where(other => @is_better(other, p)) else panic("something caps it")
    return "to cost no more than {@items[cause].name}"
  }

  if prices[p] == @items[p].floor {
    return if is_rounded { "just above its floor" } else { "its floor" }
  }

  cause = level.last_where(other => @is_better(p, other)) else panic("something holds it up")
  "to cost no less than {@items[cause].name}"
}

fn Shop.repairs(self, policy: Policy) -> Text? {
  least = @repaired_prices()
  prices = if policy.ends_in_99 { @rounded(least) } else { least }
  changed = up_to(prices.size).filter(p => prices[p] != @items[p].price)
  if changed.is_empty() { return none }
  var out = "", total = i128(0)
  for p in reverse changed.sorted_by(p => prices[p]) {
    verb = if prices[p] < @items[p].price { "lower" } else { "raise" }
    reason = @reason(least, p, is_rounded: prices[p] != least[p])
    out.add("  Repair: {verb} {@items[p].description} to {dollars(prices[p])}, {reason}")
    out.add(if prices[p] > @items[p].regular { " (above its regular price)\n" } else { "\n" })
    for offer in @items[p].other_offers.sorted_by(offer => offer.price) {
      if verb == "lower" or offer.price >= prices[p] { continue }
      out.add(
        "    Also raise {offer.promotion} from {dollars(offer.price)} to {dollars(prices[p])}\n"
      )
    }

    total += (prices[p] - @items[p].price).abs()
  }

  out
    + "  {changed.size.with_noun("repair", "repairs")}, moving prices by {dollars(total)} in all.\n"
}
