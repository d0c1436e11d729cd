// What the sales team asks of the prices during one stretch, stated plainly.
import ./excused { Excused }
import ./money { Cents }
import ./products { Product }
import ./stock { Stock }

// One product's terms. `price` is its sale price before any repair.
pub data Terms { price: Cents, floor: Cents, is_locked: Bool }

pub fn Terms.allows(self, price: Int) -> Bool {
  price >= @floor and (price == @price or not @is_locked)
}

// No price below this one is allowed.
pub fn Terms.lowest(self) -> Cents {
  if @is_locked { max(@price, @floor) } else { @floor }
}

pub spec fn is_consistent(products: [Product], terms: [Terms], prices: [Int]) -> Bool {
  terms.size == products.size
    and prices.size == products.size
    and (every p in 0..products.size { terms[p].allows(prices[p]) })
    and (every a in 0..products.size {
      every b in 0..products.size {
        if products[a].is_better_than(products[b]) { prices[a] >= prices[b] }
      }
    })
}

pub spec fn are_in_order(stock: Stock, prices: [Int]) -> Bool {
  prices.size == stock.size() and every a in 0..prices.size {
    every b in 0..prices.size {
      if stock.is_better(a, b) { prices[a] >= prices[b] }
    }
  }
}

// No price is under its floor or differs from its lock, and no pair is upside down.
pub spec fn fits(stock: Stock, terms: [Terms], prices: [Int]) -> Bool {
  terms.size == stock.size()
    and are_in_order(stock, prices)
    and every p in 0..terms.size { terms[p].allows(prices[p]) }
}

// Prices fit the columns just if they're consistent by the plain comparison.
pub proof fn to_fit_is_to_be_consistent(stock: Stock, terms: [Terms], prices: [Int]) {
  claim if stock.products() returns products {
    fits(stock, terms, prices) == is_consistent(products, terms, prices)
  }
}

pub spec fn are_in_order_around(stock: Stock, excused: Excused, prices: [Int]) -> Bool {
  prices.size == stock.size() and every a in 0..prices.size {
    every b in 0..prices.size {
      if stock.is_better(a, b) and not excused.has(a) { prices[a] >= prices[b] }
    }
  }
}

// An excused lock keeps its price, which may be under its floor and under those of worse products.
// All else has to fit as usual.
pub spec fn fits_around(stock: Stock, terms: [Terms], excused: Excused, prices: [Int]) -> Bool {
  terms.size == stock.size()
    and are_in_order_around(stock, excused, prices)
    and every p in 0..terms.size {
      if excused.has(p) { prices[p] == terms[p].price } else { terms[p].allows(prices[p]) }
    }
}

pub proof fn excusing_nothing_changes_nothing(
  stock: Stock,
  terms: [Terms],
  excused: Excused,
  prices: [Int],
) {
  require every p: Int { not excused.has(p) }
  claim fits_around(stock, terms, excused, prices) == fits(stock, terms, prices)
}

pub spec fn is_hopeless(stock: Stock, terms: [Terms]) -> Bool {
  every prices: List<Int> { not fits(stock, terms, prices) }
}

// Returns true if each product of the chain is better than the one before, and the last is locked
// at less than the first may cost. A product that's locked under its own floor is a chain of one.
pub fn is_conflict(products: [Product], terms: [Terms], chain: [Size]) -> Bool {
  if chain.is_empty() or terms.size != products.size { return false }
  if not chain.all(product => product < products.size) { return false }
  for link in 1..chain.size {
    if not products[chain[link]].is_better_than(products[chain[link - 1]]) { return false }
  }

  top = terms[chain[chain.size - 1]]
  top.is_locked and top.price < terms[chain[0]].lowest()
}

pub proof fn a_conflict_rules_out_all_prices(
  products: [Product],
  terms: [Terms],
  chain: [Size],
  prices: [Int],
) {
  claim if is_conflict(products, terms, chain) { not is_consistent(products, terms, prices) }

  if is_conflict(products, terms, chain) and is_consistent(products, terms, prices) {
    prices_rise_along(products, terms, chain, prices, chain.size - 1)
  }
}

proof fn prices_rise_along(
  products: [Product],
  terms: [Terms],
  chain: [Size],
  prices: [Int],
  link: Int,
) {
  require is_conflict(products, terms, chain), is_consistent(products, terms, prices)
  require 0 <= link < chain.size
  claim prices[chain[0]] <= prices[chain[link]]

  if link > 0 { prices_rise_along(products, terms, chain, prices, link - 1) }
}
