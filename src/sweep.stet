// Finds all the upside-down pairs at once, by taking the products in order of price past one page
// after another.
part of compare

// Counts the places where `b` is in the order with `a` somewhere before it.
pub spec fn times_before(order: [u32], a: Int, b: Int) -> Int {
  claim result >= 0

  last = order.last() else return 0
  earlier = order[..order.size - 1]
  times_before(earlier, a, b) + Int(last == b and is_in(earlier, a))
}

// Finds each pair in which the better product comes before the worse one in `order`. Each product's
// hits are in descending order.
pub fn Comparer.better_before(self, order: [u32]) -> List<Hit> {
  claim every a: Int {
    every b: Int {
      times_hit(result, a, b) == if @puts_above(a, b) { times_before(order, a, b) } else { 0 }
    }
  }

  cache.warm(@sieves[0].rows, sieves.width * cache.u16_size)
  var hits = List<Hit>(), left = copy order
  for at in reverse 0..@page_count {
    invariant every a: Int {
      every b: Int {
        times_hit(hits, a, b)
          == if a >= at * tile_size and @puts_above(a, b) { times_before(order, a, b) } else { 0 }
      }
    }

    invariant every a in 0..at * tile_size {
      every b in 0..a { times_before(left, a, b) == times_before(order, a, b) }
    }

    // The products before this page's first have none of it before them.
    start = u32(at * tile_size)
    first = left.find_where(product => product >= start) else panic("no page is empty")
    spec before = left
    prove every a in start..start + tile_size {
      every b in 0..a {
        times_before(before[first..], a, b) == times_before(order, a, b)
      }
    } by {
      a_prefix_can_go(before, first, a, b)
    }

    kept_count = @sweep_page(at, edit left[first..], edit hits)
    left.truncate(first + kept_count)
    prove before[..first].filter(p => p < start) == before[..first]
    prove every a in 0..start {
      every b in 0..a { times_before(left, a, b) == times_before(order, a, b) }
    } by {
      later_pages_can_go(before, start, a, b)
    }
  }

  hits
}

// Up to 64 products, each with a tile of those that came before it and got through the first sieve.
data Catch { products: [u32; 64] = [0; 64], tiles: [Tile; 64] = [[0; 16]; 64] }

spec fn Catch.times(self, count: Int, a: Int, b: Int) -> Int {
  if not (0 < count <= 64) { return 0 }
  @times(count - 1, a, b) + Int(@products[count - 1] == b and holds(@tiles[count - 1], a))
}

// Compares each of `order` with the products of the page that came before it. There's no guessing
// which find anything, so the inner loop doesn't branch on that. It also moves the products of
// earlier pages to the front, and returns their count, since no others can be worse than those.
simd fn Comparer.sweep_page(self, at: Size, edit order: [u32], edit hits: List<Hit>) -> Size {
  claim result <= order.size and order[..result] == (old order).filter(p => p < at * tile_size)
  claim every a: Int {
    every b: Int {
      times_hit(hits, a, b)
        == times_hit(old hits, a, b)
          + if a / tile_size == at and @puts_above(a, b) {
            times_before(old order, a, b)
          } else {
            0
          }
    }
  }

  (page, rows) = (@sieves[0].pages[at][..], @sieves[0].rows[..])
  start = u32(at * tile_size)
  cache.warm(page, tile_size / 8)  // A tile has one bit for each product.
  var passed = empty_tile(), kept_count: Size = 0, caught = Catch {}, from: Size = 0
  while from < order.size {
    invariant from <= order.size and is_swept(old order, order, start, from, kept_count, passed)

    var count: Size = 0
    end = min(from + 64, order.size)
    for next in from..end {
      invariant count <= next - from and is_swept(old order, order, start, next, kept_count, passed)
      invariant every a in start..start + tile_size {
        every b: Int {
          caught.times(count, a, b)
            == if @sieves[0].admits(a, b) {
              times_before((old order)[..next], a, b) - times_before((old order)[..from], a, b)
            } else {
              0
            }
        }
      }

      product = order[next]
      order[kept_count] = product
      kept_count += Int(product < start)
      var kept = copy passed
      sift(page, rows[product], edit kept)
      count = caught.add(count, product, kept)
      bits.include_if_in_page(edit passed, start, product)
    }

    @add_hits(at, caught, count, edit hits)
    from = end
  }

  kept_count
}

// The sweep has got to `next`. It has kept the products of earlier pages, and `passed` has those of
// this one.
spec fn is_swept(
  given: [u32],
  order: [u32],
  start: Int,
  next: Int,
  kept_count: Int,
  passed: Tile,
) -> Bool {
  0 <= kept_count <= next <= order.size
    and order.size == given.size
    and order[..kept_count] == given[..next].filter(p => p < start)
    and (every i in next..order.size { order[i] == given[i] })
    and every a in start..start + tile_size { holds(passed, a) == is_in(given[..next], a) }
}

// Returns the new count, which leaves out an empty tile.
inline fn Catch.add(edit self, count: Size, product: u32, tile: Tile) -> Size {
  require count < 64
  claim count <= result <= count + 1
  claim every a: Int {
    every b: Int {
      @times(result, a, b) == (old self).times(count, a, b) + Int(b == product and holds(tile, a))
    }
  }

  (@tiles[count], @products[count]) = (tile, product)
  count + Int(lanes_of(tile) != 0)
}

inline fn Comparer.add_hits(self, at: Size, caught: Catch, count: Size, edit hits: List<Hit>) {
  require count <= 64
  claim every a: Int {
    every b: Int {
      times_hit(hits, a, b)
        == times_hit(old hits, a, b)
          + if a / tile_size == at and @is_rival(a, b) and all_admit(@sieves[1..], a, b) {
            caught.times(count, a, b)
          } else {
            0
          }
    }
  }

  for k in 0..count {
    var kept = copy caught.tiles[k]
    @sift_from(1, caught.products[k], at, edit kept)
    @add_words(caught.products[k], at, kept, edit hits)
  }
}

inline fn Comparer.add_words(self, worse: u32, at: Size, kept: Tile, edit hits: List<Hit>) {
  claim every a: Int {
    every b: Int {
      times_hit(hits, a, b)
        == times_hit(old hits, a, b)
          + Int(b == worse and a / tile_size == at and holds(kept, a) and @is_rival(a, b))
    }
  }

  var lanes = lanes_of(kept)
  while lanes != 0 {
    invariant every a: Int {
      every b: Int {
        times_hit(hits, a, b)
          == times_hit(old hits, a, b) + Int(
            b == worse
              and a / tile_size == at
              and holds(kept, a)
              and @is_rival(a, b)
              and not has_bit32(lanes, a / 32 % 16)
          )
      }
    }

    word = @rivals_in(worse, at, kept, take_last_lane(edit lanes))
    if word.bits != 0 { hits.push(Hit { worse, word }) }
  }
}

// In order of price, a better product comes before a worse one just when it costs less, since at
// the same price it would come later.
pub proof fn cheaper_comes_before(prices: [Int], order: [u32], a: Int, b: Int) {
  require is_ascending(prices, order), 0 <= b < a < prices.size
  claim times_before(order, a, b) == Int(prices[a] < prices[b])
}

proof fn later_pages_can_go(order: [u32], end: u32, a: Int, b: Int) {
  require a < end, b < end
  claim times_before(order.filter(p => p < end), a, b) == times_before(order, a, b)
}

proof fn a_prefix_can_go(order: [u32], first: Int, a: Int, b: Int) {
  require 0 <= first <= order.size, not is_in(order[..first], a)
  claim times_before(order[first..], a, b) == times_before(order, a, b)

  if first < order.size { a_prefix_can_go(order[..order.size - 1], first, a, b) }
}
