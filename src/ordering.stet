// Sorts positions by a number that each one has, such as a price.
import sorted/numbers

pub spec fn is_rising(values: [Int]) -> Bool {
  every j in 0..values.size {
    every i in 0..j { values[i] < values[j] }
  }
}

// Returns the different values in order.
pub fn rising(take values: List<Int>) -> List<Int> {
  claim is_rising(result)
  claim every value in values { result.has(value) }
  claim every value in result { values.has(value) }

  var found = values
  found.sort_by_int(value => value)
  found.dedup()
  found
}

// Of two positions with one key, the earlier comes first.
pub spec fn comes_before(keys: [Int], a: Int, b: Int) -> Bool {
  0 <= a < keys.size
    and 0 <= b < keys.size
    and (keys[a] < keys[b] or (keys[a] == keys[b] and a < b))
}

pub spec fn is_in_order(keys: [Int], positions: [u32]) -> Bool {
  (every position in positions { position < keys.size }) and every j in 0..positions.size {
    every i in 0..j { comes_before(keys, positions[i], positions[j]) }
  }
}

pub spec fn is_in(order: [u32], p: Int) -> Bool {
  any position in order { position == p }
}

// `order` has each number below `count` once.
pub spec fn is_permutation_of(count: Int, order: [u32]) -> Bool {
  order.size == count
    and order.all_distinct(position => position)
    and (every position in order { position < count })
    and every p in 0..count { is_in(order, p) }
}

pub fn has_each_once(order: [u32]) -> Bool {
  claim if result { is_permutation_of(order.size, order) }

  var is_seen = List.filled(order.size, false)
  for position in order {
    if position >= order.size or is_seen[position] { return false }
    is_seen[position] = true
  }

  proof pigeonhole_in_range(order, position => position, 0, order.size)
  true
}

// `order` has each position of `keys`, from the least key to the greatest.
pub spec fn is_ascending(keys: [Int], order: [u32]) -> Bool {
  is_permutation_of(keys.size, order) and is_in_order(keys, order)
}

pub fn ascending(keys: [Int]) -> List<u32> {
  claim is_ascending(keys, result)

  (low, high) = span_of(keys)
  position_bits = keys.size.bit_width()
  if position_bits > 31 or i128(high) - i128(low) >= i128(1 << (32 - position_bits)) {
    return ascending_by_key(keys)
  }

  ascending_by_word(keys, low, position_bits)
}

fn ascending_by_key(keys: [Int]) -> List<u32> {
  claim is_ascending(keys, result)

  var order = List.filled_by(keys.size, position => u32(position))
  order.sort_by_int(position => keys[position])
  order
}

// A key and its position fit in one word, and those sort much faster.
fn ascending_by_word(keys: [Int], low: Int, position_bits: Int) -> List<u32> {
  require 0 <= position_bits <= 31, keys.size <= 1 << position_bits
  proved require every key in keys { low <= key }
  claim is_ascending(keys, result)

  var words = List.filled_by(keys.size, at => packed(keys[at] - low, at, position_bits))
  spec unsorted = words
  prove every i, word in unsorted { position_in(word, position_bits) == i }
  numbers.sort_u32s(edit words)
  spec sorted = words
  proof permutation_has_same_items(sorted, unsorted)
  proof permutation_distinct(sorted, unsorted, word => word)
  prove every j in 0..sorted.size {
    every i in 0..j { sorted[i] < sorted[j] }
  }

  prove every word in sorted {
    position_in(word, position_bits) < keys.size
      and word >> position_bits == keys[position_in(word, position_bits)] - low
  }

  for edit word in words { word = position_in(word, position_bits) }
  prove words.size == sorted.size
    and every i, word in sorted { words[i] == position_in(word, position_bits) }
  prove every j in 0..words.size {
    every i in 0..j { comes_before(keys, words[i], words[j]) }
  } by {
    words_sort_by_key(sorted[i], sorted[j], position_bits)
  }

  words
}

inline fn packed(key: Int, position: Size, position_bits: Int) -> u32 {
  proved require 0 <= position_bits <= 31, key >= 0, position < 1 << position_bits
  claim result >> position_bits == key and position_in(result, position_bits) == position

  u32(key << position_bits | position)
}

inline fn position_in(word: u32, position_bits: Int) -> u32 {
  word & ((u32(1) << position_bits) - 1)
}

proof fn words_sort_by_key(a: u32, b: u32, bits: Int) {
  require 0 <= bits <= 31, a < b
  claim a >> bits < b >> bits
    or (a >> bits == b >> bits and position_in(a, bits) < position_in(b, bits))
}

// Filters without a branch, for a test that the processor can't guess.
pub inline fn kept_where(positions: [u32], keep: fn(u32) -> Bool) -> List<u32> {
  claim result == positions.filter(position => keep(position))

  var kept = copy positions, count: Size = 0
  for position in positions {
    kept[count] = position
    count += Int(keep(position))
  }

  kept.truncate(count)
  kept
}

simd fn span_of(keys: [Int]) -> (Int, Int) {
  claim every key in keys { result.0 <= key <= result.1 }

  var low = keys.first() else 0, high = low
  for key in keys { (low, high) = (min(low, key), max(high, key)) }
  (low, high)
}

test "the order is that of a stable sort" (keys: List<Int>, divisor: u64) {
  near = keys.map(key => key >> Int(divisor % 64))
  expect ascending(near) == List.filled_by(near.size, at => u32(at)).sorted_by(at => near[at])
}

test has_each_once {
  []        => true
  [2, 0, 1] => true
  [1, 1, 0] => false
  [0, 2]    => false
}
