// Sorts positions by a number that each one has, such as a price.
import sorted/numbers

pub spec fn is_rising(values: [Int]) -> Bool {
  every j in 0..values.size {
    every i in 0..j { values[i] < values[j] }
  }
}

// Returns the different values in order.
pub fn rising(take values: List<Int>) -> List<Int> {
  claim is_rising(result)
  claim every value in values { result.has(value) }
  claim every value in result { values.has(value) }

  var found = values
  found.sort_by_int(value => value)
  found.dedup()
  found
}

// Returns the positions from the least key to the greatest. Of two with one key, the earlier is
// first.
pub fn ascending(keys: [Int]) -> List<u32> {
  (low, high) = span_of(keys)
  position_bits = keys.size.bit_width()
  if position_bits > 31 or i128(high) - i128(low) >= i128(1 << (32 - position_bits)) {
    var order = List.filled_by(keys.size, position => u32(position))
    order.sort_by_int(position => keys[position])
    return order
  }

  // A key and its position fit in one word, and those sort much faster.
  var words = List.filled_by(keys.size, at => u32((keys[at] - low) << position_bits | at))
  numbers.sort_u32s(edit words)
  for edit word in words { word &= (u32(1) << position_bits) - 1 }
  words
}

// Filters without a branch, for a test that the processor can't guess.
pub inline fn kept_where(positions: [u32], keep: fn(u32) -> Bool) -> List<u32> {
  var kept = copy positions, count: Size = 0
  for position in positions {
    kept[count] = position
    count += Int(keep(position))
  }

  kept.truncate(count)
  kept
}

simd fn span_of(keys: [Int]) -> (Int, Int) {
  var low = keys.first() else 0, high = low
  for key in keys { (low, high) = (min(low, key), max(high, key)) }
  (low, high)
}

test "the order is that of a stable sort" (keys: List<Int>, divisor: u64) {
  near = keys.map(key => key >> Int(divisor % 64))
  expect ascending(near) == List.filled_by(near.size, at => u32(at)).sorted_by(at => near[at])
}
