// Sorts positions by a number that each one has, such as a price.
import sorted/numbers

// Returns the positions from the least key to the greatest. Of two with one key, the earlier is
// first.
pub fn ascending(keys: [Int]) -> List<u32> {
  (low, high) = span_of(keys)
  position_bits = keys.size.bit_width()
  if position_bits > 31 or i128(high) - i128(low) >= i128(1 << (32 - position_bits)) {
    var order = List.filled_by(keys.size, position => u32(position))
    order.sort_by_int(position => keys[position])
    return order
  }

  // A key and its position fit in one word, and those sort much faster.
  var words = List.filled_by(keys.size, at => u32((keys[at] - low) << position_bits | at))
  numbers.sort_u32s(edit words)
  for edit word in words { word &= (u32(1) << position_bits) - 1 }
  words
}

simd fn span_of(keys: [Int]) -> (Int, Int) {
  var low = keys.first() else 0, high = low
  for key in keys { (low, high) = (min(low, key), max(high, key)) }
  (low, high)
}

test "the order is that of a stable sort" (keys: List<Int>, divisor: u64) {
  near = keys.map(key => key >> Int(divisor % 64))
  expect ascending(near) == List.filled_by(near.size, at => u32(at)).sorted_by(at => near[at])
}
