// Sets of products as words of bits, where product p is bit p % 64 of word p / 64.
import masks

pub inline fn bit_of(product: Size) -> u64 { u64(1) << (product % 64) }

// Calls `visit` with each product whose bit is set in the word at position `word`.
pub inline fn each_in_word<E>(word: Size, bits: u64, visit: fn(Size) fails E) {
  var left = bits
  while left != 0 {
    visit(word * 64 + masks.first_set_bit(left))
    left = masks.clear_first_set_bit(left)
  }
}

// Returns the first position at which the two lists' words have a bit in common.
pub simd fn first_overlap(a: [u64], b: [u64]) -> Size? {
  require a.size == b.size

  for at in 0..a.size {
    if a[at] & b[at] != 0 { return at }
  }

  none
}
