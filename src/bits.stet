// Sets of products as words of bits, where product p is bit p % 32 of word p / 32.

// One word of a set, with its position.
pub data Word { index: u32, bits: u32 }

pub inline fn bit_of(product: Size) -> u32 { u32(1) << (product % 32) }

// Returns the first of some of the word's products.
pub inline fn Word.first_of(self, bits: u32) -> u32 { @index * 32 + u32(bits.trailing_zeros()) }

// Calls `visit` with each product in the words.
pub inline fn each_in<E>(words: [Word], visit: fn(Size) fails E) {
  for word in words {
    var left = word.bits
    while left != 0 {
      visit(word.first_of(left))
      left &= left - 1
    }
  }
}

// Returns the first position at which the two lists' words have a bit in common.
pub simd fn first_overlap(a: [u32], b: [u32]) -> Size? {
  require a.size == b.size

  for at in 0..a.size {
    if a[at] & b[at] != 0 { return at }
  }

  none
}
