// Sets of products as words of bits, where product p is bit p % 32 of word p / 32.

// One word of a set, with its position.
pub data Word { index: u32, bits: u32 }

// Vector code keeps a set as a row of tiles, each of which has the bits of 512 products.
pub type Tile = [u32; 16]

pub const tile_size = 512

pub inline fn bit_of(product: Size) -> u32 { u32(1) << (product % 32) }

// Returns the first of some of the word's products.
pub inline fn Word.first_of(self, bits: u32) -> u32 { @index * 32 + u32(bits.trailing_zeros()) }

// Calls `visit` with each product in the words.
pub inline fn each_in<E>(words: [Word], visit: fn(Size) fails E) {
  for word in words {
    var left = word.bits
    while left != 0 {
      visit(word.first_of(left))
      left &= left - 1
    }
  }
}

// This and the next three take the tile that the product is in.
pub spec fn holds(tile: Tile, product: Int) -> Bool {
  product >= 0 and has_bit32(tile[product / 32 % 16], product % 32)
}

pub inline fn has(tile: Tile, product: Size) -> Bool {
  claim result == holds(tile, product)

  tile[product / 32 % 16] & bit_of(product) != 0
}

pub inline fn include(edit tile: Tile, product: Size) {
  claim every p: Int {
    if p >= 0 and p / tile_size == product / tile_size {
      holds(tile, p) == (holds(old tile, p) or p == product)
    }
  }

  tile[product / 32 % 16] |= bit_of(product)
}

pub inline fn exclude(edit tile: Tile, product: Size) {
  tile[product / 32 % 16] &= ~bit_of(product)
}

pub inline fn empty_tile() -> Tile {
  claim every p: Int { not holds(result, p) }

  [0; 16]
}

pub inline fn include_all(edit tile: Tile, other: Tile) {
  claim every p: Int { holds(tile, p) == (holds(old tile, p) or holds(other, p)) }

  for lane in 0..16 { tile[lane] |= other[lane] }
}

pub inline fn keep_only(edit tile: Tile, other: Tile) {
  claim every p: Int { holds(tile, p) == (holds(old tile, p) and holds(other, p)) }

  for lane in 0..16 { tile[lane] &= other[lane] }
}
