// Sets of products as words of bits, where product p is bit p % 32 of word p / 32.

// One word of a set, with its position.
pub data Word { index: u32, bits: u32 }

// Vector code keeps a set as a row of tiles, each of which has the bits of 512 products.
pub type Tile = [u32; 16]

pub const tile_size = 512

pub inline fn bit_of(product: Size) -> u32 { u32(1) << (product % 32) }

// Returns the first of some of the word's products.
pub inline fn Word.first_of(self, bits: u32) -> u32 { @index * 32 + u32(bits.trailing_zeros()) }

// Calls `visit` with each product in the words.
pub inline fn each_in<E>(words: [Word], visit: fn(Size) fails E) {
  for word in words {
    var left = word.bits
    while left != 0 {
      visit(word.first_of(left))
      left &= left - 1
    }
  }
}

// Each of these takes the tile that the product is in.
pub inline fn has(tile: Tile, product: Size) -> Bool {
  tile[product / 32 % 16] & bit_of(product) != 0
}

pub inline fn include(edit tile: Tile, product: Size) { tile[product / 32 % 16] |= bit_of(product) }

pub inline fn exclude(edit tile: Tile, product: Size) {
  tile[product / 32 % 16] &= ~bit_of(product)
}
