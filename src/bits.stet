// Sets of products as words of bits, where product p is bit p % 32 of word p / 32.
import masks

// One word of a set, with its position.
pub data Word { index: u32, bits: u32 }

pub spec fn Word.has(self, product: Int) -> Bool {
  product >= 0 and product / 32 == @index and has_bit32(@bits, product % 32)
}

// Vector code keeps a set as a row of tiles, each of which has the bits of 512 products.
pub type Tile = [u32; 16]

pub const tile_size = 512

pub inline fn bit_of(product: Size) -> u32 { u32(1) << (product % 32) }

// Returns the first of some of the word's products.
pub inline fn Word.first_of(self, bits: u32) -> u32 {
  claim if bits != 0 { result / 32 == @index and has_bit32(bits, result % 32) }

  @index * 32 + u32(bits.trailing_zeros())
}

pub inline fn Word.take_first(edit self) -> u32 {
  require @bits != 0
  claim @index == old @index and (old self).has(result)
  claim every p: Int { @has(p) == ((old self).has(p) and p != result) }

  first = @first_of(@bits)
  @bits &= @bits - 1
  first
}

pub inline fn Word.include(edit self, product: u32) {
  proved require product / 32 == @index
  claim @index == old @index and every p: Int { @has(p) == ((old self).has(p) or p == product) }

  @bits |= bit_of(product)
}

// Leaves out the products before `first`.
pub inline fn Word.from(self, first: u32) -> Word {
  claim result.index == @index
  claim every p: Int { result.has(p) == (@has(p) and p >= first) }

  too_early = (Int(first) - Int(@index) * 32).clamp(0, 32)
  Word { index: @index, bits: @bits & u32.wrap(u64.max_value() <<% too_early) }
}

// Calls `visit` with each product in the words.
pub inline fn each_in<E>(words: [Word], visit: fn(Size) fails E) {
  for word in words {
    var left = word
    while left.bits != 0 {
      invariant every p: Int {
        if left.has(p) { word.has(p) }
      }

      visit(left.take_first())
    }
  }
}

// This and the next three take the tile that the product is in.
pub spec fn holds(tile: Tile, product: Int) -> Bool {
  product >= 0 and has_bit32(tile[product / 32 % 16], product % 32)
}

pub inline fn has(tile: Tile, product: Size) -> Bool {
  claim result == holds(tile, product)

  tile[product / 32 % 16] & bit_of(product) != 0
}

pub inline fn include(edit tile: Tile, product: Size) {
  claim every p: Int {
    if p >= 0 and p / tile_size == product / tile_size {
      holds(tile, p) == (holds(old tile, p) or p == product)
    }
  }

  tile[product / 32 % 16] |= bit_of(product)
}

pub inline fn exclude(edit tile: Tile, product: Size) {
  tile[product / 32 % 16] &= ~bit_of(product)
}

pub inline fn empty_tile() -> Tile {
  claim every p: Int { not holds(result, p) }

  [0; 16]
}

pub inline fn include_all(edit tile: Tile, other: Tile) {
  claim every p: Int { holds(tile, p) == (holds(old tile, p) or holds(other, p)) }

  for lane in 0..16 { tile[lane] |= other[lane] }
}

pub inline fn keep_only(edit tile: Tile, other: Tile) {
  claim every p: Int { holds(tile, p) == (holds(old tile, p) and holds(other, p)) }

  for lane in 0..16 { tile[lane] &= other[lane] }
}

pub inline fn exclude_all(edit tile: Tile, other: Tile) {
  for lane in 0..16 { tile[lane] &= ~other[lane] }
}

// Returns a bit for each of the tile's words that has any products.
pub inline fn lanes_of(tile: Tile) -> u16 {
  claim every p: Int {
    if holds(tile, p) { has_bit32(result, p / 32 % 16) }
  }

  masks.bitmask_x16(lane => tile[lane] != 0)
}

pub inline fn take_last_lane(edit lanes: u16) -> Size {
  require lanes != 0
  claim result < 16 and has_bit32(old lanes, result)
  claim every k in 0..16 {
    has_bit32(lanes, k) == (has_bit32(old lanes, k) and k != result)
  }

  lane = lanes.bit_width() - 1
  lanes ^= u16(1) << lane
  lane
}

// Includes the product if it's in the page that begins at `start`, without a branch.
pub inline fn include_if_in_page(edit tile: Tile, start: u32, product: u32) {
  proved require start % tile_size == 0
  claim every p in start..start + tile_size {
    holds(tile, p) == (holds(old tile, p) or p == product)
  }

  // For a product of an earlier page this wraps around, and matches no lane.
  (own_lane, bit) = (product / 32 -% start / 32, bit_of(product))
  for lane in 0..16 {
    tile[lane] |= if u32(lane) == own_lane { bit } else { 0 }
  }
}
