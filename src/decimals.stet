// Reads decimal numbers, and takes a shortcut for the short and unsigned ones that fill most cells.

const each_byte: u64 = 0x0101_0101_0101_0101
const powers_of_ten: [Int; 7] = [1, 10, 100, 1000, 10_000, 100_000, 1_000_000]

// Returns the number in units of its last decimal place, or none where `Decimal.read` would.
pub inline fn read_units<D: Decimal>(text: [u8]) -> Int? {
  if read_short(text, D.places) is some(units) { return units }
  read_any<D>(text)
}

fn read_any<D: Decimal>(text: [u8]) -> Int? { (try D.read(try text.utf8())).units }

// Sets some bit of each byte that's above 9, and perhaps of later ones too.
inline fn above_nine(bytes: u64) -> u64 {
  (bytes | (bytes +% (6 * each_byte))) & (0xf0 * each_byte)
}

// Reads up to eight digits, or seven and a point, all at once. Returns none for anything else.
inline fn read_short(text: [u8], places: Int) -> Int? {
  if not (1 <= text.size <= 8) { return none }

  // The last digit goes in the top byte, and zeros come before the first.
  var digits = (text.load_le64_padded() ^ ('0' * each_byte)) <<% (64 - 8 * text.size)
  var missing_places = places
  if above_nine(digits) != 0 {
    point = above_nine(digits).trailing_zeros() / 8
    before = digits & ((u64(1) << (8 * point)) - 1)
    if (digits >> (8 * point)) & 0xff != '.' ^ '0' or text.size == 1 { return none }
    digits = (digits & (~u64(0xff) <<% (8 * point))) | (before << 8)
    missing_places -= 7 - point
    if above_nine(digits) != 0 or missing_places < 0 { return none }
  }

  // Each step joins neighbors, and what overflows is masked off or shifted out.
  digits = ((digits *% (10 << 8 | 1)) >> 8) & 0x00ff_00ff_00ff_00ff
  digits = ((digits *% (100 << 16 | 1)) >> 16) & 0x0000_ffff_0000_ffff
  Int((digits *% (10_000 << 32 | 1)) >> 32) * powers_of_ten[missing_places]
}
