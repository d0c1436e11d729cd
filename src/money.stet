// Amounts of money, which are whole cents everywhere but in the files and the report.
import ./decimals

pub type Cents = Int where it >= 0

type Amount = Decimal(2)

// For the message that refuses an amount.
pub const rule =
  "An amount is just digits, with at most one point, and never exactly three digits after it"

const decimal_digits = ascii_set("0123456789")

// Reads an amount such as 799 or 799.50. A fraction of a cent is refused, and never rounded.
pub inline fn read(text: [u8]) -> Cents? {
  // There's no sign or exponent, and no point that could stand for thousands.
  claim if result is not none {
    every at, byte in text {
      byte.is_digit() or (byte == '.' and text[at + 1..].size != 3 and not text[..at].has('.'))
    }
  }

  point = text.skip(0, decimal_digits)
  if point < text.size {
    places = text[point + 1..]
    if text[point] != '.' or places.size == 3 or not places.all(byte => byte.is_digit()) {
      return none
    }
  }

  Cents.of(try decimals.read_units<Amount>(text))
}

// This takes an i128 because the total of many amounts needn't fit in an Int.
pub fn show(cents: i128) -> Text {
  require cents >= 0

  "{cents / 100}.{Int(cents % 100).zero_pad(2)}"
}

// The size of the largest amount when it's shown.
pub const longest = 20

// 1/100 with 20 binary places, and 1/10 with 10, rounded up. Multiplying by one and dropping those
// places divides exactly, for any number of four digits and of two digits respectively.
const hundredth = u64((1 << 20) / 100 + 1)
const tenth = u64((1 << 10) / 10 + 1)

const zeros_and_point = "00000.00".bytes.load_le64(0)

// Writes what `show` returns, as `writing.put` would.
pub inline fn put(cents: Cents, edit room: [u8], at: Size) -> Size {
  if cents >= 10_000_000 { return put_large(cents, edit room, at) }

  // Up to 99999.99, the text fits in one word, with its first digit in the lowest byte. The eight
  // digits are split into two fields of four, then four of two, and then eight of one. One product
  // divides all the fields at once, and the mask drops the fractions that are shifted in between.
  halves = u64(cents / 10_000) | (u64(cents % 10_000) << 32)
  hundreds = ((halves * hundredth) >> 20) & 0x7f_0000_007f
  quarters = hundreds | ((halves - 100 * hundreds) << 16)
  tens = ((quarters * tenth) >> 10) & 0x000f_000f_000f_000f
  digits = tens | ((quarters - 10 * tens) << 8)

  // The first digit is always 0, so the dollars move over it and leave a byte for the point. Their
  // last digit is shown even if it's 0.
  dollars = (digits >> 8) & 0xff_ffff_ffff
  leading_zeros = (dollars | (1 << 32)).trailing_zeros() / 8
  text = dollars | (digits & (0xffff << 48)) | zeros_and_point
  room.store_le64(at, text >> (8 * leading_zeros))
  at + 8 - leading_zeros
}

fn put_large(cents: Cents, edit room: [u8], at: Size) -> Size {
  end = at + u64(cents).ilog10() + 2
  var left = cents
  for place in reverse at..end {
    room[place] = if place == end - 3 { '.' } else { u8('0' + left % 10) }
    if place != end - 3 { left /= 10 }
  }

  end
}

expect read("799") == 79_900
expect read("0.5") == 50
expect read(each("1.005", "-1", "", "$5", "1,000", "92233720368547758.08")) is none
expect show(5) == "0.05"

test "an amount reads back as it's shown" (cents: Cents) { expect read(show(cents)) == cents }

test "an amount is written as it's shown" (bits: u64, shift: u8) {
  for cents in [Int(bits >> (1 + shift % 63)), Int(bits % 10_000_000), 9_999_999, 10_000_000] {
    var room = [u8(0); 1 + longest]
    end = put(cents, edit room, 1)
    expect room[1..end] == show(cents).bytes
  }
}
