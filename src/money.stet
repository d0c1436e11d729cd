// Amounts of money, which are whole cents everywhere but in the files and the report.
import ./decimals

pub type Cents = Int where it >= 0

type Amount = Decimal(2)

// Reads an amount such as 799 or 799.50. A fraction of a cent is refused, and never rounded.
pub inline fn read(text: [u8]) -> Cents? { Cents.of(try decimals.read_units<Amount>(text)) }

// This takes an i128 because the total of many amounts needn't fit in an Int.
pub fn show(cents: i128) -> Text {
  require cents >= 0

  "{cents / 100}.{Int(cents % 100).zero_pad(2)}"
}

expect read("799") == 79_900
expect read("0.5") == 50
expect read(each("1.005", "-1", "", "$5", "1,000", "92233720368547758.08")) is none
expect show(5) == "0.05"

test "an amount reads back as it's shown" (cents: Cents) { expect read(show(cents)) == cents }
