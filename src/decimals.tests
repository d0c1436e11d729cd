type Hundredths = Decimal(2)
type Millionths = Decimal(6)

fn expect_plain_answer(text: [u8]) {
  expect read_units<Hundredths>(text) == Hundredths.read(text.utf8_lossy())?.units
  expect read_units<Millionths>(text) == Millionths.read(text.utf8_lossy())?.units
}

test "the shortcut reads what the library does" (picks: List<u8>) {
  alphabet = "0123456789012345678900..../:-+e \u{0}é".bytes
  expect_plain_answer(picks.first_items(10).map(pick => alphabet[Int(pick) % alphabet.size]))
}

test "a number with any byte in any place is read as the library reads it" {
  var text = copy each("7", "12.5", "12345678", "12345.67", ".1234567", "1234567.").bytes
  for at in 0..text.size {
    kept = text[at]
    for byte in 0..256 {
      text[at] = u8(byte)
      expect_plain_answer(text)
    }

    text[at] = kept
  }
}
