// Puts the entries of all the shelves in the order of the report.
import sorted/numbers
import ./findings { Entry }

// One of a shelf's texts.
pub data Item { shelf: u32, number: u32 }

// Returns the shelves' items by price, and then by position, from the lowest.
pub fn merge<T: Any>(shelves: [T], entries_of: fn(T) -> [Entry]) -> List<Item> {
  var items = List<Item>(), top_price = 0, top_position = u32(0)
  for shelf, own in shelves {
    for entry in entries_of(own) {
      items.push(Item { shelf: u32(shelf), number: entry.number })
      (top_price, top_position) = (max(top_price, entry.price), max(top_position, entry.position))
    }
  }

  item_bits = items.size.bit_width()
  price_shift = item_bits + top_position.bit_width()
  if price_shift + top_price.bit_width() > 63 {
    places = shelves.flat_map(own => entries_of(own).map(entry => (entry.price, entry.position)))
    return places.sorted_indexes((a, b) => a < b).map(at => items[at])
  }

  // Everything fits in one word, and those sort much faster.
  var words = List<Int>()
  words.reserve(items.size)
  for own in shelves {
    for entry in entries_of(own) {
      words.push((entry.price << price_shift) | (Int(entry.position) << item_bits) | words.size)
    }
  }

  numbers.sort_ints(edit words)
  words.map(word => items[word & ((1 << item_bits) - 1)])
}
