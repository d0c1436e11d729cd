// Puts the entries of all the shelves in the order of the report.
import sorted/numbers
import ./findings { Entry }

// The subject of an entry, and whose it is.
pub data Item { shelf: u32, subject: u32 }

// Prices from `low` to `high`, both included.
pub data Band { low: Int, high: Int }

// Cuts all prices into bands with about `size` entries in each, which can be merged separately.
pub fn bands(shelves: [[Entry]], size: Size) -> List<Band> {
  step = max(size / 16, 1)
  var samples = List<Int>()
  for entries in shelves {
    for at in step - 1..entries.size by step { samples.push(entries[at].price) }
  }

  samples.sort()
  var found = List<Band>(), low = 0
  for at in 16..samples.size by 16 {
    if samples[at] == low { continue }
    found.push(Band { low, high: samples[at] - 1 })
    low = samples[at]
  }

  found.push(Band { low, high: Int.max_value() })
  found
}

// Returns the shelves' items in a band by price, and then by position, from the lowest.
pub fn merge(shelves: [[Entry]], band: Band) -> List<Item> {
  var entries = List<Entry>(), items = List<Item>(), top_price = band.low, top_position = u32(0)
  for shelf, own in shelves {
    start = own.partition_point(entry => entry.price < band.low)
    for entry in own[start..] {
      if entry.price > band.high { break }
      entries.push(entry)
      items.push(Item { shelf: u32(shelf), subject: entry.subject })
      (top_price, top_position) = (max(top_price, entry.price), max(top_position, entry.position))
    }
  }

  item_bits = items.size.bit_width()
  price_shift = item_bits + top_position.bit_width()
  if price_shift + (top_price - band.low).bit_width() > 63 {
    order = entries.sorted_indexes((a, b) => (a.price, a.position) < (b.price, b.position))
    return order.map(at => items[at])
  }

  // Everything fits in one word, and those sort much faster.
  var words = List.filled_by(entries.size, at => {
    ((entries[at].price - band.low) << price_shift) | (Int(entries[at].position) << item_bits) | at
  })

  numbers.sort_ints(edit words)
  words.map(word => items[word & ((1 << item_bits) - 1)])
}
