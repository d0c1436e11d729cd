// Puts the entries of all the shelves in the order of the report.
import sorted/numbers
import ./cache
import ./money { Cents }

// Says where something goes in the report, which is by price, and then by the product's position
// among all the products.
pub data Entry { price: Int, position: u32, subject: u32 }

const entry_size = cache.int_size + 2 * cache.u32_size

// The subject of an entry, and whose it is.
pub data Item { shelf: u32, subject: u32 }

// The bands only share out the work, so they needn't be equal. This many samples for each make them
// near enough, and are much quicker to sort than all the prices.
const samples_per_band = 16

// Cuts all prices into bands, whose entries can be merged separately. Returns the price at which
// each band but the first starts, so that about `size` of the given prices are in each.
pub fn band_starts(shelves: [[Cents]], size: Size) -> List<Int> {
  step = max(size / samples_per_band, 1)
  var samples = List<Int>()
  for prices in shelves {
    for at in step / 2..prices.size by step { samples.push(prices[at]) }
  }

  samples.sort()
  List.filled_by(
    max(samples.size - 1, 0) / samples_per_band,
    band => samples[samples_per_band * (band + 1)],
  )
}

// One shelf's entries in order. Those of band k are `entries[cuts[k]..cuts[k + 1]]`.
pub type Listing { entries: List<Entry>, cuts: List<Size> }

pub fn Listing.new(take entries: List<Entry>, band_starts: [Int]) -> Listing {
  var cuts: List<Size> = [0]
  for start in band_starts {
    cuts.push(entries.partition_point(entry => entry.price < start))
  }

  cuts.push(entries.size)
  Listing { entries, cuts }
}

pub fn Listing.band(self, band: Size) -> [Entry] { @entries[@cuts[band]..@cuts[band + 1]] }

// Returns the shelves' items by price, and then by position, from the lowest.
pub fn merge(shelves: [[Entry]]) -> List<Item> {
  for own in shelves { cache.warm(own, entry_size) }
  count = shelves.sum(own => Int(own.size))
  var entries = List<Entry>(), items = List<Item>()
  entries.reserve(count)
  items.reserve(count)
  for shelf, own in shelves {
    entries.extend(own)
    for entry in own {
      items.push(Item { shelf: u32(shelf), subject: entry.subject })
    }
  }

  var low = entries.first()?.price else 0, high = low, top_position = u32(0)
  for entry in entries {
    (low, high) = (min(low, entry.price), max(high, entry.price))
    top_position = max(top_position, entry.position)
  }

  item_bits = items.size.bit_width()
  price_shift = item_bits + top_position.bit_width()
  if price_shift + (high - low).bit_width() > 63 {
    order = entries.sorted_indexes((a, b) => (a.price, a.position) < (b.price, b.position))
    return order.map(at => items[at])
  }

  // Everything fits in one word, and those sort much faster.
  var words = List.filled_by(entries.size, at => {
    ((entries[at].price - low) << price_shift) | (Int(entries[at].position) << item_bits) | at
  })

  numbers.sort_ints(edit words)
  words.map(word => items[word & ((1 << item_bits) - 1)])
}
