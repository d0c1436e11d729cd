// Fetching a list in order takes a fraction of the time that missing each part of it at random
// does.

// Brings a list into this core's cache. `item_size` is in bytes.
pub inline fn warm<T: Any>(items: [T], item_size: Size) {
  require 0 < item_size <= 64

  for at in 0..items.size by 64 / item_size { items.prefetch(at) }
}
