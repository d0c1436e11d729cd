// Fetching a list in order takes a fraction of the time that missing each part of it at random
// does.

// The processor fetches this many bytes at a time.
const line_size = 64

// The bytes that a number takes in a list or a record.
pub const u8_size = 1
pub const u16_size = 2
pub const u32_size = 4
pub const int_size = 8

// Brings a list into this core's cache, by asking for one item of each line. `item_size` is in
// bytes, and a wrong one only costs time.
pub inline fn warm<T: Any>(items: [T], item_size: Size) {
  require 0 < item_size <= line_size

  for at in 0..items.size by line_size / item_size { items.prefetch(at) }
}
