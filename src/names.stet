// Short texts that are stored end to end, and numbered in the order that they were added.
import ./cache
import ./writing

pub type Names { bytes: List<u8> = [], starts: List<Size> = [0], pub readonly longest: Size = 0 }

pub fn Names.new() -> Names { Names {} }

// Returns no names, with just the room to add these.
pub fn Names.with_room_for(parts: [Names]) -> Names {
  var names = Names {}
  names.bytes.reserve_exact(parts.sum(part => Int(part.bytes.size)))
  names.starts.reserve_exact(parts.sum(part => Int(part.size())))
  names
}

pub inline fn Names.size(self) -> Size { @starts.size - 1 }

pub inline fn Names.get(self, number: Size) -> [u8] { @bytes[@starts[number]..@starts[number + 1]] }

pub inline fn Names.push(edit self, name: [u8]) {
  @longest = max(@longest, name.size)
  @bytes.extend(name)
  @starts.push(@bytes.size)
}

pub fn Names.extend(edit self, more: Names) {
  offset = @bytes.size
  @longest = max(@longest, more.longest)
  @bytes.extend(more.bytes)
  for start in more.starts[1..] { @starts.push(offset + start) }
}

pub fn Names.mean_size(self) -> Size { @starts[@size()] / max(@size(), 1) }

pub fn Names.warm(self) {
  cache.warm(@bytes, cache.u8_size)
  cache.warm(@starts, cache.int_size)
}

const usual_size = 32

// Lets `put` take its shortcut for the last names too. No more can be added after this.
pub fn Names.pad(edit self) {
  @bytes.extend([u8(0); usual_size])
  @shrink_to_fit()
}

pub fn Names.shrink_to_fit(edit self) {
  @bytes.shrink_to_fit()
  @starts.shrink_to_fit()
}

// Writes a name as `writing.put` would.
pub inline fn Names.put(self, number: Size, edit room: [u8], at: Size) -> Size {
  start = @starts[number]
  writing.put_first<usual_size>(@starts[number + 1] - start, @bytes[start..], edit room, at)
}

// Two words that hold the whole of a name of up to 15 bytes, with its size in the top byte. For a
// longer name, the second word is a hash.
data Digest { head: u64, tail: u64 }

const max_whole_size = 15

inline fn mix(a: u64, b: u64) -> u64 {
  (x, y) = (a ^ 0x243f_6a88_85a3_08d3, b ^ 0x9e37_79b9_7f4a_7c15)
  x.mul_high(y) ^ (x *% y)
}

inline fn digest_of(name: [u8]) -> Digest {
  head = name.load_le64_padded()
  if name.size <= 8 { return Digest { head, tail: u64(name.size) << 56 } }
  var tail = name.load_le64(name.size - 8)
  if name.size <= max_whole_size {
    return Digest { head, tail: (tail >> (8 * (16 - name.size))) | (u64(name.size) << 56) }
  }

  for at in 8..name.size - 8 by 8 { tail = mix(name.load_le64(at), tail) }
  Digest { head, tail: tail | (0xff << 56) }
}

// Names that all differ, with a hash table to find their numbers. A slot holds a number plus one,
// or 0 if it's empty, and at least half of them are.
pub type Dictionary { pub readonly names: Names, digests: List<Digest>, slots: List<u32> }

pub fn Dictionary.new(expected: [Names] = []) -> Dictionary {
  count = max(expected.sum(part => Int(part.size())), 15)
  var digests = List<Digest>()
  digests.reserve_exact(count)
  Dictionary {
    names: Names.with_room_for(expected),
    digests,
    slots: List.filled(2 << count.bit_width(), 0),
  }
}

inline fn Dictionary.first_slot(self, digest: Digest) -> Size {
  Int(mix(digest.head, digest.tail) & u64(@slots.size - 1))
}

// Returns the name's slot, or the empty one where it would go.
inline fn Dictionary.slot_of(self, name: [u8], digest: Digest) -> Size {
  var slot = @first_slot(digest)
  loop {
    if @slots[slot] == 0 { return slot }
    number = @slots[slot] - 1
    if @digests[number] == digest and (name.size <= max_whole_size or @names.get(number) == name) {
      return slot
    }

    slot = (slot + 1) & (@slots.size - 1)
  }
}

pub inline fn Dictionary.find(self, name: [u8]) -> u32? {
  entry = @slots[@slot_of(name, digest_of(name))]
  if entry == 0 { none } else { entry - 1 }
}

// A search in a large dictionary misses the cache twice. To hide that, call `prefetch_slot` well
// before it, and `prefetch_entry` in between. That returns the name's likely number, or -1.
pub inline fn Dictionary.prefetch_slot(self, name: [u8]) {
  @slots.prefetch(@first_slot(digest_of(name)))
}

pub inline fn Dictionary.prefetch_entry(self, name: [u8]) -> Int {
  number = Int(@slots[@first_slot(digest_of(name))]) - 1
  @digests.prefetch(number)
  number
}

// Returns the name's number, which is the next one if the name is new.
pub inline fn Dictionary.add(edit self, name: [u8]) -> u32 {
  digest = digest_of(name)
  slot = @slot_of(name, digest)
  if @slots[slot] != 0 { return @slots[slot] - 1 }
  @names.push(name)
  @digests.push(digest)
  @slots[slot] = u32(@digests.size)
  if @digests.size * 2 > @slots.size { @grow() }
  u32(@digests.size - 1)
}

fn Dictionary.grow(edit self) {
  @slots = List.filled(@slots.size * 4, 0)
  for number, digest in @digests {
    @slots[@slot_of(@names.get(number), digest)] = u32(number + 1)
  }
}

test "a dictionary numbers names as a Map would" (shapes: List<(u8, u8, u8)>) {
  var dictionary = Dictionary(), plain = Map<List<u8>, Int>()
  for (size, at, byte) in shapes {
    // These names are all zeros but for one byte, so they're easy to confuse.
    name = List.filled_by(size % 40, k => if k == at % 40 { byte % 3 } else { 0 })
    expect dictionary.find(name).map(number => Int(number)) == plain.get(name)
    number = dictionary.add(name)
    expect number == plain.get_or_insert(name, plain.size)
    expect dictionary.names.get(number) == name
  }
}
