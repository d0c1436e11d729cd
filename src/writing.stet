// Writes text into room that has already been made for it. Each call takes the position to write at
// and returns the next one, which keeps that in a register, as appending to a list wouldn't.

// A call may write over this many bytes past the position that it returns, so leave room for them.
pub const overrun = 128

pub inline fn put(text: [u8], edit room: [u8], at: Size) -> Size {
  room[at..at + text.size].copy_from(text)
  at + text.size
}

// Writes the first `size` bytes of `source`. That's `usual` at the most for nearly all calls, and
// it's quicker to copy that many every time, in a few vector moves.
pub inline fn put_first<usual>(size: Size, source: [u8], edit room: [u8], at: Size) -> Size {
  if size > usual or source.size < usual { return put(source[..size], edit room, at) }
  room[at..at + usual].copy_from(source[..usual])
  at + size
}

// Text in a list that's longer than it, so that there's room for more.
pub type Draft { bytes: List<u8>, pub readonly size: Size }

pub fn Draft.new(expected_size: Size) -> Draft {
  Draft { bytes: List.filled(expected_size + overrun, 0), size: 0 }
}

// Has `write` add up to `most` bytes at a position, and return the position after them.
pub inline fn Draft.add(edit self, most: Size, write: fn(edit [u8], Size) -> Size) {
  if @size + most + overrun > @bytes.size { @make_room(most) }
  @size = write(edit @bytes, @size)
}

fn Draft.make_room(edit self, most: Size) {
  more = most + overrun + @bytes.size / 4
  @bytes.reserve_exact(more)
  @bytes.grow_by(more, 0)
}

pub fn Draft.add_text(edit self, text: [u8]) {
  @add(text.size, (edit room, at) => put(text, edit room, at))
}

pub fn Draft.text(self) -> [u8] { @bytes[..@size] }

pub fn Draft.drop_first(edit self, count: Size) {
  @bytes.copy_items(count, 0, @size - count)
  @size -= count
}

// Texts that are each found by a small handle. One starts at 8 times its handle, with its size.
pub type Snippets { draft: Draft }

const header_size = 4

pub fn Snippets.new(count: Size, usual_size: Size) -> Snippets {
  Snippets { draft: Draft(count * (usual_size + header_size + 4)) }
}

// Adds a text as `Draft.add` does, and returns its handle.
pub inline fn Snippets.add(edit self, most: Size, write: fn(edit [u8], Size) -> Size) -> u32 {
  handle = u32(@draft.size / 8)
  @draft.add(most + header_size + 7, (edit room, start) => {
    end = write(edit room, start + header_size)
    room.store_le32(start, u32(end - start - header_size))
    (end + 7) & ~7
  })

  handle
}

pub inline fn Snippets.size_of(self, handle: u32) -> Size {
  @draft.bytes.load_le32(Int(handle) * 8)
}

pub inline fn Snippets.put<usual>(self, handle: u32, edit room: [u8], at: Size) -> Size {
  put_first<usual>(@size_of(handle), @draft.bytes[Int(handle) * 8 + header_size..], edit room, at)
}

// Fetches what `put` will read.
pub inline fn Snippets.prefetch<usual>(self, handle: u32) {
  for offset in 0..=usual by 64 { @draft.bytes.prefetch(Int(handle) * 8 + offset) }
}

// A view of snippets that shows the same number of bytes for each.
pub type Windows { bytes: [u8] }

pub const window_size = 64

pub fn Snippets.windows(self) -> Windows { Windows { bytes: @draft.bytes } }

// Returns the bytes that a text starts with, and its size.
pub inline fn Windows.get(self, handle: u32) -> ([u8], Size) {
  whole = @bytes[Int(handle) * 8..Int(handle) * 8 + header_size + window_size]
  (whole[header_size..], whole.load_le32(0))
}

pub inline fn Windows.prefetch(self, handle: u32) {
  @bytes.prefetch(Int(handle) * 8)
  @bytes.prefetch(Int(handle) * 8 + 64)
}
