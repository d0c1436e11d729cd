// Reads a large CSV file a slab at a time on all cores, so that it's never in memory all at once.
// This is only a shortcut. It gives up at anything odd, and the caller then reads the file whole,
// which is also what finds the first mistake and its line.
import cores
import io
import ./sheet { Mistake }

// A slab and its cells fit in a core's cache. Tests pass a smaller size.
pub const usual_size = 128 * 1024

// A slab is read with this much more, to reach the end of its last line.
const margin = 4096

type GivenUp {}

// Calls `read` with each slab, as a sheet that has the file's header and some of its lines.
//
// A cut could fall inside a quoted cell. But the first slab starts at a row, and so does the one
// after any that leaves no quote open, so if none has a mistake then every cut was between rows.
pub fn map<R: Copy + Owned>(
  path: Path,
  size: Size,
  read: pure fn(Str) -> R fails Mistake,
) -> List<R>? {
  require size > 0

  {
    // A pipe can only be read once, so it mustn't be opened here.
    stat = try io.stat(path)
    if stat.kind is not :file or stat.size <= size { return none }
    file = io.open(path)
    file.fail_if_changed(() => {
      file_size = file.size()
      start = file.read_exact(0, min(file_size, size + margin)) else fail GivenUp {}
      header = start[..sheet.header_size(start)]
      if header.size == start.size { fail GivenUp {} }
      offsets =
        List.filled_by((file_size - header.size).ceil_div(size), k => header.size + k * size)
      cores.map(offsets, offset => read_slab(file, file_size, header, offset, size, read))
    })
  } catch _ {
    none
  }
}

// The slab has the lines that start in the `size` bytes from `offset`.
fn read_slab<R: Owned>(
  file: io.File,
  file_size: Size,
  header: [u8],
  offset: Size,
  size: Size,
  read: pure fn(Str) -> R fails Mistake,
) -> R {
  // It's read from one byte earlier, to see whether a line starts right at the offset.
  wanted = min(size + margin, file_size - offset + 1)
  var buffer = List.filled(header.size + wanted, u8(0))
  if file.read_at(offset - 1, edit buffer[header.size..]) != wanted { fail GivenUp {} }
  start = next_line(buffer, header.size)
  end = next_line(buffer, min(header.size + size, buffer.size))
  if end == buffer.size and offset - 1 + wanted < file_size { fail GivenUp {} }
  buffer[start - header.size..start].copy_from(header)
  read(buffer[start - header.size..end].utf8() else fail GivenUp {})
}

fn next_line(bytes: [u8], from: Size) -> Size {
  min(from + bytes[from..].find_or_end('\n') + 1, bytes.size)
}
