// Puts the report's lines together from the shelves' texts, and passes them on in large blocks.
import io
import ./bits { each_in }
import ./findings { Findings }
import ./merging { Item }

// A block stays in the core's cache until it has been written. The kernel takes whole blocks of a
// power of two the fastest.
const block_size = 256 * 1024

// The texts were written by other cores, so each is fetched this many lines before it's needed.
const lookahead = 16

// The pairs are looked up about this many at a time.
const batch_size = 1024

pub type Printer { pending: List<u8> = [] }

pub fn Printer.new() -> Printer { Printer {} }

inline fn Printer.pass_on_blocks(edit self, add: fn([u8]) fails io.Error) {
  if @pending.size < block_size { return }
  whole = @pending.size / block_size * block_size
  add(@pending[..whole])
  @pending.remove_range(0, whole)
}

pub fn Printer.print(edit self, text: [u8], add: fn([u8]) fails io.Error) {
  @pending.extend(text)
  @pass_on_blocks(add)
}

pub fn Printer.finish(take self, add: fn([u8]) fails io.Error) { add(@pending) }

// Prints the repairs in the reverse of their order, so that the dearest is first.
pub simd fn Printer.print_repairs(
  edit self,
  found: [Findings],
  order: [Item],
  add: fn([u8]) fails io.Error,
) {
  for at, item in reverse order {
    if order.get(at - 2 * lookahead) is some(far) {
      found[far.shelf].repairs.texts.prefetch_start(far.number)
    }

    if order.get(at - lookahead) is some(near) {
      found[near.shelf].repairs.texts.prefetch<128>(near.number)
    }

    found[item.shelf].repairs.texts.add_to<128>(item.number, edit @pending)
    @pass_on_blocks(add)
  }
}

data Pair { shelf: u32, better: u32, worse: u32 }

// Prints the pairs of each worse product in `order`.
pub fn Printer.print_pairs(
  edit self,
  found: [Findings],
  order: [Item],
  add: fn([u8]) fails io.Error,
) {
  var batch = List<Pair>()
  for at, item in order {
    if order.get(at + 2 * lookahead) is some(far) {
      found[far.shelf].pairs.starts.prefetch(far.number)
    }

    if order.get(at + lookahead) is some(near) {
      pairs = found[near.shelf].pairs
      pairs.words.prefetch(pairs.starts[near.number])
    }

    each_in(found[item.shelf].pairs.above(item.number), better => {
      batch.push(Pair { shelf: item.shelf, better: u32(better), worse: item.number })
    })

    if batch.size >= batch_size or at == order.size - 1 {
      @print_batch(found, batch, add)
      batch.clear()
    }
  }
}

simd fn Printer.print_batch(
  edit self,
  found: [Findings],
  batch: [Pair],
  add: fn([u8]) fails io.Error,
) {
  for at, pair in batch {
    if batch.get(at + lookahead) is some(near) {
      found[near.shelf].products.texts.prefetch<64>(near.better)
      found[near.shelf].products.texts.prefetch<64>(near.worse)
    }

    texts = found[pair.shelf].products.texts
    @pending.extend("  Upside down: ")
    texts.add_to<64>(pair.better, edit @pending)
    @pending.extend(" is better than ")
    texts.add_to<64>(pair.worse, edit @pending)
    @pending.push('\n')
    @pass_on_blocks(add)
  }
}
