// Puts the report's lines together from the shelves' texts, and passes them on in large blocks.
import io
import ./bits { each_in }
import ./findings { Findings }
import ./merging { Item }

// What's printed for one stretch, in this order.
pub data Chapter {
  found: List<Findings> = [],
  heading: List<u8>,
  pairs: List<Item> = [],  // the worse products, each of which has one or more lines
  remarks: List<Item> = [],
  ending: Text = "",
}

// A block stays in a core's cache until it has been written. The kernel takes whole blocks of a
// power of two the fastest. Tests pass a smaller size.
pub const usual_block_size = 256 * 1024

// The texts were written by other cores, so each is fetched this many lines before it's needed.
const lookahead = 16

// The pairs are looked up about this many at a time.
const batch_size = 1024

// `pending` is the start of the next block.
pub type Printer { block_size: Size, blocks: List<List<u8>>, pending: List<u8> = [] }

pub fn Printer.new(block_size: Size) -> Printer {
  Printer { block_size, blocks: List.filled(4, []) }
}

// Another core, if there's one free, fills the next blocks while this one passes on the last.
pub fn Printer.print(edit self, chapter: Chapter, add: fn([u8]) fails io.Error) {
  size = @block_size
  var place = Place {}, pending = @pending.take()
  pending.extend(chapter.heading)
  _ = @blocks.pipeline(
    Int.max_value(),
    (_, edit block) => {
      block.clear()
      block.extend(pending)
      place.fill(chapter, size, edit block)
      whole = block.size / size * size
      pending.clear()
      pending.extend(block[whole..])
      block.truncate(whole)
      whole > 0
    },
    (_, edit block) => add(block),
  )
  pending.extend(chapter.ending)
  @pending = pending
}

pub fn Printer.finish(take self, add: fn([u8]) fails io.Error) { add(@pending) }

data Pair { shelf: u32, better: u32, worse: u32 }

// How much of a chapter has been printed. The pairs in `batch` have been looked up.
type Place { pairs: Size = 0, batch: List<Pair> = [], in_batch: Size = 0, remarks: Size = 0 }

// Adds lines until the block has `size` bytes or more, or none are left.
fn Place.fill(edit self, chapter: Chapter, size: Size, edit block: List<u8>) {
  while block.size < size {
    if @in_batch == @batch.size {
      if @pairs == chapter.pairs.size { break }
      @look_up_batch(chapter.found, chapter.pairs)
    }

    @in_batch += add_pairs(chapter.found, @batch[@in_batch..], size, edit block)
  }

  @remarks += add_remarks(chapter.found, chapter.remarks[@remarks..], size, edit block)
}

fn Place.look_up_batch(edit self, found: [Findings], order: [Item]) {
  @batch.clear()
  @in_batch = 0
  while @batch.size < batch_size and order.get(@pairs) is some(item) {
    if order.get(@pairs + 2 * lookahead) is some(far) {
      found[far.shelf].pairs.starts.prefetch(far.number)
    }

    if order.get(@pairs + lookahead) is some(near) {
      pairs = found[near.shelf].pairs
      pairs.words.prefetch(pairs.starts[near.number])
    }

    found[item.shelf].products.texts.prefetch_start(item.number)
    each_in(found[item.shelf].pairs.above(item.number), better => {
      found[item.shelf].products.texts.prefetch_start(better)
      @batch.push(Pair { shelf: item.shelf, better: u32(better), worse: item.number })
    })

    @pairs += 1
  }
}

// Each of these stops once the block has `size` bytes, and returns how many it has added.
simd fn add_pairs(found: [Findings], pairs: [Pair], size: Size, edit block: List<u8>) -> Size {
  for at, pair in pairs {
    if block.size >= size { return at }
    if pairs.get(at + lookahead) is some(near) {
      found[near.shelf].products.texts.prefetch<64>(near.better)
      found[near.shelf].products.texts.prefetch<64>(near.worse)
    }

    texts = found[pair.shelf].products.texts
    block.extend("  Upside down: ")
    texts.add_to<64>(pair.better, edit block)
    block.extend(" is better than ")
    texts.add_to<64>(pair.worse, edit block)
    block.push('\n')
  }

  pairs.size
}

simd fn add_remarks(found: [Findings], order: [Item], size: Size, edit block: List<u8>) -> Size {
  for at, item in order {
    if block.size >= size { return at }
    if order.get(at + 2 * lookahead) is some(far) {
      found[far.shelf].remarks.texts.prefetch_start(far.number)
    }

    if order.get(at + lookahead) is some(near) {
      found[near.shelf].remarks.texts.prefetch<128>(near.number)
    }

    found[item.shelf].remarks.texts.add_to<128>(item.number, edit block)
  }

  order.size
}
