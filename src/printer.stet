// Puts the report's lines together from the shelves' texts, and passes them on in large blocks.
// Only one core can write, so all that can be looked up beforehand is left to the others.
import hint
import io
import ./bits { each_in }
import ./findings { Findings }
import ./merging { Item }
import ./writing { Draft, put }

// The handles of a pair's descriptions.
data Line { shelf: u32, better: u32, worse: u32 }

// A run of pairs. There can be too many to look up at once, so the worse products that weren't
// reached are in `rest`.
pub type Passage { lines: List<Line>, rest: List<Item> }

// What's printed for one stretch, in this order.
pub data Chapter {
  found: List<Findings> = [],
  heading: List<u8>,
  passages: List<Passage> = [],
  remarks: List<Item> = [],
  ending: Text = "",
}

// What another core has written is fetched this many steps before it's needed.
const lookahead = 16

// Looks up the pairs of these worse products, until it has `line_limit` or more.
pub fn Passage.new(found: [Findings], order: [Item], line_limit: Size) -> Passage {
  var lines = List<Line>()
  lines.reserve(min(4 * order.size, line_limit))
  done = look_up(found, order, line_limit, edit lines)
  Passage { lines, rest: copy order[done..] }
}

// Refills `lines`, and returns how many of the lists it has done.
fn look_up(found: [Findings], order: [Item], line_limit: Size, edit lines: List<Line>) -> Size {
  lines.clear()
  var done: Size = 0
  for at, item in order {
    if lines.size >= line_limit { break }
    if order.get(at + 2 * lookahead) is some(far) {
      found[far.shelf].starts.prefetch(far.subject)
      found[far.shelf].head_handles.prefetch(far.subject)
    }

    if order.get(at + lookahead) is some(near) {
      found[near.shelf].words.prefetch(found[near.shelf].starts[near.subject])
    }

    own = found[item.shelf]
    worse = own.head_handles[item.subject]
    each_in(own.words[own.starts[item.subject]..own.starts[Int(item.subject) + 1]], better => {
      own.handles.prefetch(better)
      lines.push(Line { shelf: item.shelf, better: u32(better), worse })
    })

    done += 1
  }

  // Each better product's handle has had time to arrive.
  for edit line in lines { line.better = found[line.shelf].handles[line.better] }
  done
}

pub type Printer { block_size: Size, pending: Draft = Draft(0) }

pub fn Printer.new(block_size: Size) -> Printer { Printer { block_size } }

pub fn Printer.print(edit self, chapter: Chapter, add: fn([u8]) fails io.Error) {
  @pending.add_text(chapter.heading)
  var lines = List<Line>()
  for passage in chapter.passages {
    @print_lines(chapter.found, passage.lines, add)
    var done: Size = 0
    while done < passage.rest.size {
      done += look_up(chapter.found, passage.rest[done..], @block_size.ceil_div(64), edit lines)
      @print_lines(chapter.found, lines, add)
    }
  }

  @print_remarks(chapter.found, chapter.remarks, add)
  @pending.add_text(chapter.ending)
  if @pending.size >= @block_size { @pass_on_blocks(add) }
}

pub fn Printer.finish(take self, add: fn([u8]) fails io.Error) { add(@pending.text()) }

fn Printer.pass_on_blocks(edit self, add: fn([u8]) fails io.Error) {
  hint.no_inline()
  whole = @pending.size / @block_size * @block_size
  add(@pending.text()[..whole])
  @pending.drop_first(whole)
}

simd fn Printer.print_lines(
  edit self,
  found: [Findings],
  lines: [Line],
  add: fn([u8]) fails io.Error,
) {
  for number, line in lines {
    if lines.get(number + lookahead) is some(near) {
      found[near.shelf].descriptions.prefetch<64>(near.better)
      found[near.shelf].descriptions.prefetch<64>(near.worse)
    }

    texts = found[line.shelf].descriptions
    @pending.add(
      texts.size_of(line.better) + texts.size_of(line.worse) + 32,
      (edit room, start) => {
        var at = put("  Upside down: ", edit room, start)
        at = texts.put<64>(line.better, edit room, at)
        at = put(" is better than ", edit room, at)
        at = texts.put<64>(line.worse, edit room, at)
        put("\n", edit room, at)
      },
    )

    if @pending.size >= @block_size { @pass_on_blocks(add) }
  }
}

simd fn Printer.print_remarks(
  edit self,
  found: [Findings],
  order: [Item],
  add: fn([u8]) fails io.Error,
) {
  for number, item in order {
    if order.get(number + lookahead) is some(near) {
      found[near.shelf].remarks.texts.prefetch<128>(near.subject)
    }

    texts = found[item.shelf].remarks.texts
    @pending.add(
      texts.size_of(item.subject),
      (edit room, at) => texts.put<128>(item.subject, edit room, at),
    )
    if @pending.size >= @block_size { @pass_on_blocks(add) }
  }
}
