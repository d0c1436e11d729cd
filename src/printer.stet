// Puts the report's lines together from the shelves' texts, and passes them on in large blocks.
// Only one core can write, so all that can be looked up beforehand is left to the others.
import io
import ./bits { each_in }
import ./findings { Findings }
import ./merging { Item }
import ./writing { Draft, Windows, put, window_size }

// The handles of a pair's descriptions.
data Line { shelf: u32, better: u32, worse: u32 }

// A run of pairs. There can be too many to look up at once, so the worse products that weren't
// reached are in `rest`.
pub type Passage { lines: List<Line>, rest: List<Item> }

pub fn Passage.is_looked_up(self) -> Bool { @rest.is_empty() }

// What's printed for one stretch, in this order.
pub data Chapter {
  found: List<Findings> = [],
  heading: List<u8>,
  passages: List<Passage> = [],
  conflicts: List<Item> = [],
  after_conflicts: Text = "",
  repairs: List<Item> = [],
  ending: Text = "",
}

// What another core has written is fetched this many steps before it's needed.
const lookahead = 16

// These are guesses, for how much room to make and how many lines to look up to fill a block.
const usual_pairs_per_list = 8
const short_line_size = 64

// Looks up the pairs of these worse products, until it has `line_limit` or more.
pub fn Passage.new(found: [Findings], order: [Item], line_limit: Size) -> Passage {
  var lines = List<Line>()
  lines.reserve(min(usual_pairs_per_list * order.size, line_limit))
  done = look_up(found, order, line_limit, edit lines)
  lines.shrink_to_fit()
  Passage { lines, rest: copy order[done..] }
}

// Refills `lines`, and returns how many of the lists it has done.
fn look_up(found: [Findings], order: [Item], line_limit: Size, edit lines: List<Line>) -> Size {
  lines.clear()
  var done: Size = 0
  for at, item in order {
    if lines.size >= line_limit { break }
    if order.get(at + 2 * lookahead) is some(far) {
      found[far.shelf].starts.prefetch(far.subject)
      found[far.shelf].head_handles.prefetch(far.subject)
    }

    if order.get(at + lookahead) is some(near) {
      found[near.shelf].words.prefetch(found[near.shelf].starts[near.subject])
    }

    own = found[item.shelf]
    worse = own.head_handles[item.subject]
    each_in(own.words[own.starts[item.subject]..own.starts[Int(item.subject) + 1]], better => {
      own.handles.prefetch(better)
      lines.push(Line { shelf: item.shelf, better: u32(better), worse })
    })

    done += 1
  }

  // Each better product's handle has had time to arrive.
  for edit line in lines { line.better = found[line.shelf].handles[line.better] }
  done
}

pub type Printer { block_size: Size, pending: Draft = Draft(0) }

pub fn Printer.new(block_size: Size) -> Printer { Printer { block_size } }

pub fn Printer.print(edit self, chapter: Chapter, add: fn([u8]) fails io.Error) {
  @pending.add_text(chapter.heading)
  var lines = List<Line>()
  for passage in chapter.passages {
    @print_lines(chapter.found, passage.lines, add)
    var done: Size = 0
    while done < passage.rest.size {
      done += look_up(
        chapter.found,
        passage.rest[done..],
        @block_size.ceil_div(short_line_size),
        edit lines,
      )
      @print_lines(chapter.found, lines, add)
    }
  }

  @print_remarks(chapter.found, chapter.conflicts, are_conflicts: true, add)
  @pending.add_text(chapter.after_conflicts)
  @print_remarks(chapter.found, chapter.repairs, are_conflicts: false, add)
  @pending.add_text(chapter.ending)
  if @pending.size >= @block_size { @pass_on_blocks(add) }
}

pub fn Printer.finish(take self, add: fn([u8]) fails io.Error) { add(@pending.text()) }

fn Printer.pass_on_blocks(edit self, add: fn([u8]) fails io.Error) {
  whole = @pending.size / @block_size * @block_size
  add(@pending.text()[..whole])
  @pending.drop_first(whole)
}

fn Printer.print_lines(edit self, found: [Findings], lines: [Line], add: fn([u8]) fails io.Error) {
  texts = found.map(own => own.descriptions.windows())
  var done: Size = 0
  while done < lines.size {
    wanted = max(@block_size - @pending.size, 0)
    @pending.add(wanted + line_window, (edit room, start) => {
      (count, end) =
        put_short_lines(texts, lines[done..], edit room[..start + wanted + line_window], start)
      done += count
      end
    })

    while lines.get(done) is some(line) and @pending.size < @block_size {
      own = found[line.shelf].descriptions
      (better, worse) = (own.size_of(line.better), own.size_of(line.worse))
      if better <= window_size and worse <= window_size { break }
      @pending.add(better + worse + line_words_size, (edit room, start) => {
        var at = put(before_better, edit room, start)
        at = own.put<long_text_size>(line.better, edit room, at)
        at = put(before_worse, edit room, at)
        at = own.put<long_text_size>(line.worse, edit room, at)
        put("\n", edit room, at)
      })

      done += 1
    }

    if @pending.size >= @block_size { @pass_on_blocks(add) }
  }
}

const before_better = "  Upside down: "
const before_worse = " is better than "
const line_words_size = before_better.size + before_worse.size + "\n".size
const line_window = 2 * window_size + line_words_size

// Nearly every repair, or description that's too long for a window, fits in this many bytes. It's
// quicker to copy them all than just the text, and a draft has room to spare for no more.
const long_text_size = writing.overrun

// Nearly all of a large report is written here, with no calls and few guards. It stops at a line
// with a long description, or at the end of the room, and returns how many it wrote and where they
// end.
simd fn put_short_lines(
  texts: [Windows],
  lines: [Line],
  edit room: [u8],
  start: Size,
) -> (Size, Size) {
  var at = start
  for number, line in lines {
    if lines.get(number + lookahead) is some(near) {
      texts[near.shelf].prefetch(near.better)
      texts[near.shelf].prefetch(near.worse)
    }

    (better, better_size) = texts[line.shelf].get(line.better)
    (worse, worse_size) = texts[line.shelf].get(line.worse)
    if better_size > window_size or worse_size > window_size or at + line_window > room.size {
      return (number, at)
    }

    edit window = room[at..at + line_window]
    var end = put(before_better, edit window, 0)
    window[end..end + window_size].copy_from(better)
    end = put(before_worse, edit window, end + better_size)
    window[end..end + window_size].copy_from(worse)
    at += put("\n", edit window, end + worse_size)
  }

  (lines.size, at)
}

simd fn Printer.print_remarks(
  edit self,
  found: [Findings],
  order: [Item],
  are_conflicts: Bool,
  add: fn([u8]) fails io.Error,
) {
  for number, item in order {
    if order.get(number + lookahead) is some(near) {
      found[near.shelf].texts(are_conflicts).prefetch<long_text_size>(near.subject)
    }

    texts = found[item.shelf].texts(are_conflicts)
    @pending.add(
      texts.size_of(item.subject),
      (edit room, at) => texts.put<long_text_size>(item.subject, edit room, at),
    )
    if @pending.size >= @block_size { @pass_on_blocks(add) }
  }
}
