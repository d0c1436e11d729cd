// The upside-down pairs of a lineup, listed under the worse product of each.
import ./bits { Word, bit_of }
import ./ordering { is_permutation_of }

// There can be far too many pairs to list one by one, so they're kept as words of bits. The lists
// of products go from the cheapest up, and at one price, from the worst.
pub data Pairs {
  involved: List<u32>,      // the products that are in any pair
  undercutting: List<u32>,  // a bit for each product that's the better one of a pair
  // The products that are the worse one of a pair, each of which heads a list of the better ones.
  // List k belongs to `heads[k]`, and is `words[starts[k]..starts[k + 1]]`.
  heads: List<u32>,
  starts: List<Size>,
  words: List<Word>,
  lists: List<u32>,  // the number of each product's list, or `no_list`
}

pub const no_list = u32.max_value()

// Some of the better products that cost less than `worse`.
pub data Hit { worse: u32, word: Word }

pub spec fn times_hit(hits: [Hit], better: Int, worse: Int) -> Int {
  hits.count(hit => hit.worse == worse and hit.word.has(better))
}

// The lists are end to end in `words`, and each product has at most one.
pub spec fn Pairs.is_filed(self) -> Bool {
  are_bounds(@starts, @heads.size, @words.size) and are_indexed(@heads, @lists)
}

spec fn are_bounds(starts: [Size], list_count: Int, word_count: Int) -> Bool {
  list_count >= 0
    and starts.size == list_count + 1
    and starts[0] == 0
    and starts[list_count] == word_count
    and every j in 0..starts.size {
      every i in 0..j { starts[i] <= starts[j] }
    }
}

spec fn are_indexed(heads: [u32], lists: [u32]) -> Bool {
  heads.size <= no_list
    and (every list, head in heads { head < lists.size and lists[head] == list })
    and every p, list in lists { list == no_list or (list < heads.size and heads[list] == p) }
}

spec fn times_in(words: [Word], start: Int, end: Int, product: Int) -> Int {
  if 0 <= start <= end <= words.size {
    words[start..end].count(word => word.has(product))
  } else {
    0
  }
}

pub spec fn Pairs.times_listed(self, better: Int, worse: Int) -> Int {
  list = @lists.get(worse) else return 0
  (some(start), some(end)) = (@starts.get(list), @starts.get(list + 1)) else return 0
  times_in(@words, start, end, better)
}

// Each product's hits have to be in descending order.
pub fn Pairs.new(hits: [Hit], by_price: [u32]) -> Pairs {
  require by_price.size < no_list
  proved require is_permutation_of(by_price.size, by_price)
  claim result.is_filed() and result.lists.size == by_price.size
  claim every a: Int {
    every b: Int { result.times_listed(a, b) == times_hit(hits, a, b) }
  }

  count = by_price.size
  var counts = List.filled(count, u32(0)), undercutting = List.filled(count.ceil_div(32), u32(0))
  for at, hit in hits {
    invariant counts.size == count and every earlier in hits[..at] { earlier.worse < count }

    counts[hit.worse] += 1
    undercutting[hit.word.index] |= hit.word.bits
  }

  involved =
    ordering.kept_where(by_price, p => (counts[p] > 0) | (undercutting[p / 32] & bit_of(p) != 0))
  heads = ordering.kept_where(involved, p => counts[p] > 0)
  prove every hit in hits { counts[hit.worse] > 0 }
  prove every hit in hits { heads.has(hit.worse) } by { prove by_price.has(hit.worse) }

  lists = index_of(heads, count)
  (starts, words) = file(hits, heads, lists, counts)

  Pairs { involved, undercutting, heads, starts, words, lists }
}

spec fn hit_count(hits: [Hit], worse: Int) -> Int { hits.count(hit => hit.worse == worse) }

fn index_of(heads: [u32], count: Size) -> List<u32> {
  proved require heads.size <= no_list, heads.all_distinct(head => head)
  claim result.size == count and are_indexed(heads, result)

  var lists = List.filled(count, no_list)
  for list, head in heads { lists[head] = u32(list) }

  lists
}

// Returns where each list ends, and then where the last one does again.
fn ends_of(heads: [u32], counts: [u32]) -> List<Size> {
  claim result.size == heads.size + 1 and result[heads.size] == end_before(result, heads.size)
  claim every list, head in heads {
    head < counts.size and result[list] == end_before(result, list) + counts[head]
  }

  claim every j in 0..result.size {
    every i in 0..j { result[i] <= end_before(result, j) }
  }

  var ends = List<Size>.filled(heads.size + 1, 0), end: Size = 0
  for at, own in heads {
    end += counts[own]
    ends[at] = end
  }

  ends[heads.size] = end
  ends
}

spec fn end_before(ends: [Size], list: Int) -> Int { ends.get(list - 1) else 0 }

// Returns the `starts` and `words` of the lists. Each is filled from its end, which leaves its
// start.
fn file(hits: [Hit], heads: [u32], lists: [u32], counts: [u32]) -> (List<Size>, List<Word>) {
  proved require are_indexed(heads, lists), counts.size == lists.size
  proved require every hit in hits { heads.has(hit.worse) }
  proved require every p, count in counts { count == hit_count(hits, p) }
  claim are_bounds(result.0, heads.size, result.1.size)
  claim every list, head in heads {
    every a: Int {
      times_in(result.1, result.0[list], result.0[list + 1], a) == times_hit(hits, a, head)
    }
  }

  var starts = ends_of(heads, counts)
  var words = List.filled(starts[heads.size], Word { index: 0, bits: 0 })
  spec ends = starts
  for at, hit in hits {
    invariant starts.size == ends.size
      and starts[heads.size] == ends[heads.size]
      and words.size == ends[heads.size]
    invariant every list, head in heads {
      starts[list] == end_before(ends, list) + hit_count(hits[at..], head)
        and starts[list] <= ends[list]
    }

    invariant every list, head in heads {
      every a: Int {
        times_in(words, starts[list], ends[list], a) == times_hit(hits[..at], a, head)
      }
    }

    spec earlier_words = words
    spec earlier_starts = starts
    own = lists[hit.worse]
    prove own < heads.size and heads[own] == hit.worse
    prove every head in heads {
      hit_count(hits[at..], head) == hit_count(hits[at + 1..], head) + Int(head == hit.worse)
    }

    starts[own] -= 1
    words[starts[own]] = hit.word
    prove every list, head in heads {
      every a: Int {
        times_in(words, starts[list], ends[list], a) == times_hit(hits[..at + 1], a, head)
      }
    } by {
      prove words[earlier_starts[list]..ends[list]]
        == earlier_words[earlier_starts[list]..ends[list]]
      prove times_hit(hits[..at + 1], a, head)
        == times_hit(hits[..at], a, head) + Int(list == own and hit.word.has(a))
    }
  }

  (starts, words)
}

// Returns the products of one list, in ascending order.
pub inline fn Pairs.list(self, list: Size) -> [Word] { @words[@starts[list]..@starts[list + 1]] }

pub proof fn Pairs.lists_its_words(self, list: Int, at: Int) {
  require @is_filed(), 0 <= list < @heads.size, @starts[list] <= at < @starts[list + 1]
  claim at < @words.size and every a: Int {
    if @words[at].has(a) { @times_listed(a, @heads[list]) > 0 }
  }
}

// Returns the better products that cost less than `worse`.
pub fn Pairs.above(self, worse: Size) -> [Word] {
  claim if @is_filed() {
    every word in result {
      every a: Int {
        if word.has(a) { @times_listed(a, worse) > 0 }
      }
    }
  }

  if @lists[worse] == no_list { @words[..0] } else { @list(@lists[worse]) }
}
