// The locks that a repair works around, since they can't be reconciled with the rest.
import ./bits { Word, bit_of }
import ./conflicts { Conflict, tops_one }
import ./pairs { Hit, times_hit }

// A bit for each product of a lineup, or no words at all if none is excused.
pub type Excused { words: List<u32> }

pub spec fn Excused.has(self, p: Int) -> Bool {
  p >= 0 and p / 32 < @words.size and has_bit32(@words[p / 32], p % 32)
}

pub fn Excused.nothing() -> Excused {
  claim every p: Int { not result.has(p) }

  Excused { words: [] }
}

// Excuses the lock at the top of each conflict, in a lineup of `count` products.
pub fn Excused.new(conflicts: [Conflict], count: Size) -> Excused {
  claim every p: Int { result.has(p) == tops_one(p, conflicts) }

  var found = Excused { words: List.filled(count.ceil_div(32), 0) }
  for conflict in conflicts { found.words[conflict.top / 32] |= bit_of(conflict.top) }
  found
}

pub inline fn Excused.includes(self, product: Size) -> Bool {
  claim result == @has(product)

  @words.get(product / 32) is some(bits) and bits & bit_of(product) != 0
}

// Leaves out the pairs that may stay upside down, whose better product is excused.
pub fn Excused.binding(self, hits: [Hit]) -> List<Hit> {
  claim every a: Int {
    every b: Int {
      times_hit(result, a, b) == if @has(a) { 0 } else { times_hit(hits, a, b) }
    }
  }

  var kept = List<Hit>()
  for hit in hits {
    word = @others_in(hit.word)
    if word.bits != 0 { kept.push(Hit { worse: hit.worse, word }) }
  }

  kept
}

fn Excused.others_in(self, word: Word) -> Word {
  claim every p: Int { result.has(p) == (word.has(p) and not @has(p)) }

  bits = @words.get(word.index) else return word
  Word { ..word, bits: word.bits & ~bits }
}
