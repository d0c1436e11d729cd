// Puts one shelf's review into words, ready to be merged with the others'.
import ./bits { Word }
import ./cache
import ./changes { Change }
import ./conflicts { Chain, Conflict }
import ./merging { Entry, Listing }
import ./money
import ./names { Names }
import ./sale { Offer, Promotion, Tag }
import ./shelf { Review, Shelf }
import ./terms { Terms }
import ./undercuts
import ./writing { Snippets, put }

pub data Findings {
  // The lists of pairs, as `Pairs` has them. Each entry's subject is the number of its list.
  heads: Listing,
  starts: List<Size>,
  words: List<Word>,
  descriptions: Snippets,
  handles: List<u32>,       // the description of each product that's in a pair
  head_handles: List<u32>,  // the same for the head of each list
  conflicts: Remarks?,
  repairs: Remarks,
}

// The conflicts or the repairs. Each entry's subject is the handle of its text.
pub data Remarks { entries: Listing, texts: Snippets, cents_moved: i128 = 0 }

// What all the shelves and stretches have in common.
pub data Context {
  promotions: [Promotion],
  endings: Names,  // how a description ends, for each source of a tag
  band_starts: List<Int>,
}

pub fn Context.new(shelves: [Shelf], promotions: [Promotion], band_size: Size) -> Context {
  from promotions

  var endings = sale.by_source(" (regular price)", promotions, own => {
    " ({own.name}{if own.is_locked { ", locked" } else { "" }})"
  })

  endings.pad()
  band_starts = merging.band_starts(shelves.map(shelf => shelf.lineup.stock.regular[..]), band_size)
  Context { promotions, endings, band_starts }
}

// A shelf's products as they're sold during one stretch.
type Display {
  shelf: read Shelf,
  tags: [Tag],
  promotions: [Promotion],
  endings: read Names,
  band_starts: [Int],
}

pub fn Findings.new(shelf: Shelf, take review: Review, context: Context) -> Findings {
  lineup = shelf.lineup
  Review { tags, terms, pairs, conflicts, proposal } = take review
  display = Display {
    shelf,
    tags,
    promotions: context.promotions,
    endings: context.endings,
    band_starts: context.band_starts,
  }

  lineup.stock.names.warm()
  cache.warm(shelf.positions, cache.u32_size)
  repairs = match proposal {
    some(own) => display.describe_changes(changes.proposed(lineup, terms, own), own.also_raised)
    none => display.describe_changes([], [])
  }

  (descriptions, handles) = display.describe_all(pairs.involved)
  Findings {
    heads: Listing(display.entries_for(pairs.heads), context.band_starts),
    head_handles: pairs.heads.map(head => handles[head]),
    starts: take pairs.starts,
    words: take pairs.words,
    descriptions,
    handles,
    conflicts: if conflicts.is_empty() {
      none
    } else {
      display.describe_conflicts(terms, conflicts)
    },
    repairs,
  }
}

pub inline fn Findings.texts(self, of_conflicts: Bool) -> read Snippets {
  if not of_conflicts { return @repairs.texts }
  some(conflicts) = @conflicts else panic("a conflict's text is on the shelf that listed it")
  conflicts.texts
}

pub fn Findings.conflicts_in(self, band: Size) -> [Entry] {
  if @conflicts is some(own) { own.entries.band(band) } else { [] }
}

// Frees what's no longer needed once the entries have been merged, and perhaps the pairs looked up.
pub fn Findings.trim(edit self, are_looked_up: Bool) {
  @heads = Listing([], [])
  if edit @conflicts is some(own) { own.entries = Listing([], []) }
  @repairs.entries = Listing([], [])
  if are_looked_up {
    (@starts, @words, @handles, @head_handles) = ([], [], [], [])
  }
}

fn Display.longest_description(self) -> Size {
  @shelf.lineup.stock.names.longest + " at ".size + money.longest + @endings.longest
}

fn Display.usual_description(self) -> Size {
  @shelf.lineup.stock.names.mean_size() + " at 999.99".size + @endings.mean_size()
}

inline fn Display.put(self, product: Size, edit room: [u8], start: Size) -> Size {
  var at = @shelf.lineup.stock.names.put(product, edit room, start)
  at = put(" at ", edit room, at)
  at = money.put(@tags[product].price, edit room, at)
  @endings.put(@tags[product].source, edit room, at)
}

// The products come in order of price, which is about the order in which they're printed.
simd fn Display.describe_all(self, products: [u32]) -> (Snippets, List<u32>) {
  var texts = Snippets(products.size, @usual_description())
  var handles = List.filled(@tags.size, u32(0))
  most = @longest_description()
  for p in products {
    handles[p] = texts.add(most, (edit room, at) => @put(p, edit room, at))
  }

  (texts, handles)
}

fn Display.entries_for(self, heads: [u32]) -> List<Entry> {
  List.filled_by(heads.size, list => {
    Entry {
      price: @tags[heads[list]].price,
      position: @shelf.positions[heads[list]],
      subject: u32(list),
    }
  })
}

// This is more than all of a repair's own words.
const most_repair_words_size = 80

// A usual repair's own words, and a byte for each of its two names, whose mean size is rounded
// down. This only decides how much room is made at first.
const usual_repair_words_size = "  Repair: lower  to 999.99, to cost no more than \n".size + 2

simd fn Display.describe_changes(self, found: [Change], also_raised: [Offer]) -> Remarks {
  proved require undercuts.are_by_product_and_price(also_raised)

  names = @shelf.lineup.stock.names
  var texts =
    Snippets(found.size, @usual_description() + names.mean_size() + usual_repair_words_size)
  var cents_moved = i128(0)
  most = @longest_description() + money.longest + names.longest + most_repair_words_size
  entries = found.map(change => {
    rise = change.price - @tags[change.product].price
    cents_moved += rise.abs()
    others = if rise > 0 { undercuts.of(change.product, also_raised) } else { also_raised[..0] }
    subject = texts.add(most + others.sum(offer => @longest_also(offer)), (edit room, start) => {
      var at = @put_change(change, edit room, start)
      for offer in others { at = @put_also(offer, change.price, edit room, at) }
      at
    })

    Entry { price: change.price, position: @shelf.positions[change.product], subject }
  })

  Remarks { entries: Listing(entries, @band_starts), texts, cents_moved }
}

inline fn Display.put_change(self, change: Change, edit room: [u8], start: Size) -> Size {
  stock = @shelf.lineup.stock
  var at = if change.price < @tags[change.product].price {
    put("  Repair: lower ", edit room, start)
  } else {
    put("  Repair: raise ", edit room, start)
  }

  at = @put(change.product, edit room, at)
  at = put(" to ", edit room, at)
  at = money.put(change.price, edit room, at)
  match change.cause {
    :own_floor => at = put(", its floor", edit room, at)
    :above_own_floor => at = put(", just above its floor", edit room, at)
    :capped_by(better) => {
      at = put(", to cost no more than ", edit room, at)
      at = stock.names.put(better, edit room, at)
    }
    :held_up_by(worse) => {
      at = put(", to cost no less than ", edit room, at)
      at = stock.names.put(worse, edit room, at)
    }
  }

  if change.price > stock.regular[change.product] {
    at = put(" (above its regular price)", edit room, at)
  }

  put("\n", edit room, at)
}

inline fn Display.longest_also(self, offer: Offer) -> Int {
  "    Also raise  from  to \n".size + @promotions[offer.promotion].name.size + 2 * money.longest
}

inline fn Display.put_also(self, offer: Offer, price: Int, edit room: [u8], start: Size) -> Size {
  var at = put("    Also raise ", edit room, start)
  at = put(@promotions[offer.promotion].name, edit room, at)
  at = put(" from ", edit room, at)
  at = money.put(offer.price, edit room, at)
  at = put(" to ", edit room, at)
  at = money.put(price, edit room, at)
  put("\n", edit room, at)
}

// Entries are merged by price and then by position. Conflicts go by position alone, so they're all
// given the same price.
const conflicts_price = 0

fn Display.describe_conflicts(self, terms: [Terms], found: [Conflict]) -> Remarks {
  var entries = List<Entry>(), texts = Snippets(0, 0)
  for chain in conflicts.chains(@shelf.lineup, terms, found) {
    top = chain[chain.size - 1]
    reasons = @reasons(terms[chain[0]], chain)
    most = "  Conflict: ".size + @longest_description() + reasons.size
    subject = texts.add(most, (edit room, start) => {
      var at = put("  Conflict: ", edit room, start)
      at = @put(top, edit room, at)
      put(reasons, edit room, at)
    })

    entries.push(Entry { price: conflicts_price, position: @shelf.positions[top], subject })
  }

  Remarks { entries: Listing(entries, @band_starts), texts }
}

fn Display.reasons(self, bottom: Terms, chain: Chain) -> Text {
  names = chain.map(product => @shelf.lineup.stock.names.get(product).utf8_lossy())
  lowest = money.show(bottom.lowest())
  var text = " can't cost less than {lowest}, because\n"
  for link in reverse 1..chain.size {
    text.add("    {names[link]} is better than {names[link - 1]}\n")
  }

  limit = if bottom.lowest() == bottom.floor { "has a floor of" } else { "is locked at" }
  text + "    {names[0]} {limit} {lowest}\n"
}
