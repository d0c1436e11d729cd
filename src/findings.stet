// Checks one shelf for one stretch, and words what it finds, ready to be merged with the others'.
import ./bits { bit_of }
import ./changes { Change }
import ./conflicts { Chain }
import ./money
import ./names { Names }
import ./pairs { Pairs }
import ./repair
import ./sale { Promotion, Tag }
import ./shelf { Shelf }
import ./terms { Terms }

// Says where something goes in the report, which is by price, and then by the product's position
// among all the products. `number` picks its text.
pub data Entry { price: Int, position: u32, number: u32 }

pub data Section { texts: Names = Names(), entries: List<Entry> = [] }

pub data Findings {
  pairs: Pairs,
  // This has a text for each product, which is its description if it's in a pair, and an entry for
  // each that's the worse of one.
  products: Section,
  remarks: Section = Section {},  // the repairs, or else the conflicts
  has_conflicts: Bool = false,
  cents_moved: i128 = 0,
}

// Returns how a description ends, for each source of a tag.
pub fn endings_for(promotions: [Promotion]) -> Names {
  var endings = Names()
  endings.push(" (regular price)")
  for own in promotions {
    endings.push(" ({own.name}{if own.is_locked { ", locked" } else { "" }})")
  }

  endings.pad()
  endings
}

pub fn Findings.new(shelf: Shelf, day: Int, promotions: [Promotion], endings: Names) -> Findings {
  stock = shelf.lineup.stock
  tags = sale.tags_on(day, stock.regular, shelf.bundles, promotions)
  terms = List.filled_by(tags.size, p => Terms {
    price: tags[p].price,
    floor: stock.floors[p],
    is_locked: tags[p].is_locked,
  })

  pairs = shelf.lineup.upside_down(tags.map(tag => Int(tag.price)))
  outcome = repair.solve(shelf.lineup, terms, shelf.least_prices, pairs)
  products = describe_pairs(shelf, tags, endings, pairs)
  var findings = Findings { pairs, products }
  match outcome {
    :repaired(repaired) => {
      found = changes.trace_causes(shelf.lineup, terms, repaired)
      findings.remarks = describe_changes(shelf, tags, endings, found)
      for change in found {
        findings.cents_moved += (change.price - tags[change.product].price).abs()
      }
    }
    :impossible(chains) => for chain in chains {
      findings.has_conflicts = true
      edit section = findings.remarks
      position = shelf.positions[chain[chain.size - 1]]
      section.entries.push(Entry { price: 0, position, number: u32(section.entries.size) })
      section.texts.push_with(
        (edit out) => describe_conflict(shelf, tags, endings, chain, edit out)
      )
    }
  }

  findings
}

inline fn describe(shelf: Shelf, tags: [Tag], endings: Names, product: Size, edit out: List<u8>) {
  shelf.lineup.stock.names.add_to<32>(product, edit out)
  out.extend(" at ")
  money.add_to(tags[product].price, edit out)
  endings.add_to<32>(tags[product].source, edit out)
}

simd fn describe_pairs(shelf: Shelf, tags: [Tag], endings: Names, pairs: Pairs) -> Section {
  count = tags.size
  var texts = Names(), entries = List.filled(count, Entry { price: 0, position: 0, number: 0 })
  var entry_count: Size = 0
  for p, own in tags {
    is_worse = not pairs.above(p).is_empty()
    entries[entry_count] = Entry { price: own.price, position: shelf.positions[p], number: u32(p) }
    entry_count += Int(is_worse)
    texts.push_with((edit out) => {
      if is_worse | (pairs.undercutting[p / 32] & bit_of(p) != 0) {
        describe(shelf, tags, endings, p, edit out)
      }
    })
  }

  texts.pad()
  entries.truncate(entry_count)
  Section { texts, entries }
}

simd fn describe_changes(shelf: Shelf, tags: [Tag], endings: Names, found: [Change]) -> Section {
  var section = Section {}
  for number, change in found {
    position = shelf.positions[change.product]
    section.entries.push(Entry { price: change.price, position, number: u32(number) })
    section.texts.push_with((edit out) => describe_change(shelf, tags, endings, change, edit out))
  }

  section.texts.pad()
  section
}

inline fn describe_change(
  shelf: Shelf,
  tags: [Tag],
  endings: Names,
  change: Change,
  edit out: List<u8>,
) {
  stock = shelf.lineup.stock
  is_lowered = change.price < tags[change.product].price
  if is_lowered { out.extend("  Repair: lower ") } else { out.extend("  Repair: raise ") }
  describe(shelf, tags, endings, change.product, edit out)
  out.extend(" to ")
  money.add_to(change.price, edit out)
  match change.cause {
    :own_floor => out.extend(", its floor")
    :capped_by(better) => {
      out.extend(", to cost no more than ")
      stock.names.add_to<32>(better, edit out)
    }
    :held_up_by(worse) => {
      out.extend(", to cost no less than ")
      stock.names.add_to<32>(worse, edit out)
    }
  }

  if change.price > stock.regular[change.product] { out.extend(" (above its regular price)") }
  out.push('\n')
}

fn describe_conflict(shelf: Shelf, tags: [Tag], endings: Names, chain: Chain, edit out: List<u8>) {
  names = chain.map(product => shelf.lineup.stock.names.get(product).utf8_lossy())
  bottom = Terms {
    price: tags[chain[0]].price,
    floor: shelf.lineup.stock.floors[chain[0]],
    is_locked: tags[chain[0]].is_locked,
  }

  lowest = money.show(bottom.lowest())
  out.extend("  Conflict: ")
  describe(shelf, tags, endings, chain[chain.size - 1], edit out)
  out.extend(" can't cost less than {lowest}, because\n")
  for link in reverse 1..chain.size {
    out.extend("    {names[link]} is better than {names[link - 1]}\n")
  }

  limit = if bottom.lowest() == bottom.floor { "has a floor of" } else { "is locked at" }
  out.extend("    {names[0]} {limit} {lowest}\n")
}
