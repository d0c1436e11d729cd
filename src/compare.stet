// The vector comparison of one product with all the others.
//
// Only the order of a specification's scores matters, so each is replaced by its 16-bit rank, and
// one AVX2 instruction compares 16 products.
import masks

pub type Rank = i16 where it >= 1

pub const max_rank: Rank = 32_767

// Fills the lanes past the last product, and those of products with a missing specification. It's
// below every real rank, so such a lane never matches.
const no_rank: i16 = -1

// Products are stored in blocks of 32, to match the bits of a word. A block has `width` tiles in a
// row, each of which holds one respect of all its products.
pub type Ranks { tiles: List<[i16; 32]>, width: Size }

// `respects[k][p]` is product p's score in respect k. Tests pass a small `top_rank`.
pub fn Ranks.new(respects: [List<Int?>], count: Size, top_rank: Rank) -> Ranks {
  require respects.all(scores => scores.size == count)

  var columns = List<List<i16>>()
  for scores in respects { columns.append(rank_columns(scores, top_rank)) }
  var tiles = List.filled(count.ceil_div(32) * columns.size, [no_rank; 32])
  for k, column in columns {
    for product, rank in column { tiles[product / 32 * columns.size + k][product % 32] = rank }
  }

  Ranks { tiles, width: columns.size }
}

// Nearly always returns one column. If there are more different scores than a lane can hold, each
// column covers a band of them and is flat outside it, so that one score is at least another
// exactly if it is so in every column.
fn rank_columns(scores: [Int?], top_rank: Rank) -> List<List<i16>> {
  var levels = scores.filter_map(score => score)
  levels.sort_by_int(level => level)
  levels.dedup()
  ranks = scores.map(score => score.map(known => levels.partition_point(level => level < known)))
  List.filled_by(max(levels.size.ceil_div(top_rank), 1), band => ranks.map(rank => {
    if rank is some(known) { i16((known - band * top_rank).clamp(0, top_rank)) } else { no_rank }
  }))
}

// Returns a word for each block from `first_block` on, with a bit set for each product that's at
// least as good as this one in all respects. The product has to be fully specified.
pub fn Ranks.at_least_as_good(self, product: Size, first_block: Size) -> List<u32> {
  require @width > 0

  own_tiles = @tiles[product / 32 * @width..][..@width]
  compare_blocks(own_tiles.map(tile => tile[product % 32]), @tiles[first_block * @width..])
}

simd fn compare_blocks(own: [i16], tiles: [[i16; 32]]) -> List<u32> {
  require own.size > 0

  var words = List.filled(tiles.size / own.size, u32(0))
  for block, edit word in words {
    // A lane's sign bit is set once it has fallen short. No difference can overflow, since ranks
    // are from -1 to 32,767 and this product's aren't negative.
    var shortfall = [i16(0); 32]
    for k, tile in tiles[block * own.size..][..own.size] {
      rank = own[k]
      for lane in 0..32 { shortfall[lane] |= tile[lane] -% rank }
    }

    word = masks.bitmask_x32(lane => shortfall[lane] >= 0)
  }

  words
}
