// Finds the slot of each key, which is how many cuts are below it.
//
// It's a binary search of 64 keys at a time. A vector holds one byte of each, so a level's pivots
// are read by shuffles, and compared a byte at a time.

import ./columns
import ./keys { KeySize, largest }
import ./ranges { max_ranges, slot_of }
import ./tables { Plane, entry_in, index_size }
import ./vectors { Vector, from_bytes, number_at, of8, same_numbers, vector_size }

// The level after this many has more pivots than a plane holds.
const max_vector_levels = 9

// `planes` has each of those levels' pivots in turn, with a plane for each byte of a key.
pub type Search {
  pub readonly key_size: KeySize,
  pub readonly slot_count: Size,
  pub readonly cuts: ProofOnly<List<u64>>,
  levels: Size,
  planes: List<Plane>,
  deep_pivots: List<u64>,
}
  claim @cuts.is_sorted() and every cut in @cuts { cut <= largest(@key_size) }
  claim @slot_count == @cuts.size + 1
    and @levels <= 12
    and (1 << @levels) / 2 <= @cuts.size < 1 << @levels
  claim has_pivots(@planes, @deep_pivots, @cuts, @key_size, @levels, @levels)

// The cut in the middle of a node that has 2 << height slots. No key is above the padding.
spec fn pivot(cuts: [u64], height: Int, node: Int) -> u64 {
  opaque

  if not (0 <= height < 12) { return 0 }
  cuts.get((2 * node + 1) * (1 << height) - 1) else u64.max_value()
}

// Which of the nodes that have 2^height slots has the key's.
spec fn node_of(key: u64, cuts: [u64], height: Int) -> Int {
  opaque

  if 0 <= height <= 12 { slot_of(key, cuts) >> height } else { 0 }
}

// Whether the planes have the pivots of this many nodes.
spec fn is_level(planes: [Plane], cuts: [u64], height: Int, nodes: Int) -> Bool {
  planes.size is 1 | 2 | 4 | 8 and every node in 0..nodes {
    entry_in(planes, node) == min(pivot(cuts, height, node), largest(planes.size))
  }
}

// Whether the pivots of the levels before `end` are in their places.
spec fn has_pivots(
  planes: [Plane],
  deep: [u64],
  cuts: [u64],
  size: KeySize,
  levels: Int,
  end: Int,
) -> Bool {
  planes.size == min(levels, max_vector_levels) * size
    and deep.size == max(levels - max_vector_levels, 0) * max_ranges / 2
    and end <= levels <= 12
    and (every level in 0..min(end, max_vector_levels) {
      is_level(planes.chunk(level, size), cuts, levels - level - 1, 1 << level)
    })
    and every level in max_vector_levels..end {
      every node in 0..1 << level {
        deep[(level - max_vector_levels) * max_ranges / 2 + node]
          == pivot(cuts, levels - level - 1, node)
      }
    }
}

// A key is in the upper half of its node if it's above the pivot.
proof fn pivot_decides(key: u64, cuts: [u64], height: Int) {
  require cuts.is_sorted(), 0 <= height < 12, cuts.size < max_ranges

  spec node = node_of(key, cuts, height + 1)
  claim node_of(key, cuts, height) == 2 * node + Int(key > pivot(cuts, height, node)) by {
    ranges.slot_parts_cuts(key, cuts)
  }
}

pub fn Search.new(cuts: [u64], key_size: KeySize) -> Search {
  require cuts.size < max_ranges, cuts.is_sorted(), (cuts.last() else 0) <= largest(key_size)
  claim result.cuts == cuts and result.key_size == key_size

  levels = u64(cuts.size).bit_width()
  var planes = List.filled(min(levels, max_vector_levels) * key_size, Plane {})
  var deep_pivots = List.filled(max(levels - max_vector_levels, 0) * max_ranges / 2, u64(0))
  for level in 0..levels {
    invariant has_pivots(planes, deep_pivots, cuts, key_size, levels, level)

    half = 1 << (levels - level - 1)
    pivots = List.filled_by(1 << level, i => cuts.get((2 * i + 1) * half - 1) else u64.max_value())
    prove every node in 0..1 << level { pivots[node] == pivot(cuts, levels - level - 1, node) }
    if level < max_vector_levels {
      tables.split_into(edit planes.chunk(level, key_size), pivots)
      prove every number in pivots { number & largest(key_size) == min(number, largest(key_size)) }
    } else {
      deep_pivots.chunk(level - max_vector_levels, max_ranges / 2)[..pivots.size].copy_from(pivots)
    }
  }

  Search {
    key_size,
    slot_count: cuts.size + 1,
    cuts: proof_only(cuts),
    levels,
    planes,
    deep_pivots,
  }
}

// Writes the slots of packed keys, of which there's a multiple of 64, as a table's indexes.
pub fn Search.find(self, packed: [u8], edit slots: [u8]) {
  require packed.size % (@key_size * vector_size) == 0
  require packed.size / @key_size * index_size(@slot_count) == slots.size

  claim every i in 0..packed.size / @key_size {
    number_at(slots, i, index_size(@slot_count)) == slot_of(number_at(packed, i, @key_size), @cuts)
  }

  match @key_size {
    1 => @find_sized<1>(packed, edit slots)
    2 => @find_sized<2>(packed, edit slots)
    4 => @find_sized<4>(packed, edit slots)
    else => @find_sized<8>(packed, edit slots)
  }
}

// Whether `nodes` has the node that each of the first `count` keys is in after this many levels.
spec fn Search.has_nodes(self, packed: [u8], nodes: [u8], count: Int, level: Int) -> Bool {
  every i in 0..count {
    number_at(nodes, i, index_size(@slot_count))
      == node_of(number_at(packed, i, @key_size), @cuts, @levels - level)
  }
}

// The same for a row of keys, but modulo 256.
spec fn Search.has_row_nodes(self, bytes: [Vector], nodes: Vector, level: Int) -> Bool {
  every k in 0..vector_size {
    nodes.at8(k) == node_of(key_in(bytes, k), @cuts, @levels - level) % 256
  }
}

// The key that has a byte in this lane of each vector.
spec fn key_in(bytes: [Vector], k: Int) -> u64 {
  if bytes.size == 0 or not (0 <= k < vector_size) { return 0 }
  from_bytes(bytes.size, place => if 0 <= place < bytes.size { bytes[place].at8(k) } else { 0 })
}

spec fn is_row(bytes: [Vector], packed: [u8], row: Int) -> Bool {
  every k in 0..vector_size {
    key_in(bytes, k) == number_at(packed, row * vector_size + k, bytes.size)
  }
}

// Each level waits for the last, so a level is done for this many vectors before the next.
const rows = 4

simd fn Search.find_sized<size>(self, packed: [u8], edit slots: [u8]) {
  proved require size == @key_size, packed.size % (size * vector_size) == 0
  proved require packed.size / size * index_size(@slot_count) == slots.size
  claim @has_nodes(packed, slots, packed.size / size, @levels)

  var bytes = [[Vector {}; size]; rows], found = [Vector {}; rows]
  all_rows = packed.size / (size * vector_size)
  spec vector_levels = min(@levels, max_vector_levels)
  for group in 0..all_rows.ceil_div(rows) {
    invariant @has_nodes(packed, slots, min(group * rows, all_rows) * vector_size, vector_levels)

    first = group * rows
    count = min(rows, all_rows - first)
    for row in 0..count {
      invariant every r in 0..row { is_row(bytes[r], packed, first + r) }

      split_row<size>(packed, first + row, edit bytes[row])
    }

    @descend_rows<size>(bytes, edit found)
    for row in 0..count {
      @finish_row<size>(proof_only(packed), first + row, bytes[row], found[row], edit slots)
    }
  }

  for level in max_vector_levels..@levels {
    invariant @has_nodes(packed, slots, packed.size / size, min(level, @levels))

    spec before = slots
    pivots = @deep_pivots.chunk(level - max_vector_levels, max_ranges / 2)
    descend_singly<size>(packed, pivots, edit slots)
    prove every i in 0..packed.size / size {
      number_at(slots, i, 2) == node_of(number_at(packed, i, size), @cuts, @levels - level - 1)
    } by {
      pivot_decides(number_at(packed, i, size), @cuts, @levels - level - 1)
      node_fits(number_at(packed, i, size), @cuts, @levels, level)
    }
  }
}

proof fn node_fits(key: u64, cuts: [u64], levels: Int, level: Int) {
  require 0 <= level <= levels <= 12, cuts.size < 1 << levels
  claim 0 <= node_of(key, cuts, levels - level) < 1 << level
}

inline fn split_row<size>(packed: [u8], row: Int, edit bytes: [Vector; size]) {
  claim is_row(bytes, packed, row)

  numbers = packed.chunk(row, size * vector_size)
  for place in 0..size { bytes[place] = of8(k => numbers[k * size + place]) }
  prove every place in 0..size {
    every k in 0..vector_size {
      bytes[place].at8(k) == packed[(row * vector_size + k) * size + place]
    }
  }
}

// Goes down the levels whose nodes fit in a byte.
inline fn Search.descend_rows<size>(
  self,
  bytes: [[Vector; size]; rows],
  edit found: [Vector; rows],
) {
  proved require size == @key_size
  claim every row in 0..rows { @has_row_nodes(bytes[row], found[row], min(@levels, 8)) }

  for row in 0..rows { found[row] = Vector {} }
  for level in 0..min(@levels, 7) {
    invariant every row in 0..rows { @has_row_nodes(bytes[row], found[row], level) }

    for row in 0..rows {
      found[row] = @next_nodes<size, 1>(level, bytes[row], found[row])
    }
  }

  if @levels > 7 {
    for row in 0..rows { found[row] = @next_nodes<size, 2>(7, bytes[row], found[row]) }
  }
}

// Goes down the last of the vectors' levels, and stores a row's nodes.
inline fn Search.finish_row<size>(
  self,
  packed: ProofOnly<List<u8>>,
  row: Int,
  bytes: [Vector; size],
  found: Vector,
  edit slots: [u8],
) {
  proved require size == @key_size,
    is_row(bytes, packed, row),
    @has_row_nodes(bytes, found, min(@levels, 8))
  proved require @has_nodes(packed, slots, row * vector_size, min(@levels, max_vector_levels))
  claim @has_nodes(packed, slots, (row + 1) * vector_size, min(@levels, max_vector_levels))

  if @levels <= 8 {
    found.store(edit slots, row * vector_size)
    prove every k in 0..vector_size {
      slots[row * vector_size + k] == node_of(key_in(bytes, k), @cuts, 0)
    }
  } else {
    low = @next_nodes<size, 4>(8, bytes, found)
    edit pairs = slots.chunk(row, 2 * vector_size)
    for k in 0..vector_size {
      (pairs[2 * k], pairs[2 * k + 1]) = (low.at8(k), found.at8(k) >> 7)
    }

    prove every k in 0..vector_size {
      number_at(slots, row * vector_size + k, 2) == node_of(key_in(bytes, k), @cuts, @levels - 9)
    } by {
      cases @levels
    }

    proof same_numbers(slots, 0, old slots, 0, row * vector_size, 2)
  }
}

inline fn Search.next_nodes<size, quarters>(
  self,
  level: Int,
  bytes: [Vector; size],
  nodes: Vector,
) -> Vector {
  proved require size == @key_size,
    0 <= level < min(@levels, max_vector_levels),
    1 << level <= quarters * vector_size
  proved require @has_row_nodes(bytes, nodes, level)
  claim @has_row_nodes(bytes, result, level + 1)

  pivots = @planes.chunk(level, size)
  prove is_level(pivots, @cuts, @levels - level - 1, 1 << level)
  next = descend<size, quarters>(nodes, bytes, pivots)
  prove every k in 0..vector_size {
    next.at8(k) == node_of(key_in(bytes, k), @cuts, @levels - level - 1) % 256
  } by {
    spec key = key_in(bytes, k)
    node_fits(key, @cuts, @levels, level)
    pivot_decides(key, @cuts, @levels - level - 1)
  }

  next
}

// Does what `descend` does, for indexes of two bytes.
simd fn descend_singly<size>(packed: [u8], pivots: [u64], edit slots: [u8]) {
  require pivots.size == max_ranges / 2, 2 * packed.size == size * slots.size

  claim every i in 0..slots.size / 2 {
    number_at(slots, i, 2) == below(number_at(old slots, i, 2), number_at(packed, i, size), pivots)
  }

  for i in 0..slots.size / 2 {
    invariant every k in 0..i {
      number_at(slots, k, 2)
        == below(number_at(old slots, k, 2), number_at(packed, k, size), pivots)
    }

    invariant every k in i..slots.size / 2 { number_at(slots, k, 2) == number_at(old slots, k, 2) }

    index = slots.load_le16(2 * i) % (max_ranges / 2)
    slots.store_le16(2 * i, 2 * index + u16(columns.load(packed, i, size) > pivots[index]))
  }
}

spec fn below(node: Int, key: u64, pivots: [u64]) -> Int {
  index = node % (max_ranges / 2)
  2 * index + Int(key > (pivots.get(index) else 0))
}

// Doubles each index, modulo 256, and adds 1 if its key is above its pivot.
inline fn descend<size, quarters>(
  indexes: Vector,
  bytes: [Vector; size],
  pivots: [Plane],
) -> Vector {
  proved require pivots.size == size
  claim every k in 0..vector_size {
    if indexes.at8(k) < quarters * vector_size {
      result.at8(k)
        == (2 * indexes.at8(k) + Int(key_in(bytes, k) > entry_in(pivots, indexes.at8(k)))) % 256
    }
  }

  var middle = [Vector {}; size]
  for place in 0..size { middle[place] = pivots[place].look_up<quarters>(indexes) }
  prove every k in 0..vector_size {
    if indexes.at8(k) < quarters * vector_size {
      key_in(middle, k) == entry_in(pivots, indexes.at8(k))
    }
  }

  of8(k => indexes.at8(k) +% indexes.at8(k) +% one_if_above<size>(bytes, middle, k))
}

inline fn one_if_above<size>(bytes: [Vector; size], others: [Vector; size], k: Int) -> u8 {
  claim result == Int(key_in(bytes, k) > key_in(others, k))

  // The highest byte that differs decides. This is faster than working with Bools.
  var lead = u8(0)
  for place in 0..size {
    (a, b) = (bytes[place].at8(k), others[place].at8(k))
    lead = if a != b { a.saturating_sub(b) } else { lead }
  }

  min(lead, 1)
}
