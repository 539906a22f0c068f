// Finds the slot of each key, which is how many cuts are below it.
//
// It's a binary search of 64 keys at a time. A vector holds one byte of each, so a level's pivots
// are read by shuffles, and compared a byte at a time.

import ./columns
import ./ranges { max_ranges }
import ./tables { Plane, index_size }
import ./vectors { Vector, of8, vector_size }

// The level after this many has more pivots than a plane holds.
const max_vector_levels = 9

// `planes` has each of those levels' pivots in turn, with a plane for each byte of a key.
pub type Search {
  key_size: Size,
  pub readonly slot_count: Size,
  levels: Size,
  planes: List<Plane>,
  deep_pivots: List<u64>,
}

pub fn Search.new(cuts: [u64], key_size: Size) -> Search {
  require cuts.size < max_ranges

  levels = u64(cuts.size).bit_width()
  var planes = List.filled(min(levels, max_vector_levels) * key_size, Plane {})
  var deep_pivots = List.filled(max(levels - max_vector_levels, 0) * max_ranges / 2, u64(0))
  for level in 0..levels {
    // No key is above the padding.
    half = 1 << (levels - level - 1)
    pivots = List.filled_by(1 << level, i => cuts.get((2 * i + 1) * half - 1) else u64.max_value())
    if level < max_vector_levels {
      tables.split_into(edit planes.chunk(level, key_size), pivots)
    } else {
      deep_pivots.chunk(level - max_vector_levels, max_ranges / 2)[..pivots.size].copy_from(pivots)
    }
  }

  Search { key_size, slot_count: cuts.size + 1, levels, planes, deep_pivots }
}

// Writes the slots of packed keys, of which there's a multiple of 64, as a table's indexes.
pub fn Search.find(self, packed: [u8], edit slots: [u8]) {
  require packed.size / @key_size * index_size(@slot_count) == slots.size

  match @key_size {
    1 => @find_sized<1>(packed, edit slots)
    2 => @find_sized<2>(packed, edit slots)
    4 => @find_sized<4>(packed, edit slots)
    else => @find_sized<8>(packed, edit slots)
  }
}

// Each level waits for the last, so a level is done for this many vectors before the next.
const rows = 4

simd fn Search.find_sized<size>(self, packed: [u8], edit slots: [u8]) {
  var bytes = [[Vector {}; size]; rows], found = [Vector {}; rows]
  all_rows = packed.size / (size * vector_size)
  for first in 0..all_rows by rows {
    count = min(rows, all_rows - first)
    for row in 0..count {
      numbers = packed.chunk(first + row, size * vector_size)
      for place in 0..size { bytes[row][place] = of8(k => numbers[k * size + place]) }
    }

    for row in 0..rows { found[row] = Vector {} }
    for level in 0..min(@levels, 7) {
      pivots = @planes.chunk(level, size)
      for row in 0..rows {
        found[row] = descend<size, 1>(found[row], bytes[row], pivots)
      }
    }

    if @levels > 7 {
      pivots = @planes.chunk(7, size)
      for row in 0..rows {
        found[row] = descend<size, 2>(found[row], bytes[row], pivots)
      }
    }

    for row in 0..count {
      if @levels <= 8 {
        found[row].store(edit slots, (first + row) * vector_size)
      } else {
        low = descend<size, 4>(found[row], bytes[row], @planes.chunk(8, size))
        edit pairs = slots.chunk(first + row, 2 * vector_size)
        for k in 0..vector_size {
          (pairs[2 * k], pairs[2 * k + 1]) = (low.at8(k), found[row].at8(k) >> 7)
        }
      }
    }
  }

  for level in max_vector_levels..@levels {
    descend_singly<size>(
      packed,
      @deep_pivots.chunk(level - max_vector_levels, max_ranges / 2),
      edit slots,
    )
  }
}

// Does what `descend` does, for indexes of two bytes.
simd fn descend_singly<size>(packed: [u8], pivots: [u64], edit slots: [u8]) {
  require pivots.size == max_ranges / 2, 2 * packed.size == size * slots.size

  for i in 0..slots.size / 2 {
    index = slots.load_le16(2 * i) % (max_ranges / 2)
    slots.store_le16(2 * i, 2 * index + u16(columns.load(packed, i, size) > pivots[index]))
  }
}

// Doubles each index, modulo 256, and adds 1 if its key is above its pivot.
inline fn descend<size, quarters>(
  indexes: Vector,
  bytes: [Vector; size],
  pivots: [Plane],
) -> Vector {
  var pivot = [Vector {}; size]
  for place in 0..size { pivot[place] = pivots[place].look_up<quarters>(indexes) }
  of8(k => {
    // The highest byte that differs decides. This is faster than working with Bools.
    var lead = u8(0)
    for place in 0..size {
      (a, b) = (bytes[place].at8(k), pivot[place].at8(k))
      lead = if a != b { a.saturating_sub(b) } else { lead }
    }

    indexes.at8(k) +% indexes.at8(k) +% min(lead, 1)
  })
}
