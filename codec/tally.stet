// Sorts a column's keys into the slots between cuts, and finds each slot's count and extremes.

import parallel
import ./columns { Column }
import ./offsets { batch_size }
import ./ranges { Slot, max_keys, max_ranges }
import ./search { Search }
import ./tables { index_size }
import ./vectors { vector_size }

// `slot_of_key` is packed as indexes of `slots`, and padded to a multiple of 64.
pub data Tally { slots: List<Slot>, slot_of_key: List<u8> }

// How many keys one core takes at a time.
const usual_part_size = 1 << 17

pub fn of_column<C: Column>(column: C, cuts: [u64], part_size: Size = usual_part_size) -> Tally {
  require 1 <= column.count() <= max_keys, cuts.size < max_ranges
  require part_size > 0, part_size % vector_size == 0

  (count, slot_size) = (column.count(), index_size(cuts.size + 1))
  search = Search(cuts, column.kind().size)
  var slot_of_key = List.filled(count.round_up(vector_size) * slot_size, u8(0))
  var parts = List.filled(count.ceil_div(part_size), List<Slot>())
  parallel.each_index(parts.size, i => {
    part = column.part(i * part_size, min(part_size, count - i * part_size))
    parts[i] = of_part(part, search, edit slot_of_key.chunk_up_to(i, part_size * slot_size))
  })

  var slots = parts.swap_remove(0)
  for part in parts {
    for i, edit slot in slots { slot.add(part[i]) }
  }

  Tally { slots, slot_of_key }
}

// A slot is kept as a small vector: its lowest key's complement, its highest key, and its count. So
// one maximum and one sum update it. Wide keys are kept signed, which more processors can compare.
fn of_part<C: Column>(column: C, search: Search, edit slot_of_key: [u8]) -> List<Slot> {
  (count, key_size, slot_size) = (column.count(), column.kind().size, index_size(search.slot_count))
  rows = if slot_size == 1 { tables.max_short } else { search.slot_count }
  var packed = List.filled(min(count, batch_size).round_up(vector_size) * key_size + 4, u8(0))
  var narrow = List.filled(if key_size < 8 { rows } else { 0 }, [u32(0); 4])
  var wide =
    List.filled(if key_size == 8 { rows } else { 0 }, [Int.min_value(), Int.min_value(), 0, 0])
  for start in 0..count by batch_size {
    size = min(batch_size, count - start)
    padded = size.round_up(vector_size)
    edit found = slot_of_key[start * slot_size..(start + padded) * slot_size]
    column.read_keys(start, edit packed[..size * key_size])
    search.find(packed[..padded * key_size], edit found)

    used = found[..size * slot_size]
    match (key_size, slot_size) {
      (1, 1) => add_narrow<1, 1>(packed, used, edit narrow)
      (1, _) => add_narrow<1, 2>(packed, used, edit narrow)
      (2, 1) => add_narrow<2, 1>(packed, used, edit narrow)
      (2, _) => add_narrow<2, 2>(packed, used, edit narrow)
      (4, 1) => add_narrow<4, 1>(packed, used, edit narrow)
      (4, _) => add_narrow<4, 2>(packed, used, edit narrow)
      (_, 1) => add_wide<1>(packed, used, edit wide)
      else => add_wide<2>(packed, used, edit wide)
    }
  }

  if key_size == 8 {
    wide[..search.slot_count].map(row => {
      Slot { low: ~u64.wrap(row[0]) ^ top_bit, high: u64.wrap(row[1]) ^ top_bit, count: row[2] }
    })
  } else {
    narrow[..search.slot_count].map(row => Slot { low: ~row[0], high: row[1], count: row[2] })
  }
}

const top_bit: u64 = 1 << 63

// Four bytes are loaded for any key, since a processor can put those straight in each lane. A count
// is at most 2^22, so it can't wrap.
simd fn add_narrow<key_size, slot_size>(packed: [u8], slots: [u8], edit rows: [[u32; 4]]) {
  require slot_size * (packed.size - 4) >= key_size * slots.size
  require slot_size == 2 or rows.size == tables.max_short

  ones = u32.max_value()
  key_bits = ones >> (32 - 8 * key_size)
  (flips, uses_key, step) = ([ones, 0, 0, 0], [key_bits, key_bits, 0, 0], [u32(0), 0, 1, 0])
  for i in 0..slots.size / slot_size {
    key = packed.load_le32(key_size * i)
    slot = Int(columns.load(slots, i, slot_size))
    var row = rows[slot]
    for k in 0..4 {
      row[k] = max(row[k], (key & uses_key[k]) ^ flips[k]) +% step[k]
    }

    rows[slot] = row
  }
}

simd fn add_wide<slot_size>(packed: [u8], slots: [u8], edit rows: [[Int; 4]]) {
  require slot_size * packed.size >= 8 * slots.size
  require slot_size == 2 or rows.size == tables.max_short

  (flips, uses_key, step) = ([Int.max_value(), Int.min_value(), 0, 0], [-1, -1, 0, 0], [0, 0, 1, 0])
  for i in 0..slots.size / slot_size {
    key = Int.wrap(packed.load_le64(8 * i))
    slot = Int(columns.load(slots, i, slot_size))
    var row = rows[slot]
    for k in 0..4 {
      row[k] = max(row[k], (key & uses_key[k]) ^ flips[k]) +% step[k]
    }

    rows[slot] = row
  }
}
