// Sorts a column's keys into the slots between cuts, and finds each slot's count and extremes.

import parallel
import ./columns { Column }
import ./offsets { batch_size }
import ./ranges { Slot, count_in, greatest_in, is_tally, least_in, max_keys, max_ranges, slot_of }
import ./search { Search }
import ./tables { index_size }
import ./vectors { number_at, same_numbers, vector_size }

// `slot_of_key` is packed as indexes of `slots`, and padded to a multiple of 64.
pub data Tally { slots: List<Slot>, slot_of_key: List<u8> }

// How many keys one core takes at a time.
const usual_part_size = 1 << 17

pub fn of_column<C: Column>(column: C, cuts: [u64], part_size: Size = usual_part_size) -> Tally {
  require 1 <= column.count() <= max_keys, cuts.size < max_ranges
  require part_size > 0, part_size % vector_size == 0

  spec keys = column.all_keys()
  claim cuts.is_sorted() and is_tally(result.slots, keys, cuts)
  claim has_slots(result.slot_of_key, keys, keys.size, cuts)

  (count, slot_size) = (column.count(), index_size(cuts.size + 1))
  search = Search(cuts, column.kind().size)
  var slot_of_key = List.filled(count.round_up(vector_size) * slot_size, u8(0))
  var parts = List.filled(count.ceil_div(part_size), List<Slot>())
  parallel.each_index(parts.size, i => {
    invariant has_slots(slot_of_key, keys, min(i * part_size, count), cuts)
    invariant every n in 0..i { is_tally(parts[n], part_of(keys, n, part_size), cuts) }

    part = column.part(i * part_size, min(part_size, count - i * part_size))
    parts[i] = of_part(part, search, edit slot_of_key.chunk_up_to(i, part_size * slot_size))
  })

  Tally { slots: joined(parts, proof_only(keys), proof_only(cuts), part_size), slot_of_key }
}

// Whether the first `count` keys' slots are packed in `found`.
pub spec fn has_slots(found: [u8], keys: [u64], count: Int, cuts: [u64]) -> Bool {
  count <= keys.size and count * index_size(cuts.size + 1) <= found.size and every i in 0..count {
    number_at(found, i, index_size(cuts.size + 1)) == slot_of(keys[i], cuts)
  }
}

spec fn part_of(keys: [u64], number: Int, size: Int) -> [u64] {
  if 0 <= number * size <= keys.size and size >= 0 {
    keys[number * size..min(number * size + size, keys.size)]
  } else {
    []
  }
}

fn joined(
  take parts: List<List<Slot>>,
  keys: ProofOnly<List<u64>>,
  cuts: ProofOnly<List<u64>>,
  part_size: Size,
) -> List<Slot> {
  proved require part_size > 0, keys.size > 0, parts.size == keys.size.ceil_div(part_size)
  proved require every n, part in parts { is_tally(part, part_of(keys, n, part_size), cuts) }
  claim is_tally(result, keys, cuts)

  var slots = replace(edit parts[0], [])
  for n in 1..parts.size {
    invariant is_tally(slots, keys[..min(n * part_size, keys.size)], cuts)

    spec done = keys[..n * part_size]
    for i, edit slot in slots { slot.add(parts[n][i]) }
    prove done + part_of(keys, n, part_size) == keys[..min((n + 1) * part_size, keys.size)]
    prove every i, slot in slots { slot.is_of(i, done + part_of(keys, n, part_size), cuts) } by {
      ranges.tallies_join(i, done, part_of(keys, n, part_size), cuts)
    }
  }

  slots
}

// A slot is kept as a small vector: its lowest key's complement, its highest key, and its count. So
// one maximum and one sum update it. Wide keys are kept signed, which more processors can compare.
fn of_part<C: Column>(column: C, search: Search, edit slot_of_key: [u8]) -> List<Slot> {
  require column.count() <= max_keys, column.kind().size == search.key_size

  spec keys = column.all_keys()
  claim is_tally(result, keys, search.cuts) and has_slots(slot_of_key, keys, keys.size, search.cuts)

  (count, key_size, slot_size) = (column.count(), search.key_size, index_size(search.slot_count))
  rows = if slot_size == 1 { tables.max_short } else { search.slot_count }
  var packed = List.filled(min(count, batch_size).round_up(vector_size) * key_size + 4, u8(0))
  var narrow = List.filled(if key_size < 8 { rows } else { 0 }, [u32(0); 4])
  var wide =
    List.filled(if key_size == 8 { rows } else { 0 }, [Int.min_value(), Int.min_value(), 0, 0])
  for batch in 0..count.ceil_div(batch_size) {
    invariant has_slots(slot_of_key, keys, min(batch * batch_size, count), search.cuts)
    invariant are_narrow(narrow, keys[..min(batch * batch_size, count)], search.cuts)
    invariant are_wide(wide, keys[..min(batch * batch_size, count)], search.cuts)

    start = batch * batch_size
    size = min(batch_size, count - start)
    find_batch(column, search, start, size, edit packed, edit slot_of_key)

    used = slot_of_key[start * slot_size..(start + size) * slot_size]
    proof same_numbers(used, 0, slot_of_key, start, size, slot_size)
    at: ProofOnly<Progress> = proof_only(Progress { keys, start, cuts: search.cuts })
    match (key_size, slot_size) {
      (1, 1) => add_narrow<1, 1>(packed, used, edit narrow, at)
      (1, _) => add_narrow<1, 2>(packed, used, edit narrow, at)
      (2, 1) => add_narrow<2, 1>(packed, used, edit narrow, at)
      (2, _) => add_narrow<2, 2>(packed, used, edit narrow, at)
      (4, 1) => add_narrow<4, 1>(packed, used, edit narrow, at)
      (4, _) => add_narrow<4, 2>(packed, used, edit narrow, at)
      (_, 1) => add_wide<1>(packed, used, edit wide, at)
      else => add_wide<2>(packed, used, edit wide, at)
    }
  }

  if key_size == 8 {
    wide[..search.slot_count].map(row => {
      Slot { low: ~u64.wrap(row[0]) ^ top_bit, high: u64.wrap(row[1]) ^ top_bit, count: row[2] }
    })
  } else {
    narrow[..search.slot_count].map(row => {
      Slot {
        low: if row[2] == 0 { u64.max_value() } else { u64(~row[0]) },
        high: row[1],
        count: row[2],
      }
    })
  }
}

// Reads `size` keys into `packed`, and adds their slots to those that have been found.
inline fn find_batch<C: Column>(
  column: C,
  search: Search,
  start: Size,
  size: Size,
  edit packed: [u8],
  edit found: [u8],
) {
  spec keys = column.all_keys()
  proved require column.kind().size == search.key_size, has_slots(found, keys, start, search.cuts)
  claim has_slots(found, keys, start + size, search.cuts) and size * search.key_size <= packed.size
  claim every i in 0..size { number_at(packed, i, search.key_size) == keys[start + i] }

  (key_size, slot_size) = (search.key_size, index_size(search.slot_count))
  padded = size.round_up(vector_size)
  column.read_keys(start, edit packed[..size * key_size])
  proof same_numbers(packed[..size * key_size], 0, packed, 0, size, key_size)
  search.find(
    packed[..padded * key_size],
    edit found[start * slot_size..(start + padded) * slot_size],
  )
  proof same_numbers(packed[..padded * key_size], 0, packed, 0, size, key_size)
  proof same_numbers(
    found,
    start,
    found[start * slot_size..(start + padded) * slot_size],
    0,
    size,
    slot_size,
  )
  proof same_numbers(found, 0, old found, 0, start, slot_size)
}

const top_bit: u64 = 1 << 63

// Says that a batch has a column's keys from `start` on.
spec data Progress { keys: List<u64>, start: Int, cuts: List<u64> }

spec fn Progress.is_at(self, packed: [u8], key_size: Int, slots: [u8], slot_size: Int) -> Bool {
  slot_size > 0
    and 0 <= @start
    and @start + slots.size / slot_size <= @keys.size <= max_keys
    and every i in 0..slots.size / slot_size {
      number_at(packed, i, key_size) == @keys[@start + i]
        and number_at(slots, i, slot_size) == slot_of(@keys[@start + i], @cuts)
    }
}

spec fn are_narrow(rows: [[u32; 4]], keys: [u64], cuts: [u64]) -> Bool {
  every slot, row in rows {
    row[2] == count_in(slot, keys, cuts)
      and row[1] == greatest_in(slot, keys, cuts)
      and if row[2] == 0 {
        row[0] == 0
      } else {
        u32.max_value() - row[0] == least_in(slot, keys, cuts)
      }
  }
}

spec fn are_wide(rows: [[Int; 4]], keys: [u64], cuts: [u64]) -> Bool {
  every slot, row in rows {
    row[2] == count_in(slot, keys, cuts)
      and row[1] == Int(greatest_in(slot, keys, cuts)) - (1 << 63)
      and row[0] == (1 << 63) - 1 - Int(least_in(slot, keys, cuts))
  }
}

// Four bytes are loaded for any key, since a processor can put those straight in each lane. A count
// is at most 2^22, so it can't wrap.
simd fn add_narrow<key_size, slot_size>(
  packed: [u8],
  slots: [u8],
  edit rows: [[u32; 4]],
  at: ProofOnly<Progress>,
) {
  require slot_size * (packed.size - 4) >= key_size * slots.size
  require slot_size == 2 or rows.size == tables.max_short
  proved require at.is_at(packed, key_size, slots, slot_size),
    are_narrow(rows, at.keys[..at.start], at.cuts)
  claim are_narrow(rows, at.keys[..at.start + slots.size / slot_size], at.cuts)

  ones = u32.max_value()
  key_bits = ones >> (32 - 8 * key_size)
  (flips, uses_key, step) = ([ones, 0, 0, 0], [key_bits, key_bits, 0, 0], [u32(0), 0, 1, 0])
  for i in 0..slots.size / slot_size {
    invariant are_narrow(rows, at.keys[..at.start + i], at.cuts)

    key = packed.load_le32(key_size * i)
    slot = Int(columns.load(slots, i, slot_size))
    var row = rows[slot]
    for k in 0..4 {
      row[k] = max(row[k], (key & uses_key[k]) ^ flips[k]) +% step[k]
    }

    prove row[0] == max(rows[slot][0], ones - (key & key_bits))
    rows[slot] = row
  }
}

simd fn add_wide<slot_size>(
  packed: [u8],
  slots: [u8],
  edit rows: [[Int; 4]],
  at: ProofOnly<Progress>,
) {
  require slot_size * packed.size >= 8 * slots.size
  require slot_size == 2 or rows.size == tables.max_short
  proved require at.is_at(packed, 8, slots, slot_size), are_wide(rows, at.keys[..at.start], at.cuts)
  claim are_wide(rows, at.keys[..at.start + slots.size / slot_size], at.cuts)

  (flips, uses_key, step) = ([Int.max_value(), Int.min_value(), 0, 0], [-1, -1, 0, 0], [0, 0, 1, 0])
  for i in 0..slots.size / slot_size {
    invariant are_wide(rows, at.keys[..at.start + i], at.cuts)

    key = Int.wrap(packed.load_le64(8 * i))
    slot = Int(columns.load(slots, i, slot_size))
    spec whole = Int(at.keys[at.start + i])
    prove key ^ Int.max_value() == (1 << 63) - 1 - whole
      and key ^ Int.min_value() == whole - (1 << 63)
    var row = rows[slot]
    for k in 0..4 {
      row[k] = max(row[k], (key & uses_key[k]) ^ flips[k]) +% step[k]
    }

    prove row[0] == max(rows[slot][0], (1 << 63) - 1 - whole)
    rows[slot] = row
  }
}
