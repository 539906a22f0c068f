// Sorts keys into ranges, and counts them.

import arrays

// Arrays are coded in chunks of at most this many keys, which bounds the encoder's working memory.
pub const max_keys = 1 << 22
pub const max_ranges = 1 << 12

pub type Count = Int where 0 <= it <= max_keys

// The keys from low to high, inclusive, and how many of a chunk's keys are among them.
pub data Range { low: u64, high: u64, count: Count }

// Each key's label is the position of the range that it's in.
pub data Partition { ranges: List<Range>, labels: List<u16> }

pub fn Range.has(self, key: u64) -> Bool { @low <= key <= @high }

// Parts the keys at the cuts. Each range is shrunk to fit its keys, and empty ones are dropped.
pub fn partition(keys: [u64], cuts: [u64]) -> Partition {
  require keys.size <= max_keys, cuts.size < max_ranges, cuts.is_sorted()

  var labels = find_slots(keys, cuts)
  var slots = List.filled(cuts.size + 1, Range { low: u64.max_value(), high: 0, count: 0 })
  for i, key in keys {
    edit slot = slots[labels[i]]
    slot.low = min(slot.low, key)
    slot.high = max(slot.high, key)
    slot.count += 1
  }

  var ranges = List<Range>(), new_labels = List<u16>()
  for slot in slots {
    new_labels.push(u16(ranges.size))
    if slot.count > 0 { ranges.push(slot) }
  }

  for edit label in labels { label = new_labels[label] }
  Partition { ranges, labels }
}

// Each step of a binary search waits for the last, so this many are run side by side.
const lanes = 32

// Returns how many cuts are below each key.
fn find_slots(keys: [u64], cuts: [u64]) -> List<u16> {
  require cuts.size < max_ranges

  // No key is above the padding.
  var padded = List.filled(max_ranges, u64.max_value())
  padded[..cuts.size].copy_from(cuts)
  levels = u64(cuts.size).bit_width()

  var slots = List<u16>()
  slots.reserve(keys.size)
  for start in 0..keys.size - lanes + 1 by lanes {
    slots.extend(search(keys[start..start + lanes], padded, levels))
  }

  for key in keys[slots.size..] { slots.push(u16(cuts.partition_point(cut => cut < key))) }
  slots
}

// Finds a bit of each answer at a time, highest first, with no branch on a key.
inline fn search(group: [u64], padded: [u64], levels: Int) -> [u16; lanes] {
  require group.size == lanes, padded.size == max_ranges, 0 <= levels <= 12

  var below = [0; lanes]
  for level in reverse 0..levels {
    invariant every lane in 0..lanes { 0 <= below[lane] <= max_ranges - (1 << level) }

    step = 1 << level
    for lane in 0..lanes {
      below[lane] += step & -Int(padded[below[lane] + step - 1] < group[lane])
    }
  }

  arrays.map(below, slot => u16(slot))
}
