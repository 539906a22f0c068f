// Sorts keys into ranges, and counts them.

// Arrays are coded in chunks of at most this many keys, which bounds the encoder's working memory.
pub const max_keys = 1 << 22
pub const max_ranges = 1 << 12

pub type Count = Int where 0 <= it <= max_keys

// The keys from low to high, inclusive, and how many of a chunk's keys are among them.
pub data Range { low: u64, high: u64, count: Count } where low <= high

// Each key's label is the position of the range that it's in.
pub data Partition { ranges: List<Range>, labels: List<u16> }

pub fn Range.has(self, key: u64) -> Bool { @low <= key <= @high }

// Each range lies wholly above all those before it, so no two overlap.
pub spec fn is_ascending(ranges: [Range]) -> Bool {
  every j in 0..ranges.size {
    every i in 0..j { ranges[i].high < ranges[j].low }
  }
}

pub spec fn total(ranges: [Range]) -> Int { ranges.sum(range => range.count) }

// Whether the range that's named by the label at `at` reaches from low to high.
pub spec fn Partition.covers(self, at: Int, low: u64, high: u64) -> Bool {
  0 <= at < @labels.size
    and @labels[at] < @ranges.size
    and @ranges[@labels[at]].low <= low
    and high <= @ranges[@labels[at]].high
}

// Parts the keys at the cuts. Each range is shrunk to fit its keys, and empty ones are dropped.
pub fn partition(keys: [u64], cuts: [u64]) -> Partition {
  require keys.size <= max_keys, cuts.size < max_ranges, cuts.is_sorted()

  claim is_ascending(result.ranges) and total(result.ranges) == keys.size
  claim result.labels.size == keys.size and every i, key in keys { result.covers(i, key, key) }

  labels = find_slots(keys, cuts)
  slots = tally(keys, labels, cuts)
  Partition { ranges, labels: range_of_slot } = drop_empty(slots)
  Partition { ranges, labels: labels.map(label => range_of_slot[label]) }
}

// The keys that have been seen between two cuts. Until there's one, low is above high.
data Slot { low: u64 = u64.max_value(), high: u64 = 0, count: Count = 0 }

// Whether the key is above the cut before this slot, and not above the one after it.
spec fn is_slot_of(slot: Int, key: u64, cuts: [u64]) -> Bool {
  0 <= slot <= cuts.size
    and (slot == 0 or cuts[slot - 1] < key)
    and (slot == cuts.size or key <= cuts[slot])
}

spec fn are_apart(slots: [Slot]) -> Bool {
  every j in 0..slots.size {
    every i in 0..j {
      slots[i].count == 0 or slots[j].count == 0 or slots[i].high < slots[j].low
    }
  }
}

fn tally(keys: [u64], labels: [u16], cuts: [u64]) -> List<Slot> {
  require labels.size == keys.size
  proved require cuts.is_sorted(), every i, key in keys { is_slot_of(labels[i], key, cuts) }

  claim result.size == cuts.size + 1 and are_apart(result)
  claim result.sum(slot => slot.count) == keys.size
  claim every i, key in keys {
    result[labels[i]].count > 0 and result[labels[i]].low <= key <= result[labels[i]].high
  }

  var slots = List.filled(cuts.size + 1, Slot {})
  for i, key in keys {
    invariant every at, slot in slots {
      if slot.count == 0 {
        slot == Slot {}
      } else {
        is_slot_of(at, slot.low, cuts) and is_slot_of(at, slot.high, cuts)
      }
    }

    edit slot = slots[labels[i]]
    slot.low = min(slot.low, key)
    slot.high = max(slot.high, key)
    slot.count += 1
  }

  slots
}

// Returns a range for each slot that has keys, and a label for every slot.
fn drop_empty(slots: [Slot]) -> Partition {
  proved require are_apart(slots)

  claim is_ascending(result.ranges) and total(result.ranges) == slots.sum(slot => slot.count)
  claim result.labels.size == slots.size
  claim every i, slot in slots { slot.count == 0 or result.covers(i, slot.low, slot.high) }

  var ranges = List<Range>(), labels = List<u16>()
  for i, slot in slots {
    invariant every range in ranges {
      every k in i..slots.size { slots[k].count == 0 or range.high < slots[k].low }
    }

    labels.push(u16(ranges.size))
    if slot.count > 0 {
      ranges.push(Range { low: slot.low, high: slot.high, count: slot.count })
    }
  }

  Partition { ranges, labels }
}

// Each step of a binary search waits for the last, so this many are run side by side.
const lanes = 32

// Returns how many cuts are below each key.
fn find_slots(keys: [u64], cuts: [u64]) -> List<u16> {
  require cuts.size < max_ranges
  proved require cuts.is_sorted()

  claim result.size == keys.size and every i, key in keys { is_slot_of(result[i], key, cuts) }

  // No key is above the padding.
  var padded = List.filled(max_ranges, u64.max_value())
  padded[..cuts.size].copy_from(cuts)
  levels = u64(cuts.size).bit_width()

  var slots = List<u16>()
  slots.reserve(keys.size)
  while slots.size + lanes <= keys.size {
    slots.extend(search(keys[slots.size..slots.size + lanes], padded, levels))
  }

  while slots.size < keys.size {
    invariant slots.size <= keys.size and every i, slot in slots { is_slot_of(slot, keys[i], cuts) }

    key = keys[slots.size]
    slots.push(u16(cuts.partition_point(cut => cut < key)))
  }

  slots
}

// Finds a bit of each answer at a time, highest first, with no branch on a key.
inline fn search(group: [u64], padded: [u64], levels: Int) -> [u16; lanes] {
  require group.size == lanes, padded.size == max_ranges, 0 <= levels <= 12
  proved require padded[(1 << levels) - 1] == u64.max_value()

  claim every lane in 0..lanes { is_slot_of(result[lane], group[lane], padded) }

  var below = [0; lanes]
  for level in reverse 0..levels {
    invariant every lane in 0..lanes { 0 <= below[lane] <= max_ranges - (1 << level) }
    invariant every lane in 0..lanes { is_within(below[lane], 1 << level, group[lane], padded) }

    step = 1 << level
    for lane in 0..lanes {
      invariant every k in 0..lanes {
        is_within(below[k], if k < lane { step } else { 2 * step }, group[k], padded)
      }

      below[lane] += step & -Int(padded[below[lane] + step - 1] < group[lane])
    }
  }

  var slots = [u16(0); lanes]
  for lane in 0..lanes { slots[lane] = u16(below[lane]) }
  slots
}

// Whether the key's slot is one of the `size` from `first` on.
spec fn is_within(first: Int, size: Int, key: u64, cuts: [u64]) -> Bool {
  0 <= first < first + size <= cuts.size
    and (first == 0 or cuts[first - 1] < key)
    and key <= cuts[first + size - 1]
}
