// Ranges of keys, and how many of a chunk's keys each has.

// Arrays are coded in chunks of at most this many keys, which bounds the encoder's working memory.
pub const max_keys = 1 << 22
pub const max_ranges = 1 << 12

pub type Count = Int where 0 <= it <= max_keys

// The keys from low to high, inclusive, and how many of a chunk's keys are among them.
pub data Range { low: u64, high: u64, count: Count } where low <= high

// Each label is the position of the range that a slot, or a narrower range, is in.
pub data Partition { ranges: List<Range>, labels: List<u16> }

pub fn Range.has(self, key: u64) -> Bool { @low <= key <= @high }

// Each range lies wholly above all those before it, so no two overlap.
pub spec fn is_ascending(ranges: [Range]) -> Bool {
  every j in 0..ranges.size {
    every i in 0..j { ranges[i].high < ranges[j].low }
  }
}

pub spec fn total(ranges: [Range]) -> Int { ranges.sum(range => range.count) }

// Whether each range's count is the number of the keys that are in it.
pub spec fn are_counted(ranges: [Range], keys: [u64]) -> Bool {
  every range in ranges { range.count == keys.count(key => range.has(key)) }
}

// Whether the range that's named by the label at `at` reaches from low to high.
pub spec fn Partition.covers(self, at: Int, low: u64, high: u64) -> Bool {
  0 <= at < @labels.size
    and @labels[at] < @ranges.size
    and @ranges[@labels[at]].low <= low
    and high <= @ranges[@labels[at]].high
}

// A key's slot is how many cuts are below it.
pub spec fn slot_of(key: u64, cuts: [u64]) -> Int {
  opaque

  claim 0 <= result <= cuts.size

  cuts.count(cut => cut < key)
}

pub spec fn count_in(slot: Int, keys: [u64], cuts: [u64]) -> Int {
  keys.count(key => slot_of(key, cuts) == slot)
}

// The least of the keys in a slot, or the largest u64 if there are none.
pub spec fn least_in(slot: Int, keys: [u64], cuts: [u64]) -> u64 {
  claim if count_in(slot, keys, cuts) == 0 { result == u64.max_value() }

  last = keys.last() else return u64.max_value()
  earlier = least_in(slot, keys[..keys.size - 1], cuts)
  if slot_of(last, cuts) == slot { min(earlier, last) } else { earlier }
}

// The greatest of the keys in a slot, or 0 if there are none.
pub spec fn greatest_in(slot: Int, keys: [u64], cuts: [u64]) -> u64 {
  last = keys.last() else return 0
  earlier = greatest_in(slot, keys[..keys.size - 1], cuts)
  if slot_of(last, cuts) == slot { max(earlier, last) } else { earlier }
}

pub spec fn Slot.is_of(self, slot: Int, keys: [u64], cuts: [u64]) -> Bool {
  @count == count_in(slot, keys, cuts)
    and @low == least_in(slot, keys, cuts)
    and @high == greatest_in(slot, keys, cuts)
}

// Whether there's a slot on each side of every cut, with the count and the extremes of its keys.
pub spec fn is_tally(slots: [Slot], keys: [u64], cuts: [u64]) -> Bool {
  slots.size == cuts.size + 1 and every i, slot in slots { slot.is_of(i, keys, cuts) }
}

// The keys that have been seen between two cuts. Until there's one, low is above high.
pub data Slot { low: u64, high: u64, count: Count }

pub inline fn Slot.add(edit self, other: Slot) {
  (@low, @high, @count) = (min(@low, other.low), max(@high, other.high), @count + other.count)
}

// The starting ranges of the slots before `end`. Each slot that has keys gives one, which reaches
// from the least of them to the greatest.
pub spec fn starting_ranges(keys: [u64], cuts: [u64], end: Int) -> List<Range> {
  decreases end

  if end <= 0 or keys.size > max_keys { return [] }
  earlier = starting_ranges(keys, cuts, end - 1)
  count = count_in(end - 1, keys, cuts)
  if count == 0 { return earlier }

  proof slot_has_extremes(end - 1, keys, cuts)
  earlier
    + [Range { low: least_in(end - 1, keys, cuts), high: greatest_in(end - 1, keys, cuts), count }]
}

// Whether the ranges' counts, up to either end of any one, add up to the keys that are that low.
pub spec fn add_up(ranges: [Range], keys: [u64]) -> Bool {
  every i, range in ranges {
    total(ranges[..i]) == keys.count(key => key < range.low)
      and total(ranges[..i + 1]) == keys.count(key => key <= range.high)
  }
}

// Returns a range for each slot that has keys, and a label for every slot. An empty one's is 0.
pub fn drop_empty(
  slots: [Slot],
  keys: ProofOnly<List<u64>>,
  cuts: ProofOnly<List<u64>>,
) -> Partition {
  proved require is_tally(slots, keys, cuts), keys.size <= max_keys

  claim result.ranges == starting_ranges(keys, cuts, slots.size)
  claim is_ascending(result.ranges) and add_up(result.ranges, keys)
  claim total(result.ranges) == keys.size and result.labels.size == slots.size
  claim every key in keys { result.covers(slot_of(key, cuts), key, key) }

  var ranges = List<Range>(), labels = List<u16>()
  ranges.reserve(slots.size)
  labels.reserve(slots.size)
  for i, slot in slots {
    invariant ranges == starting_ranges(keys, cuts, i) and labels.size == i
    invariant is_ascending(ranges) and every range in ranges { slot_of(range.high, cuts) < i }
    invariant add_up(ranges, keys) and total(ranges) == count_before(i, keys, cuts)
    invariant every k in 0..i {
      slots[k].count == 0
        or labels[k] < ranges.size
          and ranges[labels[k]].low == slots[k].low
          and ranges[labels[k]].high == slots[k].high
    }

    proof counts_add_up(i, keys, cuts)
    if slot.count == 0 {
      labels.push(0)
      continue
    }

    proof slot_has_extremes(i, keys, cuts)
    prove every range in ranges { range.high < slot.low } by {
      slots_keep_order(slot.low, range.high, cuts)
    }

    spec before = ranges
    labels.push(u16(ranges.size))
    ranges.push(Range { low: slot.low, high: slot.high, count: slot.count })
    prove every k in 0..=before.size { ranges[..k] == before[..k] }
  }

  prove every key in keys {
    slots[slot_of(key, cuts)].count > 0
      and slots[slot_of(key, cuts)].low <= key <= slots[slot_of(key, cuts)].high
  } by {
    slot_has_extremes(slot_of(key, cuts), keys, cuts)
  }

  Partition { ranges, labels }
}

spec fn count_before(slot: Int, keys: [u64], cuts: [u64]) -> Int {
  keys.count(key => slot_of(key, cuts) < slot)
}

proof fn slots_keep_order(a: u64, b: u64, cuts: [u64]) {
  claim if a <= b { slot_of(a, cuts) <= slot_of(b, cuts) }
}

proof fn slot_has_extremes(slot: Int, keys: [u64], cuts: [u64]) {
  spec least = least_in(slot, keys, cuts)
  spec greatest = greatest_in(slot, keys, cuts)
  claim if count_in(slot, keys, cuts) > 0 {
    least <= greatest and slot_of(least, cuts) == slot and slot_of(greatest, cuts) == slot
  } else {
    greatest == 0
  }

  claim every key in keys {
    if slot_of(key, cuts) == slot { count_in(slot, keys, cuts) > 0 and least <= key <= greatest }
  }

  decreases keys.size

  if keys.size > 0 { slot_has_extremes(slot, keys[..keys.size - 1], cuts) }
}

proof fn counts_add_up(slot: Int, keys: [u64], cuts: [u64]) {
  spec least = least_in(slot, keys, cuts)
  spec greatest = greatest_in(slot, keys, cuts)
  claim count_before(slot + 1, keys, cuts)
    == count_before(slot, keys, cuts) + count_in(slot, keys, cuts)
  claim if count_in(slot, keys, cuts) > 0 {
    count_before(slot, keys, cuts) == keys.count(key => key < least)
      and count_before(slot + 1, keys, cuts) == keys.count(key => key <= greatest)
  }

  slot_has_extremes(slot, keys, cuts)
  if count_in(slot, keys, cuts) > 0 {
    prove every key in keys {
      (slot_of(key, cuts) < slot) == (key < least)
        and (slot_of(key, cuts) < slot + 1) == (key <= greatest)
    }
  }
}

// Cuts that are in order are below a key up to its slot, and not from there on.
pub proof fn slot_parts_cuts(key: u64, cuts: [u64]) {
  require cuts.is_sorted()
  claim every i, cut in cuts { (cut < key) == (i < slot_of(key, cuts)) }
}

pub proof fn tallies_join(slot: Int, a: [u64], b: [u64], cuts: [u64]) {
  claim count_in(slot, a + b, cuts) == count_in(slot, a, cuts) + count_in(slot, b, cuts)
  claim least_in(slot, a + b, cuts) == min(least_in(slot, a, cuts), least_in(slot, b, cuts))
  claim greatest_in(slot, a + b, cuts)
    == max(greatest_in(slot, a, cuts), greatest_in(slot, b, cuts))
  decreases b.size

  if b.size > 0 { tallies_join(slot, a, b[..b.size - 1], cuts) }
}
