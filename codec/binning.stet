// Learns a chunk's bins.

import ./cheapest { is_cheapest_merging }
import ./columns { Column }
import ./cost { Prices }
import ./keys { Kind }
import ./merging
import ./ranges { Count, Partition, Range, Slot, max_keys }
import ./ranges { are_counted, is_ascending, is_tally, slot_of, starting_ranges }
import ./tables { index_size }
import ./tally { Tally }
import ./vectors { number_at }

// Each key has a slot, which tells its bin. The slots are packed as indexes of `bin_of_slot`, and
// padded to a multiple of 64.
pub data Binned { bins: List<Range>, bin_of_slot: List<u16>, slot_of_key: List<u8> }

pub fn Binned.slots_from(self, index: Size) -> [u8] {
  @slot_of_key[index * index_size(@bin_of_slot.size)..]
}

pub fn Binned.bin_at(self, index: Int) -> Int {
  @bin_of_slot[Int(columns.load(@slot_of_key, index, index_size(@bin_of_slot.size)))]
}

// Whether each key is in the bin that it's labeled with, and in no other.
pub spec fn Binned.has_each_once(self, keys: [u64]) -> Bool {
  every i, key in keys {
    slot = number_at(@slot_of_key, i, index_size(@bin_of_slot.size))
    (i + 1) * index_size(@bin_of_slot.size) <= @slot_of_key.size
      and slot < @bin_of_slot.size
      and is_only_in(key, @bins, @bin_of_slot[Int(slot)])
  }
}

spec fn is_only_in(key: u64, bins: [Range], label: Int) -> Bool {
  0 <= label < bins.size and every i, bin in bins { bin.has(key) == (i == label) }
}

// Whether the bins are a merging of the keys' starting ranges, and no other is cheaper.
spec fn are_cheapest(bins: [Range], keys: [u64], cuts: [u64], kind: Kind) -> Bool {
  keys.size <= max_keys
    and is_cheapest_merging(
      bins,
      starting_ranges(keys, cuts, cuts.size + 1),
      prices_for(keys.size, kind),
    )
}

// The starting ranges lie between the cuts, which are in ascending order.
pub fn choose<C: Column>(column: C, cuts: [u64]) -> Binned {
  require 1 <= column.count() <= max_keys

  spec keys = column.all_keys()

  // Each key is in exactly one bin, whatever the sample missed.
  claim result.has_each_once(keys)
  claim is_ascending(result.bins) and are_counted(result.bins, keys)
  claim are_cheapest(result.bins, keys, cuts, column.kind())

  Tally { slots, slot_of_key } = tally.of_column(column, cuts)
  Partition { ranges: bins, labels: bin_of_slot } =
    merge_slots(slots, column.kind(), column.count(), proof_only(keys), proof_only(cuts))
  Binned { bins, bin_of_slot, slot_of_key }
}

// Learns the bins of a column from which `count` copies of a key were taken. Returns none if that
// key would share a bin.
pub fn choose_beside<C: Column>(
  others: C,
  take proposed: List<u64>,
  key: u64,
  count: Count,
) -> Binned? {
  require count > 0, others.count() + count <= max_keys

  spec keys = others.all_keys()
  spec own = Range { low: key, high: key, count }

  // Each of the others is in exactly one bin, and the key is in none.
  claim if result is some(binned) {
    binned.has_each_once(keys) and every bin in binned.bins { not bin.has(key) }
  }

  // With a bin for the key put back, they're the cheapest for the whole column.
  claim if result is some(binned) and keys.size > 0 {
    any at in 0..=binned.bins.size {
      are_cheapest(
        binned.bins[..at] + [own] + binned.bins[at..],
        keys + copies(key, count),
        cuts_around(key, old proposed),
        others.kind(),
      )
    }
  }

  if others.count() == 0 { return Binned { bins: [], bin_of_slot: [], slot_of_key: [] } }

  cuts = cuts_around(key, proposed)
  var Tally { slots, slot_of_key } = tally.of_column(others, cuts)
  slot = cuts.partition_point(cut => cut < key)
  proof ranges.slot_parts_cuts(key, cuts)
  prove slot == slot_of(key, cuts)

  spec whole = keys + copies(key, count)
  slots[slot].add(Slot { low: key, high: key, count })
  prove every i, tallied in slots { tallied.is_of(i, whole, cuts) } by {
    ranges.tallies_join(i, keys, copies(key, count), cuts)
    copies_share_a_slot(i, key, count, cuts)
  }

  merged =
    merge_slots(slots, others.kind(), others.count() + count, proof_only(whole), proof_only(cuts))
  label = merged.labels[slot]
  if merged.ranges[label] != (Range { low: key, high: key, count }) { return none }

  prove whole.count(other => own.has(other)) == keys.count(other => own.has(other)) + count
  prove every other in keys { other != key }

  spec all_bins = merged.ranges
  Partition { ranges: bins, labels: bin_of_slot } = without_bin(merged, label)
  prove bins[..label] + [own] + bins[label..] == all_bins
  Binned { bins, bin_of_slot, slot_of_key }
}

// Gives the key a slot of its own.
fn cuts_around(key: u64, take cuts: List<u64>) -> List<u64> {
  at = cuts.partition_point(cut => cut < key)
  cuts.insert(at, key)
  if key > 0 { cuts.insert(at, key - 1) }
  cuts
}

// The slots that were in the bin are left with a neighbor's label.
fn without_bin(take merged: Partition, removed: u16) -> Partition {
  claim removed < (old merged).ranges.size and result.ranges == (old merged).ranges.without(removed)
  claim result.labels.size == (old merged).labels.size
  claim every i, label in (old merged).labels {
    label == removed or result.labels[i] == if label > removed { label - 1 } else { label }
  }

  _ = merged.ranges.remove(removed)
  for edit label in merged.labels { label -= u16(label >= removed and label > 0) }
  merged
}

spec fn copies(key: u64, count: Int) -> List<u64> {
  claim result.size == max(count, 0) and every each_key in result { each_key == key }
  decreases count

  if count <= 0 { [] } else { copies(key, count - 1) + [key] }
}

proof fn copies_share_a_slot(slot: Int, key: u64, count: Int, cuts: [u64]) {
  require count > 0

  spec keys = copies(key, count)
  claim if slot == slot_of(key, cuts) {
    ranges.count_in(slot, keys, cuts) == count
      and ranges.least_in(slot, keys, cuts) == key
      and ranges.greatest_in(slot, keys, cuts) == key
  } else {
    ranges.count_in(slot, keys, cuts) == 0 and ranges.greatest_in(slot, keys, cuts) == 0
  }

  decreases count

  if count > 1 { copies_share_a_slot(slot, key, count - 1, cuts) }
}

// Returns the bins, with a label for each slot.
fn merge_slots(
  slots: [Slot],
  kind: Kind,
  count: Count,
  keys: ProofOnly<List<u64>>,
  cuts: ProofOnly<List<u64>>,
) -> Partition {
  proved require is_tally(slots, keys, cuts), count == keys.size

  claim is_ascending(result.ranges) and are_counted(result.ranges, keys)
  claim result.labels.size == slots.size
  claim every key in keys {
    is_only_in(key, result.ranges, result.labels[slot_of(key, cuts)])
  }

  claim are_cheapest(result.ranges, keys, cuts, kind)

  start = ranges.drop_empty(slots, keys, cuts)
  merged = merging.merge(start, prices_for(count, kind))
  proof merging.counts_are_kept(merged.ranges, start.ranges, start.ranges.size, keys)
  merged
}

// A bin's entry has its lowest key and a byte for its width. Its class takes up to two more.
fn prices_for(count: Count, kind: Kind) -> Prices { Prices(u8(8 * (kind.size + 3)), count) }
