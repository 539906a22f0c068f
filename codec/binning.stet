// Learns a chunk's bins.

import ./columns { Column }
import ./cost { Prices }
import ./keys { Kind }
import ./merging
import ./ranges { Count, Partition, Range, Slot, max_keys }
import ./sampling
import ./tables { index_size }
import ./tally { Tally }

// Each key has a slot, which tells its bin. The slots are packed as indexes of `bin_of_slot`, and
// padded to a multiple of 64.
pub data Binned { bins: List<Range>, bin_of_slot: List<u16>, slot_of_key: List<u8> }

pub fn Binned.slots_from(self, index: Size) -> [u8] {
  @slot_of_key[index * index_size(@bin_of_slot.size)..]
}

pub fn Binned.bin_at(self, index: Int) -> Int {
  @bin_of_slot[Int(columns.load(@slot_of_key, index, index_size(@bin_of_slot.size)))]
}

pub fn choose<C: Column>(column: C) -> Binned {
  require 1 <= column.count() <= max_keys

  // Each key is in the bin that it's labeled with, whatever the sample missed.
  tested claim every i in 0..column.count() {
    result.bins[result.bin_at(i)].has(column.keys_at([u32(i)])[0])
  }

  Tally { slots, slot_of_key } = tally.of_column(column, sampling.propose_cuts(column))
  Partition { ranges: bins, labels: bin_of_slot } =
    merge_slots(slots, column.kind(), column.count())
  Binned { bins, bin_of_slot, slot_of_key }
}

// Learns the bins of a column from which `count` copies of a key were taken. They're the cheapest
// for the whole of it, less the key's own. Returns none if that key would share a bin.
pub fn choose_beside<C: Column>(others: C, key: u64, count: Count) -> Binned? {
  require count > 0, others.count() + count <= max_keys

  if others.count() == 0 { return Binned { bins: [], bin_of_slot: [], slot_of_key: [] } }
  var cuts = sampling.propose_cuts(others)
  at = cuts.partition_point(cut => cut < key)
  cuts.insert(at, key)
  if key > 0 { cuts.insert(at, key - 1) }
  slot = at + Int(key > 0)

  var Tally { slots, slot_of_key } = tally.of_column(others, cuts)
  slots[slot].add(Slot { low: key, high: key, count })
  var Partition { ranges: bins, labels } = merge_slots(slots, others.kind(), others.count() + count)
  own = labels[slot]
  if bins.remove(own).count > count { return none }

  // The key's slot is now empty, so any label will do for it.
  for edit label in labels { label -= u16(label >= own and label > 0) }
  Binned { bins, bin_of_slot: labels, slot_of_key }
}

// Returns the bins, with a label for each slot.
fn merge_slots(slots: [Slot], kind: Kind, count: Count) -> Partition {
  // No two bins overlap, and each slot's keys are in the one that it's labeled with.
  claim ranges.is_ascending(result.ranges) and result.labels.size == slots.size
  claim every i, slot in slots { slot.count == 0 or result.covers(i, slot.low, slot.high) }

  claim merging.is_cheapest_merging(
    result.ranges,
    ranges.drop_empty(slots).ranges,
    prices_for(count, kind),
  )

  merging.merge(ranges.drop_empty(slots), prices_for(count, kind))
}

// A bin's entry has its lowest key and a byte for its width. Its class takes up to two more.
fn prices_for(count: Count, kind: Kind) -> Prices { Prices(u8(8 * (kind.size + 3)), count) }
