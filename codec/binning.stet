// Learns a chunk's bins.

import ./columns { Column }
import ./cost { Prices }
import ./keys { Kind }
import ./merging
import ./ranges { Count, Partition, Range, max_keys }
import ./sampling
import ./tables { index_size }
import ./vectors { vector_size }

// Each key has a slot, which tells its bin. The slots are packed as indexes of `bin_of_slot`, and
// padded to a multiple of 64.
pub data Binned { bins: List<Range>, bin_of_slot: List<u16>, slots: List<u8> }

pub fn Binned.slots_from(self, index: Size) -> [u8] {
  @slots[index * index_size(@bin_of_slot.size)..]
}

pub fn Binned.bin_at(self, index: Int) -> Int {
  @bin_of_slot[Int(columns.load(@slots, index, index_size(@bin_of_slot.size)))]
}

pub fn choose<C: Column>(column: C) -> Binned {
  Partition { ranges: bins, labels } =
    choose_bins(List.filled_by(column.count(), i => column.key_at(i)), column.kind())
  slot_size = index_size(bins.size)
  var slots = List.filled(labels.size.round_up(vector_size) * slot_size, u8(0))
  for i, label in labels { columns.store(edit slots, i, slot_size, label) }
  Binned { bin_of_slot: List.filled_by(bins.size, i => u16(i)), bins, slots }
}

// A bin's entry has its lowest key and a byte for its width. Its class takes up to two more.
inline fn entry_size(kind: Kind) -> Int { kind.size + 3 }

fn choose_bins(keys: [u64], kind: Kind) -> Partition {
  require 1 <= keys.size <= max_keys

  // Each key is in the bin that it's labeled with, and in no other, whatever the sample missed.
  claim result.labels.size == keys.size
  claim every i, key in keys {
    result.labels[i] < result.ranges.size and every at, bin in result.ranges {
      (bin.low <= key <= bin.high) == (at == result.labels[i])
    }
  }

  claim merging.is_cheapest_merging(
    result.ranges,
    starting_ranges(keys).ranges,
    prices_for(keys.size, kind),
  )

  merging.merge(starting_ranges(keys), prices_for(keys.size, kind))
}

fn starting_ranges(keys: [u64]) -> Partition { ranges.partition(keys, sampling.propose_cuts(keys)) }

fn prices_for(count: Count, kind: Kind) -> Prices { Prices(u8(8 * entry_size(kind)), count) }
