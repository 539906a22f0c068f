// Groups bins that are about equally common into classes.
//
// The entropy coder has only 256 states, so that its tables fit in vector registers. So it codes a
// bin's class, and a few plain bits then say which of the class's bins is meant.

import ./ranges { Count, max_ranges }
import ./tables

pub const states = 256
pub const max_classes = 64

pub type Weight = Int where 1 <= it <= states
pub type IndexBits = Int where 0 <= it <= 12

// The next 2^index_bits bins, which have `weight` of the coder's states between them.
pub data Class { weight: Weight, index_bits: IndexBits }

pub fn bin_count(classes: [Class]) -> Int { classes.sum(class => 1 << class.index_bits) }

pub fn total_weight(classes: [Class]) -> Int { classes.sum(class => class.weight) }

pub fn are_possible(classes: [Class]) -> Bool {
  classes.size <= max_classes
    and total_weight(classes) == states
    and bin_count(classes) <= max_ranges
}

// Returns classes for bins that have these counts, which are best in descending order. The last
// class may need empty bins to fill it, and each of those costs `entry_bits`. Up to `spare_bits`
// are spent on saving the coders a pass.
pub fn fit(counts: [Count], entry_bits: Int, spare_bits: Int = 0) -> List<Class> {
  require 1 <= counts.size <= max_ranges

  var before = List.filled(counts.size + 1, 0)
  for i, count in counts { before[i + 1] = before[i] + count }

  // One class needs no entropy coder, and classes of one bin need no indexes.
  only = [Class { weight: states, index_bits: u64(counts.size - 1).bit_width() }].list()
  if counts.size == 1 { return only }
  best = cheapest(before, entry_bits)
  affordable = size_in_bits(best, before, entry_bits) + F64(spare_bits)
  if size_in_bits(only, before, entry_bits) <= affordable { return only }
  if counts.size > max_classes or counts.size == best.size { return best }
  apart = weighted(List<IndexBits>.filled(counts.size, 0), before)
  if size_in_bits(apart, before, entry_bits) <= affordable { apart } else { best }
}

// `before` has the bins' running counts.
fn cheapest(before: [Int], entry_bits: Int) -> List<Class> {
  // A class takes two bytes, and makes the coder a little less exact.
  var class_price = 16.0 + F64(before[before.size - 1]) / 8192.0
  loop {
    sizes = cheapest_sizes(before, class_price, F64(entry_bits))
    if sizes.size <= max_classes { return weighted(sizes, before) }
    class_price *= 2.0
  }
}

// Estimates the labels and the table. The entropy coders' states take about nine bytes.
fn size_in_bits(classes: [Class], before: [Int], entry_bits: Int) -> F64 {
  var bits = if classes.size > 1 { 72.0 } else { 0.0 }, start = 0
  for class in classes {
    end = start + (1 << class.index_bits)
    count = before[min(end, before.size - 1)] - before[start]
    bits += 16.0 + F64(count) * (F64(class.index_bits + 8) - weight_logs[class.weight])
    start = end
  }

  bits + F64(start * entry_bits)
}

const weight_logs: List<F64> = List.filled_by(states + 1, weight => F64(max(weight, 1)).log2())

// Returns each class's index bits, by dynamic programming.
fn cheapest_sizes(before: [Int], class_price: F64, entry_bits: F64) -> List<IndexBits> {
  bins = before.size - 1
  total = before[bins]
  limit = if bins <= tables.max_short { tables.max_short } else { max_ranges }
  states_per_key = F64(states) / F64(total)

  // Each state that a class takes costs the other classes this many bits.
  state_price = 1.0 / (states_per_key * F64(2.0).ln())

  var costs = List.filled(bins + 1, 0.0), choices = List<IndexBits>.filled(bins, 0)
  for start in reverse 0..bins {
    var least = F64.infinity(), choice = 0
    for bits in 0..=min(u64(bins - start - 1).bit_width(), u64(limit - start).bit_width() - 1) {
      end = min(start + (1 << bits), bins)
      count = F64(before[end] - before[start])
      weight = (count * states_per_key + 0.5).to_int_clamped(1, states)
      coding = count * (F64(bits) - weight_logs[weight]) + F64(weight) * state_price
      cost = coding + F64(start + (1 << bits) - end) * entry_bits + costs[end]
      if cost < least { (least, choice) = (cost, bits) }
    }

    (costs[start], choices[start]) = (least + class_price, choice)
  }

  var sizes = List<IndexBits>(), start = 0
  while start < bins {
    sizes.push(choices[start])
    start += 1 << choices[start]
  }

  sizes
}

// Shares out the states in proportion to the counts, and mends the rounding where that costs least.
fn weighted(sizes: [IndexBits], before: [Int]) -> List<Class> {
  bins = before.size - 1
  var start = 0
  shares = sizes.map(bits => {
    count = before[min(start + (1 << bits), bins)] - before[start]
    start += 1 << bits
    F64(count * states) / F64(before[bins])
  })

  var weights = shares.map(share => (share + 0.5).to_int_clamped(1, states))
  excess = weights.sum() - states
  change = -excess.sign()
  for _ in 0..excess.abs() {
    var best = 0, most = -F64.infinity()
    for i, weight in weights {
      if weight + change == 0 { continue }
      gain = shares[i] * (weight_logs[weight + change] - weight_logs[weight])
      if gain > most { (best, most) = (i, gain) }
    }

    weights[best] += change
  }

  List.filled_by(sizes.size, i => Class { weight: weights[i], index_bits: sizes[i] })
}
