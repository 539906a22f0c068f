// Samples the keys, and proposes where to cut the number line into narrow starting ranges.
//
// A poor proposal only costs compression. The ranges between the cuts cover every key, sampled or
// not, and they're then counted exactly.

import random

// Each stripe of the sample gives at most four cuts, and its two ends give two more.
const max_stripes = 1023
pub const max_cuts = 4 * max_stripes + 2

const samples_per_stripe = 32

// Returns cuts in ascending order. A cut at n parts the keys up to n from those above it.
pub fn propose_cuts(keys: [u64]) -> List<u64> {
  require not keys.is_empty()

  // Merging takes time in the square of the number of ranges, so this keeps it linear in the keys.
  stripes = min(keys.size.isqrt(), max_stripes)
  sample = sorted_sample(keys, stripes * samples_per_stripe)

  // Extremes that the sample missed get ranges of their own, and don't widen a busy one.
  var cuts: List<u64> = [sample[sample.size - 1]]
  cut_below(edit cuts, sample[0])

  cut_at_quantiles(edit cuts, sample, stripes)
  cut_at_gaps(edit cuts, sample, stripes)
  cuts.sort()
  cuts.dedup()
  cuts
}

// Takes a key from each of `size` equal stretches. Its place there is pseudorandom, since a fixed
// stride could see only one column of an interleaved table.
fn sorted_sample(keys: [u64], size: Size) -> List<u64> {
  if keys.size <= size { return keys.sorted() }

  var rng = random.new(0)
  List
    .filled_by(size, i => {
      start = i * keys.size / size
      end = (i + 1) * keys.size / size
      keys[start + rng.below(end - start)]
    })
    .sorted()
}

// Cuts the sample into stripes of equal counts. A key that repeats at a cut is set apart.
fn cut_at_quantiles(edit cuts: List<u64>, sample: [u64], stripes: Size) {
  for stripe in 1..stripes {
    at = stripe * sample.size / stripes
    cut_below(edit cuts, sample[at])
    if sample[at - 1] == sample[at] or sample.get(at + 1) == sample[at] { cuts.push(sample[at]) }
  }
}

// Cuts on both sides of the widest gap in each stripe of the distinct keys, which parts the lumps.
// If there are no more gaps than stripes, every distinct key is set apart.
fn cut_at_gaps(edit cuts: List<u64>, sample: [u64], stripes: Size) {
  var distinct_keys = copy sample
  distinct_keys.dedup()
  gaps = List.filled_by(distinct_keys.size - 1, i => distinct_keys[i + 1] - distinct_keys[i])

  for stripe in 0..stripes {
    start = stripe * gaps.size / stripes
    end = (stripe + 1) * gaps.size / stripes
    if gaps[start..end].find_max_by(gap => gap) is some(widest) {
      cuts.push(distinct_keys[start + widest])
      cut_below(edit cuts, distinct_keys[start + widest + 1])
    }
  }
}

fn cut_below(edit cuts: List<u64>, key: u64) {
  if key > 0 { cuts.push(key - 1) }
}
