// Samples the keys, and proposes where to cut the number line into narrow starting ranges.
//
// A poor proposal only costs compression. The ranges between the cuts cover every key, sampled or
// not, and they're then counted exactly.

import random
import ./columns { Column }

// Each stripe of the sample gives at most four cuts, and its two ends give two more. Any that are
// left over go between lumps.
const max_stripes = 1023
pub const max_cuts = 4 * max_stripes + 2

const samples_per_stripe = 32

// Returns cuts in ascending order. A cut at n parts the keys up to n from those above it.
pub fn propose_cuts<C: Column>(column: C) -> List<u64> {
  require column.count() > 0

  // Merging takes time in the square of the number of ranges, so this keeps it linear in the keys.
  stripes = min(column.count().isqrt(), max_stripes)
  sample = sorted_sample(column, stripes * samples_per_stripe)

  // Extremes that the sample missed get ranges of their own, and don't widen a busy one.
  var cuts: List<u64> = [sample[sample.size - 1]]
  cut_below(edit cuts, sample[0])

  cut_at_quantiles(edit cuts, sample, stripes)
  cut_at_gaps(edit cuts, sample, stripes)
  cut_between_lumps(edit cuts, sample)
  cuts.sort()
  cuts.dedup()
  cuts
}

// Takes a key from each of `size` equal stretches. Its place there is pseudorandom, since a fixed
// stride could see only one column of an interleaved table.
fn sorted_sample<C: Column>(column: C, size: Size) -> List<u64> {
  count = column.count()
  if count <= size { return List.filled_by(count, i => column.key_at(i)).sorted() }

  var rng = random.new(0)
  List
    .filled_by(size, i => {
      start = i * count / size
      end = (i + 1) * count / size
      column.key_at(start + rng.below(end - start))
    })
    .sorted()
}

// Cuts the sample into stripes of equal counts. A key that repeats at a cut is set apart.
fn cut_at_quantiles(edit cuts: List<u64>, sample: [u64], stripes: Size) {
  for stripe in 1..stripes {
    at = stripe * sample.size / stripes
    cut_below(edit cuts, sample[at])
    if sample[at - 1] == sample[at] or sample.get(at + 1) == sample[at] { cuts.push(sample[at]) }
  }
}

// Cuts out the widest gap in each stripe of the distinct keys. If there are no
// more gaps than stripes, every one of them is set apart.
fn cut_at_gaps(edit cuts: List<u64>, sample: [u64], stripes: Size) {
  var gaps = List<Int>()
  for i in 0..sample.size - 1 {
    if sample[i] < sample[i + 1] { gaps.push(i) }
  }

  for stripe in 0..stripes {
    start = stripe * gaps.size / stripes
    end = (stripe + 1) * gaps.size / stripes
    if gaps[start..end].max_by(i => sample[i + 1] - sample[i]) is some(widest) {
      cuts.extend(cuts_in_gap(sample, widest))
    }
  }
}

// A stripe may hold several lumps, or several keys that repeat. So this cuts out each gap that
// dwarfs the three samples on one side of it, which is rare in a smooth spread. If there isn't room
// for all the new cuts, the widest gaps are taken.
fn cut_between_lumps(edit cuts: List<u64>, sample: [u64]) {
  taken = Set.of(cuts)
  var edges = List<Int>()
  for i in 2..sample.size - 3 {
    gap = sample[i + 1] - sample[i]
    nearby = min(sample[i] - sample[i - 2], sample[i + 3] - sample[i + 1])
    if gap <= 1 or gap / 64 < nearby { continue }
    if not cuts_in_gap(sample, i).all(cut => taken.has(cut)) { edges.push(i) }
  }

  edges.sort_by(i => sample[i + 1] - sample[i])
  for i in edges.last_items((max_cuts - taken.size) / 2) { cuts.extend(cuts_in_gap(sample, i)) }
}

// Returns a cut near each side of the gap after sample[i], so that stray keys in it don't widen
// either neighbor. A lump usually reaches a little past its last sample, so each side gets a margin
// that suits how far apart its samples are.
fn cuts_in_gap(sample: [u64], i: Int) -> [u64; 2] {
  (low, high) = (sample[i], sample[i + 1])
  limit = (high - low) / 32
  low_margin = 8 * min(limit, low - sample[max(i - 2, 0)])
  high_margin = 8 * min(limit, sample[min(i + 3, sample.size - 1)] - high)
  [low + low_margin, high - high_margin - 1]
}

fn cut_below(edit cuts: List<u64>, key: u64) {
  if key > 0 { cuts.push(key - 1) }
}
