// Samples the keys, and proposes where to cut the number line into narrow starting ranges.
//
// A poor proposal only costs compression. The ranges between the cuts cover every key, sampled or
// not, and they're then counted exactly. Each cut costs time, so a smooth spread gets few.

import masks
import sorted/numbers
import ./columns { Column }
import ./keys
import ./ranges { max_ranges }

// This leaves room for two more, around a key that nearly fills a chunk.
pub const max_cuts = max_ranges - 3

// Both are in ascending order. A cut at n parts the keys up to n from those above it.
pub data Proposal { cuts: List<u64>, sample: List<u64> }

// Two filters drop the edges between lumps that would slow the merging for little gain. Neither can
// do the other's job.
//
// - `without_chance` drops those that the sample made up. That costs little size, so every column
//   gets it. But it keeps holes that are real, however short and many they are.
// - `without_short_gaps` drops real ones too. That costs size where integers have holes, so it has
//   to be asked for. A grid's ticks ask, since their step is already gone, and the time to merge
//   them comes on top of the plain chunk's.
pub type ShortGaps = cut | ignore

pub fn propose<C: Column>(column: C, short_gaps: ShortGaps = :cut) -> Proposal {
  count = column.count()
  if count == 0 { return Proposal { cuts: [], sample: [] } }

  sizes = Sizes(count)
  var (sample, edges) = sample_with_edges(column, sizes.first_sample, sizes.most_edges)

  // If even two lumps were barely seen, others were missed.
  if sample.size < count and count_faint_lumps(edges) > 1 {
    (sample, edges) = sample_with_edges(column, sizes.full_sample, sizes.most_edges)
  }

  if short_gaps is :ignore { edges = without_short_gaps(edges, sample) }

  var cutter = Cutter {
    stripe: max(sample.size / stripes_for(count), 1),
    keys_per_sample: F64(count) / F64(sample.size),
  }

  cutter.cut_all(sample, edges, keys.all_ones(column.kind()))
  Proposal { cuts: take cutter.cuts, sample }
}

// How much work a column is worth. Sorting and merging are slow for each key, so these grow only as
// the root of its count, up to about a million. The multiples trade time against size, and a change
// to one changes the encoded bytes.
data Sizes { first_sample: Size, full_sample: Size, most_edges: Size }

fn Sizes.new(count: Size) -> Sizes {
  root = min(count.isqrt(), 1023)
  Sizes {
    // A smooth spread only needs some tens of samples in each stripe. The shortest columns are
    // taken whole.
    first_sample: max(8 * root, 256),

    // A lump has to be seen about three times. The largest sample has eight keys for each cut.
    full_sample: 32 * root,

    // Past this many edges, the lumps have under about six keys each in the full sample, and
    // `lump_edges` leaves out the least sure.
    most_edges: 5 * root,
  }
}

fn sample_with_edges<C: Column>(column: C, size: Size, most_edges: Size) -> (List<u64>, List<u32>) {
  sample = sorted_sample(column, size)
  edges = without_chance(lump_edges(sample, most_edges), sample)
  (sample, edges)
}

// The best number of bins for a smooth spread grows as the cube root of its count.
fn stripes_for(count: Size) -> Int { (1.3 * F64(count).cbrt()).to_int_clamped(2, 128) }

// Takes a key from each of `size` equal stretches. Its place there is pseudorandom, since a fixed
// stride could see only one column of an interleaved table.
pub fn sorted_sample<C: Column>(column: C, size: Size) -> List<u64> {
  var sample = column.keys_at(places(column.count(), min(size, column.count())))
  numbers.sort_u64s(edit sample)
  sample
}

simd fn places(count: Size, size: Size) -> List<u32> {
  require 1 <= size <= count <= 1 << 22

  // This is a stretch's length, in 512ths of a key. So a place is under 2^31, and can't wrap.
  stretch = u32((count << 9) / size)
  List.filled_by(size, i => {
    mixed = u32(i) *% 0x9e37_79b1
    chance = ((mixed ^ (mixed >> 15)) *% 0x85eb_ca6b) >> 22
    (u32(i) *% stretch +% ((chance *% (stretch >> 5)) >> 5)) >> 9
  })
}

// Returns each i where the gap after sample[i] parts two lumps. Such a gap dwarfs the three samples
// on one side of it, which is rare in a smooth spread. A far larger one may dwarf just two, but
// merging is slow among many lumps that small, so those gaps only count if there are at most `most`
// in all.
simd fn lump_edges(sample: [u64], most: Size) -> List<u32> {
  gaps = sample.size - 1

  // The ends are padded with gaps that nothing dwarfs. None is over 2^62, so two can be added.
  var sizes = List.filled(gaps + 4, u64(1) << 62)
  for i in 0..gaps { sizes[i + 2] = min(sample[i + 1] -% sample[i], u64(1) << 62) }

  var marks = List.filled(gaps.round_up(64), u8(0))
  for i in 0..gaps {
    (before, gap, after) = (sizes[i + 1], sizes[i + 2], sizes[i + 3])
    dwarfs_three = (gap > 1) & (gap / 64 >= min(sizes[i] +% before, after +% sizes[i + 4]))
    marks[i] = if dwarfs_three { 3 } else if gap / 4096 > min(before, after) { 2 } else { 0 }
  }

  least_mark = if marks.count(mark => mark > 0) <= most { 2 } else { 3 }
  var edges = List<u32>()
  for at in 0..marks.size by 64 {
    var found = masks.bitmask_x64(k => marks[at + k] >= u8(least_mark))
    while found != 0 {
      edges.push(u32(at + masks.first_set_bit(found)))
      found = masks.clear_first_set_bit(found)
    }
  }

  edges
}

// Cutting out a gap that's narrower than this saves under three bits for each key beside it.
const short_gap = 8

// Drops the edges at short gaps, but for those that set a common key apart.
fn without_short_gaps(take edges: List<u32>, sample: [u64]) -> List<u32> {
  edges.into_filtered(i => {
    sample[Int(i) + 1] - sample[i] >= short_gap or is_beside_common_key(sample, i)
  })
}

// Whether a key on either side of the gap after sample[i] was sampled six times or more.
fn is_beside_common_key(sample: [u64], i: Int) -> Bool {
  sample.get(i - 5) == sample[i] or sample.get(i + 6) == sample[i + 1]
}

// A spread is about even within this many samples.
const window = 256

// A sample of evenly spread integers has some of them three times and misses others, and those pass
// for lumps. So this drops the edges in each window whose repeats are only what chance would give.
fn without_chance(take edges: List<u32>, sample: [u64]) -> List<u32> {
  windows = sample.size / window
  if edges.is_empty() or windows == 0 { return edges }

  var all = Repeats { excess: 0.0, variance: 0.0 }
  is_even = List.filled_by(windows, i => {
    end = if i < windows - 1 { (i + 1) * window + 1 } else { sample.size }
    found = Repeats.among(sample[i * window..end]) else return false

    // One common key mustn't outweigh all the other windows.
    all.excess += min(found.excess, found.most_by_chance())
    all.variance += found.variance
    found.excess <= found.most_by_chance()
  })

  // Holes that are too few to show in one window may show in all of them together.
  if all.excess > all.most_by_chance() { return edges }
  edges.into_filtered(i => {
    not is_even[min(Int(i) / window, windows - 1)] or is_beside_common_key(sample, i)
  })
}

// How many more repeats some samples have than an even spread would, and how much that varies.
data Repeats { excess: F64, variance: F64 }

// Returns none if the keys are too far apart to repeat by chance, since any lumps are then real.
simd fn Repeats.among(sorted: [u64]) -> Repeats? {
  span = sorted[sorted.size - 1] - sorted[0]
  if span > 128 * sorted.size { return none }

  var distinct = 1
  for i in 1..sorted.size { distinct += Int(sorted[i] != sorted[i - 1]) }

  (size, integers) = (F64(sorted.size), F64(span + 1))
  likely = integers * (1.0 - (-size / integers).exp())
  Repeats { excess: likely - F64(distinct), variance: min(size, integers) - likely }
}

// This allows three standard deviations, and a little more for a spread that's smooth but not flat.
fn Repeats.most_by_chance(self) -> F64 { 3.0 * @variance.sqrt() + 0.05 * @variance }

fn count_faint_lumps(edges: [u32]) -> Int {
  var count = 0
  for i in 1..edges.size { count += Int(edges[i] - edges[i - 1] <= 3) }
  count
}

// Says which lumps get a cut on each side. If there isn't room for all, it's those whose keys would
// save the most bits. The widest gaps alone won't do, since they're usually among the rarest keys.
fn lumps_to_part(sample: [u64], edges: [u32]) -> List<Bool> {
  lumps = edges.size + 1
  if 2 * lumps + 2 <= max_cuts { return List.filled(lumps, true) }

  var order = List.filled_by(lumps, lump => u64(likely_saving(sample, edges, lump) * lumps + lump))

  numbers.sort_u64s(edit order)
  var is_parted = List.filled(lumps, false)
  for place in order.last_items((max_cuts - kept_spare) / 2) {
    is_parted[Int(place) % lumps] = true
  }

  is_parted
}

// This many cuts are kept for the stretches between the lumps that are parted.
const kept_spare = 96

// How many bits a lump's samples would lose by sharing a range with its farther neighbor.
fn likely_saving(sample: [u64], edges: [u32], lump: Int) -> Int {
  first = if lump > 0 { Int(edges[lump - 1]) + 1 } else { 0 }
  last = if lump < edges.size { Int(edges[lump]) } else { sample.size - 1 }
  shared_span = max(
    sample[last] - sample[max(first - 1, 0)],
    sample[min(last + 1, sample.size - 1)] - sample[first],
  )
  (last - first + 1) * (shared_span.bit_width() - (sample[last] - sample[first]).bit_width())
}

// A range should have no more than `stripe` samples. `spare` is how many more cuts may go in lumps.
type Cutter { stripe: Size, keys_per_sample: F64, cuts: List<u64> = [], spare: Int = 0 }

fn Cutter.cut_all(edit self, sample: [u64], edges: [u32], largest: u64) {
  is_parted = lumps_to_part(sample, edges)
  @spare = max_cuts - 4 - 2 * min(edges.size, is_parted.count(is_so => is_so))
  @cuts.reserve(2 * edges.size + 4 * sample.size / @stripe)

  // Extremes that the sample missed get ranges of their own, and don't widen a busy one. The
  // nearest of them may only be a lump's tail, so those are kept apart from the rest too.
  (low, high) = (sample[0], sample[sample.size - 1])
  reach = 8 * min(sample[min(2, sample.size - 1)] - low, low / 8)
  if low > reach { @cuts.push(low - reach - 1) }
  if low > 0 { @cuts.push(low - 1) }

  var start = 0
  for lump, i in edges {
    if not is_parted[lump] and not is_parted[lump + 1] { continue }

    @cut_lump(sample[start..Int(i) + 1])
    [after, before_next] = cuts_in_gap(sample, i)
    if is_parted[lump] { @cuts.push(after) }
    if is_parted[lump + 1] { @cuts.push(before_next) }
    start = Int(i) + 1
  }

  @cut_lump(sample[start..])
  @cuts.push(high)
  @cuts.push(high + 8 * min(high - sample[max(sample.size - 3, 0)], (largest - high) / 8))
  @cuts.dedup()
}

// Cuts at the roundest number in the lump, so that the ranges fill their offsets' bits.
fn Cutter.cut_lump(edit self, lump: [u64]) {
  decreases lump.size

  if @spare == 0 or not @is_worth_cutting(lump) { return }

  @spare -= 1
  (low, high) = (lump[0], lump[lump.size - 1])
  cut = low | (u64.max_value() >> (low ^ high).leading_zeros() >> 1)
  middle = lump.partition_point(key => key <= cut)
  if not (0 < middle < lump.size) { panic("the cut is between the lump's ends") }

  // allow(deep-input): each part's keys share one more bit, so this goes at most 64 deep.
  @cut_lump(lump[..middle])
  @cuts.push(cut)
  @cut_lump(lump[middle..])
}

inline fn Cutter.is_worth_cutting(self, lump: [u64]) -> Bool {
  span = lump[lump.size - 1] - lump[0]
  if span == 0 { return false }

  // The median may be over two standard deviations from where an even spread would have it.
  size = F64(lump.size)
  skew = F64(lump[lump.size / 2] - lump[0]) / F64(span) - 0.5

  // Or so many of the offsets may be unused that another bin would pay. The samples' span is short
  // of the keys' by a few samples' worth.
  unused = 1.0 - (F64(span) + 1.0) / (F64(u64.max_value() >> span.leading_zeros()) + 1.0)
  wasted_keys = (unused * size - 4.0) * @keys_per_sample
  lump.size > @stripe or skew * skew * size > 1.0 or wasted_keys > 200.0
}

// Returns a cut near each side of the gap after sample[i], so that stray keys in it don't widen
// either neighbor. A lump usually reaches a little past its last sample, so each side gets a margin
// that suits how far apart its samples are.
inline fn cuts_in_gap(sample: [u64], i: Int) -> [u64; 2] {
  (low, high) = (sample[i], sample[i + 1])
  limit = (high - low) / 32
  low_margin = 8 * min(limit, low - sample[max(i - 2, 0)])
  high_margin = 8 * min(limit, sample[min(i + 3, sample.size - 1)] - high)
  [low + low_margin, high - high_margin - 1]
}
