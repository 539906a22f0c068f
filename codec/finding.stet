// Looks for a chunk's grid in the sample that its plain bins came from.
//
// Most chunks have none, and that has to be seen quickly. So grids are fitted to small groups of
// numbers, some of which will have no stray, and are first tried on a few more.

import ./chunk { Survey }
import ./fitting
import ./gains
import ./grids { Grid }
import ./keys { KeySize, Kind, largest }
import ./ranges { Count }

// `count` is the chunk's, which is more than the survey's if a common key was taken out. `size`
// is the bytes that it takes without a grid.
pub fn find(survey: Survey, kind: Kind, count: Count, size: Int) -> Grid? {
  if survey.sample.size < group_size { return none }

  probe = Probe(survey, count)
  if is_crowded(probe.sorted) { return none }

  var found = List<Grid>()
  for places in groups[..probe.groups] {
    var group = [u64(0); group_size]
    for i, place in places {
      group[i] = probe.sorted[Int(place) * probe.sorted.size / 256]
    }

    fitting.add_grids(group, kind, edit found)
  }

  if kind.family is :float and probe.sorted.size > few_size {
    fitting.add_grids(smallest_floats(probe.sorted, kind), kind, edit found)
  }

  if found.is_empty() { return none }
  few = spaced(probe.sorted, few_size)
  found.retain(grid => is_promising(grid, few))
  if found.is_empty() or not any_could_pay(found, few, survey, size) { return none }

  grid = try cheapest(found, few, survey, kind)
  fitting.narrowed(grid, parted(grid, survey.sample).0)
}

const group_size = 5
const few_size = 64

// Each group's places in the probe, in 256ths. Half of the groups reach across lumps, and half are
// close together, since only the smaller singles may show their last digit. The gaps are uneven, or
// a column with every tick would seem to have a longer step.
const groups: [[u8; group_size]; 12] = [
  [8, 57, 120, 154, 233],
  [36, 43, 61, 67, 79],
  [23, 90, 133, 202, 246],
  [171, 184, 189, 207, 215],
  [15, 74, 110, 179, 225],
  [92, 102, 115, 123, 141],
  [31, 51, 146, 195, 241],
  [210, 217, 230, 236, 251],
  [3, 84, 128, 164, 223],
  [5, 13, 18, 28, 46],
  [41, 69, 159, 187, 253],
  [131, 138, 151, 156, 174],
]

// Returns a group of the floats that are nearest zero, on the side that has more of them. It leaves
// out the very nearest, which strays often are.
fn smallest_floats(sorted: [u64], kind: Kind) -> [u64] {
  require sorted.size > few_size

  zero = sorted.partition_point(key => key < keys.to_key(kind, 0))
  if 2 * zero < sorted.size { sorted[zero + 2..zero + 10] } else { sorted[zero - 10..zero - 2] }
}

// Returns at most this many of the keys, evenly spaced. They leave out `skipped` keys from `at` on.
simd fn spaced(sorted: [u64], most: Size, at: Size = 0, skipped: Size = 0) -> List<u64> {
  size = min(sorted.size - skipped, most)
  stride = ((sorted.size - skipped) << 16) / max(size, 1)
  List.filled_by(size, i => {
    place = (i * stride + stride / 2) >> 16
    sorted[if place < at { place } else { place + skipped }]
  })
}

// Some of the sample, in which a marker for missing data counts for little more than the strays
// may, and how many groups to take from it.
data Probe { sorted: List<u64>, groups: Size }

fn Probe.new(survey: Survey, count: Count) -> Probe {
  // A nearly constant chunk is encoded too quickly to afford a long look.
  is_brief = 20 * survey.count < count

  // A key that fills half of the sample is in its middle, and its copies would use up the picks.
  sample = survey.sample
  middle = sample[sample.size / 2]
  second = sample.partition_point(key => key < middle) + 1
  skipped = sample.partition_point(key => key <= middle) - second
  var sorted = spaced(sample, if is_brief { 40 } else { 256 }, second, skipped)

  // The picks stand for one number in `rarity`. A key keeps as many as stand for one in 64.
  rarity = count * sample.size / (survey.count * (sample.size - skipped))
  drop_copies(edit sorted, max(sorted.size * min(rarity, 8) / 64, 2))

  // Where most of a chunk is common keys, the strays may be a tenth of what's left.
  is_clean = rarity < 3 and sorted.size > 128
  Probe { sorted, groups: if is_brief { 3 } else if is_clean { 7 } else { groups.size } }
}

// Keeps only so many copies of each key. Those that are kept gather at the end, where they can't
// overwrite one that has yet to be compared.
fn drop_copies(edit sorted: List<u64>, copies: Size) {
  if sorted.size <= copies { return }

  var free = sorted.size - 1
  for i in reverse copies..sorted.size {
    key = sorted[i]
    sorted[free] = key
    free -= Int(key != sorted[i - copies])
  }

  sorted.remove_range(copies, free + 1)
}

// Whether the keys leave no gap, or too many are next to each other for the strays to explain.
simd fn is_crowded(sorted: [u64]) -> Bool {
  var neighbors = 0
  for i in 1..sorted.size { neighbors += Int(sorted[i] -% sorted[i - 1] == 1) }
  neighbors == sorted[sorted.size - 1] - sorted[0] or neighbors > sorted.size / 3 + 2
}

// Whether most of the keys are on the grid, and it shortens their gaps by more than chance would.
simd fn is_promising(grid: Grid, few: [u64]) -> Bool {
  require few.size <= few_size

  var ticks = [u64(0); few_size], marks = [u8(0); few_size]
  grid.locate(few, edit ticks[..few.size], edit marks[..few.size])
  if 3 * marks.count(mark => mark != 0) > few.size { return false }

  var saved_bits = 0, gaps = 0
  for i in 1..few.size {
    (key_gap, tick_gap) = (few[i] -% few[i - 1], ticks[i] -% ticks[i - 1])
    is_on = (key_gap != 0) & ((marks[i] | marks[i - 1]) == 0)
    gaps += Int(is_on)
    saved_bits += if is_on {
      key_gap.bit_width() - tick_gap.bit_width()
    } else {
      -Int(key_gap != 0)
    }
  }

  gaps >= 2 and saved_bits >= 10
}

fn any_could_pay(promising: [Grid], few: [u64], survey: Survey, size: Int) -> Bool {
  enough = gains.least_worthwhile(size, has_many_strays: true)
  in_offsets = gains.in_offsets(survey, enough)
  in_offsets > enough or promising.any(grid => {
    (ticks, strays) = parted(grid, few)
    in_entries = gains.in_entries(fitting.narrowed(grid, ticks), survey.bins)
    in_offsets + in_entries > gains.least_worthwhile(size, 10 * strays.size > few.size)
  })
}

// Returns the ticks of the keys that are on the grid, and the other keys.
fn parted(grid: Grid, sorted: [u64]) -> (List<u64>, List<u64>) {
  var ticks = List.filled(sorted.size, u64(0)), marks = List.filled(sorted.size, u8(0))
  grid.locate(sorted, edit ticks, edit marks)

  var on = List<u64>(), off = List<u64>()
  for i, mark in marks {
    if mark == 0 { on.push(ticks[i]) } else { off.push(sorted[i]) }
  }

  (on, off)
}

// The groups may all have missed a rare digit. So each of their grids, and any that's better, is
// also fitted to a few of its strays.
fn cheapest(take found: List<Grid>, few: [u64], survey: Survey, kind: Kind) -> Grid? {
  (picks, from_groups) = (spaced(survey.sample, (survey.count / 16).clamp(1024, 8192)), found.size)
  var best: Grid? = none, least = Int.max_value(), tried = 0
  while tried < found.size {
    grid = found[tried]
    tried += 1
    if not is_promising(grid, few) { continue }

    var (ticks, strays) = parted(grid, picks)
    if ticks.is_empty() { continue }
    bits = likely_bits(ticks, fitting.narrowed(grid, ticks).tick_size, survey.count, picks.size)
      + likely_bits(strays, grid.key_size, survey.count, picks.size)
    if bits < least { (best, least) = (grid, bits) } else if tried > from_groups { continue }

    ticks.dedup()
    strays.dedup()
    var group = spaced(ticks, group_size).map(tick => grid.key_at(tick)) + [0]
    for stray in spaced(strays, 6) {
      group[group.size - 1] = stray
      fitting.add_grids(group, kind, edit found)
    }
  }

  best
}

// Estimates the part of the size that depends on the grid, if `picks` numbers stand for `count`. A
// number pays for the gap to its nearest neighbor, but a common one can have its own bin instead.
fn likely_bits(sorted: [u64], size: KeySize, count: Count, picks: Size) -> Int {
  var bits = 0, start = 0, before = largest(size)
  for end in 1..=sorted.size {
    after = if end < sorted.size { sorted[end] -% sorted[start] } else { largest(size) }
    if after == 0 { continue }

    offsets = (end - start) * count * (min(before, after).bit_width() - 1)
    bits += if end - start >= max(3, picks / 2048) {
      min(offsets, 8 * (size + 1) * picks)
    } else {
      offsets
    }

    (start, before) = (end, after)
  }

  bits / picks
}
