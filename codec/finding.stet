// Looks for a chunk's grid in the sample that its plain bins came from.
//
// Most chunks have none, and that has to be seen quickly. So grids are fitted to small groups of
// numbers, some of which will have no stray, and are first tried on a few more.

import ./chunk { Survey, entry_bits }
import ./fitting
import ./grids { Grid }
import ./keys { KeySize, Kind, largest }
import ./ranges { Count }

// The grids that most of the sample seems to lie on, and the few keys that they were tried on.
pub data Candidates { grids: List<Grid>, few: List<u64> }

// `count` is the chunk's, which is more than the survey's if a common key was taken out.
pub fn candidates(survey: Survey, kind: Kind, count: Count) -> Candidates? {
  if survey.sample.size < group_size { return none }

  probe = Probe(survey, count)
  if is_crowded(probe.sorted) { return none }

  var found = List<Grid>()
  for places in groups[..probe.groups] {
    var group = [u64(0); group_size]
    for i, place in places {
      group[i] = probe.sorted[Int(place) * probe.sorted.size / 256]
    }

    fitting.add_grids(group, kind, edit found)
  }

  if kind.family is :float and probe.sorted.size > few_size {
    fitting.add_grids(smallest_floats(probe.sorted, kind), kind, edit found)
  }

  if found.is_empty() { return none }
  few = spaced(probe.sorted, few_size)
  found.retain(grid => is_promising(grid, few))
  if found.is_empty() { none } else { Candidates { grids: found, few } }
}

const group_size = 5
const few_size = 64

// Each group's places in the probe, in 256ths. Half of the groups reach across lumps, and half are
// close together, since only the smaller singles may show their last digit. The gaps are uneven, or
// a column with every tick would seem to have a longer step.
const groups: [[u8; group_size]; 12] = [
  [8, 57, 120, 154, 233],
  [36, 43, 61, 67, 79],
  [23, 90, 133, 202, 246],
  [171, 184, 189, 207, 215],
  [15, 74, 110, 179, 225],
  [92, 102, 115, 123, 141],
  [31, 51, 146, 195, 241],
  [210, 217, 230, 236, 251],
  [3, 84, 128, 164, 223],
  [5, 13, 18, 28, 46],
  [41, 69, 159, 187, 253],
  [131, 138, 151, 156, 174],
]

// Returns a group of the floats that are nearest zero, on the side that has more of them. It leaves
// out the very nearest, which strays often are.
fn smallest_floats(sorted: [u64], kind: Kind) -> [u64] {
  require sorted.size > few_size

  zero = sorted.partition_point(key => key < keys.to_key(kind, 0))
  if 2 * zero < sorted.size { sorted[zero + 2..zero + 10] } else { sorted[zero - 10..zero - 2] }
}

// Returns at most this many of the keys, evenly spaced. They leave out `skipped` keys from `at` on.
simd fn spaced(sorted: [u64], most: Size, at: Size = 0, skipped: Size = 0) -> List<u64> {
  size = min(sorted.size - skipped, most)
  stride = ((sorted.size - skipped) << 16) / max(size, 1)
  List.filled_by(size, i => {
    place = (i * stride + stride / 2) >> 16
    sorted[if place < at { place } else { place + skipped }]
  })
}

// Some of the sample, in which a marker for missing data counts for little more than the strays
// may, and how many groups to take from it.
data Probe { sorted: List<u64>, groups: Size }

fn Probe.new(survey: Survey, count: Count) -> Probe {
  // A nearly constant chunk is encoded too quickly to afford a long look.
  is_brief = 20 * survey.count < count

  // A key that fills half of the sample is in its middle, and its copies would use up the picks.
  sample = survey.sample
  middle = sample[sample.size / 2]
  second = sample.partition_point(key => key < middle) + 1
  skipped = sample.partition_point(key => key <= middle) - second
  var sorted = spaced(sample, if is_brief { 40 } else { 256 }, second, skipped)

  // The picks stand for one number in `rarity`. A key keeps as many as stand for one in 64.
  rarity = count * sample.size / (survey.count * (sample.size - skipped))
  drop_copies(edit sorted, max(sorted.size * min(rarity, 8) / 64, 2))

  // Where most of a chunk is common keys, the strays may be a tenth of what's left.
  is_clean = rarity < 3 and sorted.size > 128
  Probe { sorted, groups: if is_brief { 3 } else if is_clean { 7 } else { groups.size } }
}

// Keeps only so many copies of each key. Those that are kept gather at the end, where they can't
// overwrite one that has yet to be compared.
fn drop_copies(edit sorted: List<u64>, copies: Size) {
  if sorted.size <= copies { return }

  var free = sorted.size - 1
  for i in reverse copies..sorted.size {
    key = sorted[i]
    sorted[free] = key
    free -= Int(key != sorted[i - copies])
  }

  sorted.remove_range(copies, free + 1)
}

// Whether the keys leave no gap, or too many are next to each other for the strays to explain.
simd fn is_crowded(sorted: [u64]) -> Bool {
  var neighbors = 0
  for i in 1..sorted.size { neighbors += Int(sorted[i] -% sorted[i - 1] == 1) }
  neighbors == sorted[sorted.size - 1] - sorted[0] or neighbors > sorted.size / 3 + 2
}

// Whether two thirds of the keys are on the grid, and it shortens their gaps by more than chance
// would. Any two keys fit a grid, so one gap shows nothing, and ten bits is a chance in a thousand.
simd fn is_promising(grid: Grid, few: [u64]) -> Bool {
  require few.size <= few_size

  var ticks = [u64(0); few_size], marks = [u8(0); few_size]
  grid.locate(few, edit ticks[..few.size], edit marks[..few.size])
  if 3 * marks.count(mark => mark != 0) > few.size { return false }

  var saved_bits = 0, gaps = 0
  for i in 1..few.size {
    (key_gap, tick_gap) = (few[i] -% few[i - 1], ticks[i] -% ticks[i - 1])
    is_on = (key_gap != 0) & ((marks[i] | marks[i - 1]) == 0)
    gaps += Int(is_on)
    saved_bits += if is_on {
      key_gap.bit_width() - tick_gap.bit_width()
    } else {
      -Int(key_gap != 0)
    }
  }

  gaps >= 2 and saved_bits >= 10
}

// The ticks of the keys that are on a grid, and the other keys. Each keeps the keys' order.
pub data Located { ticks: List<u64>, strays: List<u64> }

pub fn locate(grid: Grid, sorted: [u64]) -> Located {
  var ticks = List.filled(sorted.size, u64(0)), marks = List.filled(sorted.size, u8(0))
  grid.locate(sorted, edit ticks, edit marks)

  var on = List<u64>(), off = List<u64>()
  for i, mark in marks {
    if mark == 0 { on.push(ticks[i]) } else { off.push(sorted[i]) }
  }

  Located { ticks: on, strays: off }
}

// The groups may all have missed a rare digit. So each candidate is also fitted to a few of its
// strays, which gives the grids for the next round. One of those is only refined in its turn if
// it's the best so far.
pub fn Candidates.cheapest(take self, survey: Survey, kind: Kind) -> Grid? {
  picks = spaced(survey.sample, (survey.count / 16).clamp(1024, 8192))
  var best: Grid? = none, least = Int.max_value()
  var seen = copy @grids, round = take @grids, is_first_round = true
  while not round.is_empty() {
    first_new = seen.size
    for grid in round {
      located = locate(grid, picks)
      if located.ticks.is_empty() { continue }

      tick_size = fitting.narrowed(grid, located.ticks).tick_size
      bits = likely_bits(located.ticks, tick_size, survey.count, picks.size)
        + likely_bits(located.strays, grid.key_size, survey.count, picks.size)
      is_best = bits < least
      if is_best { (best, least) = (grid, bits) }
      if is_best or is_first_round { add_finer_grids(grid, located, kind, edit seen) }
    }

    (round, is_first_round) = (seen[first_new..].filter(grid => is_promising(grid, @few)), false)
  }

  best.map(grid => fitting.narrowed(grid, locate(grid, survey.sample).ticks))
}

// Adds the grids that pass through some of this one's numbers and one of its strays.
fn add_finer_grids(grid: Grid, take located: Located, kind: Kind, edit found: List<Grid>) {
  located.ticks.dedup()
  located.strays.dedup()
  var group = spaced(located.ticks, group_size).map(tick => grid.key_at(tick)) + [0]
  for stray in spaced(located.strays, 6) {
    group[group.size - 1] = stray
    fitting.add_grids(group, kind, edit found)
  }
}

// Estimates the part of the size that depends on the grid, if `picks` numbers stand for `count`. A
// number pays for the gap to its nearest neighbor, but a common one can have its own bin instead.
fn likely_bits(sorted: [u64], size: KeySize, count: Count, picks: Size) -> Int {
  var bits = 0, start = 0, before = largest(size)
  for end in 1..=sorted.size {
    after = if end < sorted.size { sorted[end] -% sorted[start] } else { largest(size) }
    if after == 0 { continue }

    offsets = (end - start) * count * (min(before, after).bit_width() - 1)
    bits += if end - start >= max(3, picks / 2048) {
      min(offsets, entry_bits(size) * picks)
    } else {
      offsets
    }

    (start, before) = (end, after)
  }

  bits / picks
}
