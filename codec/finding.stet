// Looks for a chunk's grid in the sample that its plain bins came from.
//
// Most chunks have none, and that has to be seen quickly. So grids are fitted to small groups of
// numbers, some of which will have no stray, and are first tried on a few more.

import ./chunk { Survey }
import ./fitting
import ./grids { Grid }
import ./keys { KeySize, Kind, largest }
import ./ranges { Count }

// `count` is the chunk's, which is more than the survey's if a common key was taken out.
pub fn find(survey: Survey, kind: Kind, count: Count) -> Grid? {
  if survey.sample.size < group_size { return none }

  probe = thinned(survey, count)
  if is_crowded(probe) { return none }

  var found = List<Grid>()
  for group in groups {
    fitting.add_grids(group.map(place => probe[(Int(place) * probe.size) >> 16]), kind, edit found)
  }

  if found.is_empty() { return none }
  few = spaced(probe, few_size)
  if not found.any(grid => is_promising(grid, few)) { return none }

  grid = try cheapest(found, few, survey, kind)
  fitting.narrowed(grid, parted(grid, survey.sample).0)
}

const group_size = 4
const few_size = 64

// Each group's places in the probe, in 65,536ths. Half of the groups are close together, since only
// the smaller singles may show their last digit. The rest reach across lumps.
const groups: List<[u16; group_size]> = List.filled_by(12, number => {
  (first, reach) = if number % 2 == 0 { (0, 1 << 16) } else { (number * 5000, 10_000) }
  var places = [u16(0); group_size]
  for i, edit place in places {
    chance = Int((u64(group_size * number + i + 1).pow(2) *% 0x9e37_79b9_7f4a_7c15) >> 48)
    place = u16(first + ((i << 16) + chance) * reach / (group_size << 16))
  }

  places
})

// Returns at most this many of the keys, evenly spaced.
fn spaced(sorted: [u64], most: Size) -> List<u64> {
  size = min(sorted.size, most)
  stride = (sorted.size << 16) / max(size, 1)
  List.filled_by(size, i => sorted[(i * stride + stride / 2) >> 16])
}

// Returns some of the sample, with only as many copies of a key as stand for a 128th of the chunk.
// So a marker for missing data counts for no more than the strays may.
fn thinned(survey: Survey, count: Count) -> List<u64> {
  picks = spaced(survey.sample, 256)
  copies = max(min(picks.size * count / (128 * survey.count), picks.size / 8), 2)
  var kept = copy picks, size = copies
  for i in copies..picks.size {
    kept[size] = picks[i]
    size += Int(picks[i] != picks[i - copies])
  }

  kept.truncate(size)
  kept
}

// Whether too many keys are next to each other for the strays to explain.
simd fn is_crowded(probe: [u64]) -> Bool {
  var neighbors = 0
  for i in 1..probe.size { neighbors += Int(probe[i] -% probe[i - 1] == 1) }
  neighbors > probe.size / 3 + 2
}

// Whether most of the keys are on the grid, and it shortens their gaps by more than chance would.
fn is_promising(grid: Grid, few: [u64]) -> Bool {
  var ticks = [u64(0); few_size], marks = [u8(0); few_size]
  grid.locate(few, edit ticks[..few.size], edit marks[..few.size])
  if 3 * marks.count(mark => mark != 0) > few.size { return false }

  var saved_bits = 0, gaps = 0, last: Int? = none
  for i, key in few {
    if i > 0 and key == few[i - 1] { continue }
    if marks[i] != 0 {
      saved_bits -= 2
      continue
    }

    if last is some(before) {
      saved_bits += (key - few[before]).bit_width() - (ticks[i] -% ticks[before]).bit_width()
      gaps += 1
    }

    last = i
  }

  gaps >= 2 and saved_bits >= 10
}

// Returns the ticks of the keys that are on the grid, and the other keys.
fn parted(grid: Grid, sorted: [u64]) -> (List<u64>, List<u64>) {
  var ticks = List.filled(sorted.size, u64(0)), marks = List.filled(sorted.size, u8(0))
  grid.locate(sorted, edit ticks, edit marks)

  var on = List<u64>(), off = List<u64>()
  for i, mark in marks {
    if mark == 0 { on.push(ticks[i]) } else { off.push(sorted[i]) }
  }

  (on, off)
}

// The groups may all have missed a rare digit, so each best grid so far is also fitted to a few of
// its strays.
fn cheapest(take found: List<Grid>, few: [u64], survey: Survey, kind: Kind) -> Grid? {
  picks = spaced(survey.sample, (survey.count / 16).clamp(1024, 8192))
  var best: Grid? = none, least = Int.max_value(), next = 0
  while next < found.size {
    grid = found[next]
    next += 1
    if not is_promising(grid, few) { continue }

    var (ticks, strays) = parted(grid, picks)
    if ticks.is_empty() { continue }
    bits = likely_bits(ticks, fitting.narrowed(grid, ticks).tick_size, survey.count, picks.size)
      + likely_bits(strays, grid.key_size, survey.count, picks.size)
    if bits >= least { continue }

    (best, least) = (grid, bits)
    ticks.dedup()
    strays.dedup()
    members = spaced(ticks, group_size).map(tick => grid.key_at(tick))
    for stray in spaced(strays, 6) { fitting.add_grids(members + [stray], kind, edit found) }
  }

  best
}

// Estimates the part of the size that depends on the grid, if `picks` numbers stand for `count`. A
// number pays for the gap to its nearest neighbor, but a common one can have its own bin instead.
fn likely_bits(sorted: [u64], size: KeySize, count: Count, picks: Size) -> Int {
  var bits = 0, start = 0, before = largest(size)
  for end in 1..=sorted.size {
    after = if end < sorted.size { sorted[end] -% sorted[start] } else { largest(size) }
    if after == 0 { continue }

    offsets = (end - start) * count * (min(before, after).bit_width() - 1)
    bits += if end - start >= max(3, picks / 2048) {
      min(offsets, 8 * (size + 1) * picks)
    } else {
      offsets
    }

    (start, before) = (end, after)
  }

  bits / picks
}
