// Judges whether a grid could save enough to be worth encoding a chunk again, which takes longer
// than the plain chunk did.
//
// That most numbers are on a grid doesn't show it. A grid can only shorten the bins' entries and
// offsets, and where each common number has its own bin, little of those is to spare.

import ./chunk { Survey }
import ./cost { log2, one_bit }
import ./grids { Grid }
import ./ranges { Range }

// A grid has to save this many bits of a chunk of `size` bytes: 20 bytes, which its own may take,
// and half a percent. With many strays, the marks take longer and the saving is less sure.
pub fn least_worthwhile(size: Int, has_many_strays: Bool = false) -> Int {
  8 * (20 + size * (if has_many_strays { 3 } else { 1 }) / 200)
}

// Estimates how many bits of the offsets any grid could save. It stops once that's over `enough`.
pub fn in_offsets(survey: Survey, enough: Int) -> Int {
  var saved = 0
  for bin in survey.bins {
    if saved > enough { break }
    if bin.low == bin.high { continue }

    first = survey.sample.partition_point(key => key < bin.low)
    inside = survey.sample[first..survey.sample.partition_point(key => key <= bin.high)]
    spare = (bin.high - bin.low).bit_width() * one_bit - entropy(inside)
    saved += bin.count * max(spare, 0) / one_bit
  }

  saved
}

// The cost of one of these keys, by how often each is seen. Chance makes a sample look less even
// than its source, by about 0.72 bits in all for each key after the first.
fn entropy(sorted: [u64]) -> Int {
  var total = sorted.size * log2(sorted.size), start = 0
  for end in 1..=sorted.size {
    if end < sorted.size and sorted[end] == sorted[start] { continue }

    total -= (end - start) * log2(end - start)
    if start > 0 { total += one_bit * 72 / 100 }
    start = end
  }

  total / max(sorted.size, 1)
}

// Estimates how many bits of the entries this grid could save. A tick may be shorter than a key,
// even for a stray if the grid is made finer. And a bin may come near enough to the one before it,
// among the ticks or among the strays, to share its entry.
pub fn in_entries(grid: Grid, bins: [Range]) -> Int {
  var ticks = List.filled(bins.size, u64(0)), marks = List.filled(bins.size, u8(0))
  grid.locate(bins.map(bin => bin.low), edit ticks, edit marks)

  var saved = 0, latest: [Int?; 2] = [none, none]
  for i, mark in marks {
    var by_sharing = 0
    if latest[mark] is some(j) and (mark == 0 or j < i - 1) {
      gap = if mark == 0 { ticks[i] -% ticks[j] } else { bins[i].low - bins[j].high - 1 }
      offsets = min(bins[i].count, bins[j].count) * (gap.bit_width() - 1)
      by_sharing = 8 * (grid.key_size + 1) - offsets
    }

    saved += max(by_sharing, 8 * (grid.key_size - grid.tick_size))
    latest[mark] = i
  }

  saved
}
