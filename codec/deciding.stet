// Decides whether a chunk is worth encoding again on a grid, which takes longer than the plain
// chunk did.
//
// That most numbers are on a grid doesn't show it. A grid can only shorten the bins' entries and
// offsets, and where each common number has its own bin, little of those is to spare.

import ./chunk { Survey, entry_bits }
import ./cost { log2, one_bit }
import ./finding { Candidates, Located }
import ./fitting
import ./grids { Grid }
import ./keys { Kind }
import ./ranges { Count, Range }

// `plain` is the chunk of `count` numbers without a grid. Most chunks have none, so the steps that
// turn one down most cheaply come first.
pub fn grid_to_try(plain: chunk.Written, kind: Kind, count: Count) -> Grid? {
  (survey, needed) = (plain.survey, Needed(plain.size()))

  // 1. It would have to be enough to save all of the entries and offsets.
  if entries_and_offsets(survey, kind) <= needed.with_few_strays { return none }

  // 2. Most of the sample has to lie on some grid.
  candidates = try finding.candidates(survey, kind, count)

  // 3. One of those has to be likely to save enough.
  if not any_could_pay(candidates, survey, needed) { return none }

  // 4. There's only time to encode on one, so it's the one that looks cheapest.
  candidates.cheapest(survey, kind)
}

// A grid has to save more bits than this.
pub data Needed { with_few_strays: Int, with_many_strays: Int }

// About what a grid's own fields, and the heads of its further parts, may take.
const grid_bytes = 20

// Beyond its own bytes, a grid has to save half a percent of the chunk's `size` to be worth the
// time. With many strays it's three times that, since their marks take longer to encode, and cost
// bits that the estimates leave out.
pub fn Needed.new(size: Int) -> Needed {
  Needed {
    with_few_strays: 8 * (grid_bytes + size / 200),
    with_many_strays: 8 * (grid_bytes + 3 * size / 200),
  }
}

// A chunk is allowed one stray in a hundred. Among the varied numbers, that's one in ten if a
// marker for missing data fills nine tenths of it. So only more than that counts as many.
fn Needed.with_strays(self, strays: Size, among: Size) -> Int {
  if 10 * strays > among { @with_many_strays } else { @with_few_strays }
}

// How many bits the bins' entries and offsets take.
fn entries_and_offsets(survey: Survey, kind: Kind) -> Int {
  survey.bins.size * entry_bits(kind.size) + chunk.offset_bits(survey.bins)
}

// The saving in the offsets is the same for each grid, and takes long to estimate. Once it passes
// the most that any grid could need, neither the rest of it nor the grids' own savings matter.
pub fn any_could_pay(candidates: Candidates, survey: Survey, needed: Needed) -> Bool {
  in_offsets = saved_in_offsets(survey, enough: needed.with_many_strays)
  in_offsets > needed.with_many_strays or candidates.grids.any(grid => {
    Located { ticks, strays } = finding.locate(grid, candidates.few)
    in_entries = saved_in_entries(fitting.narrowed(grid, ticks), survey.bins)
    in_offsets + in_entries > needed.with_strays(strays.size, among: candidates.few.size)
  })
}

// Estimates how many bits of the offsets any grid could save. It stops once that's over `enough`.
fn saved_in_offsets(survey: Survey, enough: Int) -> Int {
  var saved = 0
  for bin in survey.bins {
    if saved > enough { break }
    if bin.low == bin.high { continue }

    first = survey.sample.partition_point(key => key < bin.low)
    inside = survey.sample[first..survey.sample.partition_point(key => key <= bin.high)]
    spare = (bin.high - bin.low).bit_width() * one_bit - entropy(inside)
    saved += bin.count * max(spare, 0) / one_bit
  }

  saved
}

// The cost of one of these keys, by how often each is seen. Chance makes a sample look less even
// than its source, by about 0.72 bits in all for each key after the first.
fn entropy(sorted: [u64]) -> Int {
  var total = sorted.size * log2(sorted.size), start = 0
  for end in 1..=sorted.size {
    if end < sorted.size and sorted[end] == sorted[start] { continue }

    total -= (end - start) * log2(end - start)
    if start > 0 { total += one_bit * 72 / 100 }
    start = end
  }

  total / max(sorted.size, 1)
}

// Estimates how many bits of the entries this grid could save. A tick may be shorter than a key,
// even for a stray if the grid is made finer. And a bin may come near enough to the one before it,
// among the ticks or among the strays, to share its entry.
fn saved_in_entries(grid: Grid, bins: [Range]) -> Int {
  var ticks = List.filled(bins.size, u64(0)), marks = List.filled(bins.size, u8(0))
  grid.locate(bins.map(bin => bin.low), edit ticks, edit marks)

  var saved = 0, latest: [Int?; 2] = [none, none]
  for i, mark in marks {
    var by_sharing = 0
    if latest[mark] is some(j) and (mark == 0 or j < i - 1) {
      gap = if mark == 0 { ticks[i] -% ticks[j] } else { bins[i].low - bins[j].high - 1 }
      offsets = min(bins[i].count, bins[j].count) * (gap.bit_width() - 1)
      by_sharing = entry_bits(grid.key_size) - offsets
    }

    saved += max(by_sharing, 8 * (grid.key_size - grid.tick_size))
    latest[mark] = i
  }

  saved
}
