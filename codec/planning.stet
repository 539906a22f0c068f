// Searches for the cheapest merging of neighboring ranges, by dynamic programming.
//
// It solves ranges[start..] for each start, from the last to the first, by choosing where their
// first bin ends. To try every end would be slow, so two lower bounds rule most of them out:
//
// - A floor covers all of the ends from one on, but counts only whole bytes of each offset. It
//   stops the search where a bin would cross a large gap, as between lumps.
// - A stretch covers only some ends, but closely. It skips them among crowded ranges, where no gap
//   is large enough for a floor.
//
// Neither changes the answer, since an end is only ruled out if it costs more than one that was
// tried.

part proofs/planning

import ./cheapest { is_best_from, run_cost }
import ./cost { Prices, one_bit }
import ./floors { Floor, floor_before, is_floor, wider_costs_more }
import ./ranges { Count, Range, is_ascending, max_keys, total }
import ./stretches { Row, Stretch, are_rows }

// For each start, the cost of the cheapest merging of ranges[start..], and where its first bin
// ends.
pub data Plan { costs: List<Int>, first_ends: List<Int> }

pub simd fn plan(ranges: [Range], prices: Prices) -> Plan {
  proved require is_ascending(ranges), total(ranges) <= max_keys
  claim is_best_from(0, result.costs, result.first_ends, ranges, prices)

  var costs = List.filled(ranges.size + 1, 0), first_ends = List.filled(ranges.size, 0)
  var floors = List<Floor>.filled(ranges.size + 1, [0; 9]), rows = stretches.empty_rows(ranges.size)
  before = counts_before(ranges)
  for start in reverse 0..ranges.size {
    // The later starts are solved, so the best first bin and what follows it are the best of all.
    invariant is_best_from(start, costs, first_ends, ranges, prices)

    // Their floors and their stretches are known too.
    invariant every i in start..=ranges.size { is_floor(floors[i], i, costs, ranges) }
    invariant are_rows(rows, start, costs, before)

    (least, first_end) = Ends { start, ranges, prices, before, costs, floors, rows }.best()
    costs[start] = least
    first_ends[start] = first_end
    floors[start] = floor_before(floors[start + 1], start, costs, ranges)
    stretches.fill_row(edit rows, start, costs, before)
  }

  Plan { costs, first_ends }
}

inline fn counts_before(ranges: [Range]) -> List<Count> {
  claim are_counts_before(result, ranges)

  var before = List<Count>.filled(ranges.size + 1, 0)
  for i, range in ranges { before[i + 1] = before[i] + range.count }
  before
}

// The places where the first bin of ranges[start..] could end, and what's known of each: how many
// keys are before it, the least cost of those after it, and the two kinds of bound.
type Ends {
  start: Size,
  ranges: [Range],
  prices: Prices,
  before: [Count],
  costs: [Int],
  floors: [Floor],
  rows: [Row],
} where start < ranges.size and ranges.size + 1 == before.size == costs.size == floors.size
  claim is_ascending(@ranges) and total(@ranges) <= max_keys and are_counts_before(@before, @ranges)
  claim every i in @start + 1..=@ranges.size { is_floor(@floors[i], i, @costs, @ranges) }
  claim are_rows(@rows, @start + 1, @costs, @before)

// Returns the least cost of ranges[start..], and where its first bin ends. It takes turns to try a
// run of ends, and to skip those that can't beat the best so far.
inline fn Ends.best(self) -> (Int, Int) {
  claim @start < result.1 <= @ranges.size and result.0 == @cost(result.1)
  claim @none_is_below(result.0, @start + 1, @ranges.size + 1)

  // A bound needs a cost to beat, so the first run is just the nearest two ends. Among lumps, one
  // of them is usually the best, and a floor then rules out the rest.
  var next = @start + 1, last = min(@start + 2, @ranges.size)
  var least = Int.max_value(), best = 0
  (low, earlier) = (@ranges[@start].low, @before[@start])
  while next <= @ranges.size {
    invariant @start < next and (next > @ranges.size or next <= last <= @ranges.size)

    // Each end so far was either tried, or skipped since it couldn't be the best.
    invariant @is_best_before(next, least, best)

    for end in next..last + 1 {
      invariant @is_best_before(end, least, best)

      // A tie goes to the wider bin.
      cost = @prices.bin_cost(@ranges[end - 1].high - low, @before[end] - earlier) + @costs[end]
      if cost <= least { (least, best) = (cost, end) }
    }

    // Testing the bounds takes longer than trying an end does. So once they've failed, they aren't
    // tested again until the next row, which brings new stretches.
    next = @next_to_try(last + 1, least)
    last = if stretches.next_row(@rows, next) is some(end) { end - 1 } else { @ranges.size }
  }

  (least, best)
}

// Skips the ends from `first` on, for as long as they're sure to cost more than `least`. The floor
// is tested first, since it's quicker and rules out more.
inline fn Ends.next_to_try(self, first: Int, least: Int) -> Int {
  proved require @start < first <= @ranges.size + 1
  claim first <= result <= @ranges.size + 1 and @none_is_below(least, first, result)

  var next = first
  while next <= @ranges.size {
    // None of the ends that were skipped is cheaper.
    invariant first <= next <= @ranges.size + 1 and @none_is_below(least, first, next)

    if @floor_at(next) > least { return @ranges.size + 1 }
    next = @after_stretch(next, least) else break
  }

  next
}

// Returns no more than any end from `first` on could cost.
inline fn Ends.floor_at(self, first: Int) -> Int {
  proved require @start < first <= @ranges.size
  claim @none_is_below(result, first, @ranges.size + 1)

  // A bin only gets wider, so each later one needs at least this many bytes for a key.
  bytes = @span(first).bit_width() / 8
  floor = @prices.least_cost(bytes, @before[first] - @before[@start]) + @floors[first][bytes]
  prove every end in first..=@ranges.size { floor <= @cost(end) } by {
    wider_costs_more(@ranges, @start, first, end, bytes, @prices)
  }

  floor
}

// Returns the end after the longest stretch whose ends from `first` on all cost more than `least`.
inline fn Ends.after_stretch(self, first: Int, least: Int) -> Int? {
  proved require @start < first <= @ranges.size
  claim if result is some(next) {
    first < next <= @ranges.size + 1 and @none_is_below(least, first, next)
  }

  skipped = try stretches.around(@rows, first)
    .last_where(stretch => { stretch.last >= first and @least_in(stretch, first) > least })

  skipped.last + 1
}

// Returns no more than any of the stretch's ends from `first` on could cost.
inline fn Ends.least_in(self, stretch: Stretch, first: Int) -> Int {
  proved require @start < first <= stretch.last, stretch.holds(first, @costs, @before)
  claim every end in first..=stretch.last { result <= @cost(end) } by {
    keys_cost_no_less(@ranges, @before, @start, first, end, stretch.last, @prices)
  }

  // No such bin is narrower than the first, or has more keys than the last.
  (earlier, most) = (@before[@start], @before[stretch.last])
  rate = @prices.key_cost(@span(first), most - earlier)
  Int(@prices.entry_bits) * one_bit + stretch.least_at(rate, @before[first], most) - rate * earlier
}

// How far it is from the least key to the greatest, in a first bin that has this end.
inline fn Ends.span(self, end: Int) -> u64 { @ranges[end - 1].high - @ranges[@start].low }
