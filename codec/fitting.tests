// Returns each grid's scale, places and step, and checks that it has all the numbers.
fn fitted(group: [u64], kind: Kind) -> List<(Scale, Int, u64)> {
  var found = List<Grid>()
  add_grids(group, kind, edit found)
  add_grids(group.reversed(), kind, edit found)
  for grid in found { expect ticks_of(group, grid) is not none }
  found.map(grid => (grid.scale, Int(grid.places), u64(grid.step)))
}

fn ticks_of(group: [u64], grid: Grid) -> List<u64>? {
  var ticks = List.filled(group.size, u64(0)), marks = List.filled(group.size, u8(0))
  grid.locate(group, edit ticks, edit marks)
  if marks.has(1) { none } else { ticks }
}

fn doubles(numbers: [F64]) -> List<u64> { numbers.map(x => keys.to_key(:float64, x.bits())) }
fn singles(numbers: [F64]) -> List<u64> { numbers.map(x => keys.to_key(:float32, F32(x).bits())) }

test "gcd agrees with std's" (a: u64, b: u64, factor: u32) {
  (x, y) = each((a, b), ((a >> 32) * factor, (b >> 32) * factor))
  expect gcd(x, y) == x.gcd(y)
}

test "integers have a step if they leave one remainder" {
  expect fitted([1007, 7, 3007], :uint16) == [(:integer, 0, 1000)]
  expect fitted([0, u64.max_value()], :int64) == [(:integer, 0, u64.max_value())]
  expect fitted([6, 10, 15], :uint8) == [] and fitted([4, 4], :uint8) == []
}

test "decimals have the fewest places and the longest step" {
  expect fitted(doubles([14.271, -19.794, 16.888]), :float64) == [(:double, 3, 1)]
  expect fitted(doubles([0.05, 0.2, -0.3]), :float64) == [(:double, 2, 5)]
  expect fitted(doubles([0.05, 0.15, -0.35]), :float64) == [(:double, 2, 10)]
  expect fitted(doubles([999.999999999999, 1e-12, 0.0]), :float64) == [(:double, 12, 1)]
  expect fitted(doubles([1.0 - 1e15, 1e15 - 1.0, 1.0]), :float64) == [(:double, 0, 2)]
}

test "other floats have no grid" {
  other = each(1.0 / 3.0, 1e-13, 1e15 + 1.0, F64.nan(), F64.infinity(), F64.max_value())
  expect fitted(doubles([0.1, 0.2, other]), :float64) == []
}

test "singles may be rounded from decimals, or be exactly decimals" {
  expect fitted(singles([14.271, 19.794, 16.888]), :float32) == [(:single, 3, 1)]
  expect fitted(singles([7.001e12, 7.002e12, 9e12]), :float32).has((:single, 0, 1_000_000_000))
  expect fitted(singles([200_000.05, 200_000.1, 200_001.0]), :float32).has((:single, 2, 5))
  expect fitted(singles([4000.0, 4000.00390625, 5.0]), :float32)
    == [(:single, 8, 390_625), (:single, 3, 4)]
}

test "widened singles may be decimals too" {
  expect fitted(doubles([14.271, 19.794, 16.888].map(x => F64(F32(x)))), :float64)
    == [(:widened_single, 3, 1), (:widened, 0, 1)]
}

test "any numbers are on the grids that are fitted to them" (
  first: u64,
  rest: [u64; 2],
  kind: Kind,
) {
  _ = fitted(([first].list() + rest).map(key => key & keys.all_ones(kind)), kind)
}

test "narrowed ticks are the same distance apart" (numbers: [u32; 3], shift: u8) {
  group = numbers.map(number => (u64(1) << 60) + 1000 * u64(number >> (shift % 32))).sorted()
  grid = Grid { scale: :integer, places: 0, origin: 976, step: 1000, key_size: 8, tick_size: 8 }
  wide = ticks_of(group, grid) else panic("they're on the grid")
  narrow = ticks_of(group, narrowed(grid, wide)) else panic("they still are")
  expect narrow[2] - narrow[0] == wide[2] - wide[0]
  expect narrowed(grid, wide).tick_size <= 4 or wide[2] - wide[0] >= 1 << 28
}

test "ticks that can't all fit are centered on the numbers, and not on a marker" {
  grid = Grid { scale: :single, places: 9, origin: 0, step: 1, key_size: 4, tick_size: 8 }
  ticks: List<u64> = [7, 7, 7, 7, 1 << 40, (1 << 40) + 1, (1 << 40) + 2]
  expect narrowed(grid, ticks) == Grid { ..grid, origin: (1 << 40) + 2 - (1 << 31), tick_size: 4 }
}
