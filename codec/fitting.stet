// Works out the coarsest grids that pass through a few numbers. These are only proposals, since
// each of a chunk's numbers is checked against its grid.

import ./grids { Grid, Places, Scale, Step, double_of, max_places, powers_of_ten, single_of }
import ./keys { KeySize, Kind, largest }

// Adds a grid for each scale that has all of these keys, unless it's been found already. Each has
// the lowest origin and the widest ticks, so any two that have the same points are equal.
pub simd fn add_grids(group: [u64], kind: Kind, edit found: List<Grid>) {
  require group.size > 0

  match kind {
    :float32 => {
      precision = Precision.of(group, :single) else return
      add(exact_decimals(group, :single, precision), edit found)
      add(rounded_decimals(group, :single, precision), edit found)
    }
    :float64 => {
      if Precision.of(group, :double) is some(precision) {
        add(exact_decimals(group, :double, precision), edit found)
      }

      if not group.all(key => F64(F32(double_of(key))) == double_of(key)) { return }
      if Precision.of(group, :widened_single) is some(precision) {
        add(rounded_decimals(group, :widened_single, precision), edit found)
      }

      add(widened, edit found)
    }
    else => add(integers(group, kind.size), edit found)
  }
}

inline fn add(grid: Grid?, edit found: List<Grid>) {
  if grid is some(new) and not found.has(new) { found.push(new) }
}

const widened = Grid { scale: :widened, places: 0, origin: 0, step: 1, key_size: 8, tick_size: 4 }

fn integers(group: [u64], key_size: KeySize) -> Grid? {
  var step = u64(0)
  for key in group[1..] {
    step = gcd(step, max(key, group[0]) - min(key, group[0]))
    if step == 1 { return none }
  }

  if step == 0 { return none }
  Grid { scale: :integer, places: 0, origin: group[0] % step, step, key_size, tick_size: 8 }
}

// The binary algorithm takes half as long as std's, and this is most of the time spent on noise.
inline fn gcd(first: u64, second: u64) -> u64 {
  if first == 0 { return second }
  var a = first, b = second % first
  if b == 0 { return a }

  twos = (a | b).trailing_zeros()
  a >>= a.trailing_zeros()
  while b != 0 {
    b >>= b.trailing_zeros()
    (a, b) = (min(a, b), max(a, b) - min(a, b))
  }

  a << twos
}

inline fn number_of(key: u64, scale: Scale) -> F64 {
  if scale is :single { F64(single_of(key)) } else { double_of(key) }
}

// How finely a group's numbers can be read as decimals. `gap` is from the greatest of them to the
// next float, in units of the last of the places.
data Precision { places: Places, gap: F64 }

// Has the most places that leave each number with no more than 15 digits.
inline fn Precision.of(group: [u64], scale: Scale) -> Precision? {
  var greatest = 0.0
  for key in group { greatest = max(greatest, number_of(key, scale).abs()) }

  places = try Places.of(powers_of_ten.count(power => greatest * power < 1e15) - 1)
  next = if scale is :double {
    F64.from_bits(greatest.bits() + 1)
  } else {
    F64(F32.from_bits(F32(greatest).bits() + 1))
  }

  Precision { places, gap: (next - greatest) * powers_of_ten[places] }
}

// Finds a decimal for each number that's as near to it as a double can be. A single can be that
// near too, as a sixteenth is, and then it may have more digits than singles tell apart.
inline fn exact_decimals(group: [u64], scale: Scale, precision: Precision) -> Grid? {
  decimals(group, scale, precision, 1.0, decimal => decimal)
}

// Finds a decimal that rounds to each single. To leave only one, their digits are taken to be
// multiples of a round unit that's no finer than the singles are.
inline fn rounded_decimals(group: [u64], scale: Scale, precision: Precision) -> Grid? {
  unit = units[units.partition_point(unit => unit < precision.gap)]
  decimals(group, scale, precision, unit, decimal => F64(F32(decimal)))
}

// With 15 digits, neighboring singles are never over 2^27 apart.
const units: List<F64> = [1.0, 5.0].list()
  + powers_of_ten[..8].flat_map(power => [10.0 * power, 25.0 * power, 50.0 * power].list())

// No decimal's digits are below this.
const least_digits = -(1 << 50)

inline fn decimals(
  group: [u64],
  scale: Scale,
  precision: Precision,
  unit: F64,
  stored: fn(F64) -> F64,
) -> Grid? {
  power = powers_of_ten[precision.places]
  for key in group {
    number = number_of(key, scale)
    if stored(in_units(number, power, unit) * unit / power) != number { return none }
  }

  // A grid that's hardly coarser than the floats would save nothing.
  first = Int(in_units(number_of(group[0], scale), power, unit))
  var apart = u64(0)
  for key in group[1..] {
    apart = gcd(apart, u64((Int(in_units(number_of(key, scale), power, unit)) - first).abs()))
    if apart > 0 and F64(apart) * unit < 1.2 * precision.gap { return none }
  }

  if apart == 0 { return none }
  var places: Places = precision.places, digits = first * Int(unit), step = Int(apart) * Int(unit)
  while places > 0 and digits % 10 == 0 and step % 10 == 0 {
    (places, digits, step) = (places - 1, digits / 10, step / 10)
  }

  origin = u64.wrap(least_digits + (digits - least_digits) % step)
  key_size: KeySize = if scale is :single { 4 } else { 8 }
  Grid { scale, places, origin, step: Step(step), key_size, tick_size: 8 }
}

inline fn in_units(number: F64, power: F64, unit: F64) -> F64 {
  (number * power / unit + 0.5).floor()
}

// Gives the grid the narrowest ticks that leave plenty of room around these, which are in order. A
// number that's beyond them all the same becomes a stray.
pub fn narrowed(grid: Grid, take ticks: List<u64>) -> Grid {
  require ticks.size > 0

  if grid.scale is :widened { return grid }

  span = ticks[ticks.size - 1] - ticks[0]
  var tick_size: KeySize = 1
  while tick_size < grid.key_size and span > largest(tick_size) / 16 { tick_size *= 2 }
  if grid.last_tick() <= largest(tick_size) { return Grid { ..grid, tick_size } }

  // A common marker mustn't draw the middle away from the numbers.
  ticks.dedup()
  middle = if span <= largest(tick_size) { ticks[0] + span / 2 } else { ticks[ticks.size / 2] }
  first = middle - min(middle, largest(tick_size) / 2)
  Grid { ..grid, origin: grid.origin +% grid.step *% first, tick_size }
}
