// Converts between keys and their ticks on a grid. A number's tick is how many steps it is from the
// grid's origin. FORMAT.md has the arithmetic.

import ./keys { KeySize, Kind, largest }

// What a grid's points stand for. A single is a 32-bit float, and a double is a 64-bit one.
pub table Scale  | is_decimal: Bool {
  integer        | false  // A point is a key.
  widened        | false  // A point is the key of a single, which is then widened.
  double         | true   // A point is a decimal's digits, in this row and the next two.
  single         | true
  widened_single | true
}

pub fn Scale.suits(self, kind: Kind) -> Bool {
  match self {
    :integer => kind.family is not :float
    :single => kind is :float32
    :widened | :double | :widened_single => kind is :float64
  }
}

pub const max_places = 12
pub type Places = Int where 0 <= it <= max_places
pub type Step = u64 where it >= 1

// Each of these is exact.
pub const powers_of_ten: [F64; 13] = [
  1e0, 1e1, 1e2, 1e3, 1e4, 1e5, 1e6, 1e7, 1e8, 1e9, 1e10, 1e11, 1e12,
]

// A tick stands for the point `origin + step * tick`. A decimal's points are signed.
pub data Grid {
  scale: Scale,
  places: Places,
  origin: u64,
  step: Step,
  key_size: KeySize,
  tick_size: KeySize,
}

// Any tick has a key, even one that an encoder wouldn't write.
pub inline fn Grid.key_at(self, tick: u64) -> u64 {
  point = @origin +% @step *% tick
  decimal = F64(Int.wrap(point)) / powers_of_ten[@places]
  key = match @scale {
    :integer => point
    :widened => keys.to_key(:float64, F64(single_of(point)).bits())
    :double => keys.to_key(:float64, decimal.bits())
    :single => keys.to_key(:float32, F32(decimal).bits())
    :widened_single => keys.to_key(:float64, F64(F32(decimal)).bits())
  }

  key & largest(@key_size)
}

pub inline fn single_of(key: u64) -> F32 { F32.from_bits(u32.wrap(keys.from_key(:float32, key))) }
pub inline fn double_of(key: u64) -> F64 { F64.from_bits(keys.from_key(:float64, key)) }

// Each scale has its own loop, so that it's vectorized.
pub simd fn Grid.keys_at(self, ticks: [u64], edit found: [u64]) {
  require found.size == ticks.size
  claim never panics
  claim every i, tick in ticks { found[i] == @key(tick) }

  match @scale {
    :integer => @as_scale(:integer).each_key(ticks, edit found)
    :widened => @as_scale(:widened).each_key(ticks, edit found)
    :double => @as_scale(:double).each_key(ticks, edit found)
    :single => @as_scale(:single).each_key(ticks, edit found)
    :widened_single => @as_scale(:widened_single).each_key(ticks, edit found)
  }
}

inline fn Grid.as_scale(self, scale: Scale) -> Grid { Grid { ..self, scale } }

inline fn Grid.each_key(self, ticks: [u64], edit found: [u64]) {
  require found.size == ticks.size
  claim every i, tick in ticks { found[i] == @key_at(tick) }

  for i, tick in ticks { found[i] = @key_at(tick) }
}

// This hides the arithmetic from the proofs of other modules, which it would only slow.
pub spec fn Grid.key(self, tick: u64) -> u64 {
  opaque

  claim result <= largest(@key_size)

  @key_at(tick)
}

// Whether an encoder may write this tick for this key.
pub spec fn Grid.gives(self, tick: u64, key: u64) -> Bool {
  opaque

  claim if result { tick <= largest(@tick_size) and @key(tick) == key }

  tick <= @last_tick() and @key_at(tick) == key
}

// On any grid, no two numbers share a tick. Integers' ticks are in their order too.
pub proof fn ticks_keep_order(grid: Grid, ticks: [u64; 2], numbers: [u64; 2]) {
  require grid.gives(ticks[0], numbers[0]), grid.gives(ticks[1], numbers[1])

  claim if numbers[0] != numbers[1] { ticks[0] != ticks[1] }
  claim if grid.scale is :integer { (ticks[0] < ticks[1]) == (numbers[0] < numbers[1]) }
}

// Marks each key with 0 if it's on the grid, and then gives its tick, or with 1 if it's a stray. A
// tick is only guessed, and is checked by the decoder's own arithmetic.
pub simd fn Grid.locate(self, numbers: [u64], edit ticks: [u64], edit marks: [u8]) {
  require ticks.size == numbers.size, marks.size == numbers.size
  claim every i, key in numbers { marks[i] == 1 or marks[i] == 0 and @gives(ticks[i], key) }

  match @scale {
    :integer => @as_scale(:integer).each_tick(numbers, edit ticks, edit marks)
    :widened => @as_scale(:widened).each_tick(numbers, edit ticks, edit marks)
    :double => @as_scale(:double).each_tick(numbers, edit ticks, edit marks)
    :single => @as_scale(:single).each_tick(numbers, edit ticks, edit marks)
    :widened_single => @as_scale(:widened_single).each_tick(numbers, edit ticks, edit marks)
  }
}

inline fn Grid.each_tick(self, numbers: [u64], edit ticks: [u64], edit marks: [u8]) {
  require ticks.size == numbers.size, marks.size == numbers.size
  claim every i, key in numbers { marks[i] == 1 or marks[i] == 0 and @gives(ticks[i], key) }

  (last, divider) = (@last_tick(), Divider(@step))
  for i, key in numbers {
    tick = @guess_tick(key, divider)
    ticks[i] = tick
    marks[i] = u8((tick > last) | (@key_at(tick) != key))
  }
}

// Beyond this, a tick wouldn't fit its size, or its point would wrap and so be out of order.
pub inline fn Grid.last_tick(self) -> u64 {
  reach = match @scale {
    :integer => largest(@key_size).saturating_sub(@origin)
    :widened => largest(4).saturating_sub(@origin)
    :double | :single | :widened_single => u64(1) << 52
  }

  min(reach / @step, largest(@tick_size))
}

inline fn Grid.guess_tick(self, key: u64, divider: Divider) -> u64 {
  match @scale {
    :integer => divider.divide(key -% @origin)
    :widened => divider.divide(keys.to_key(:float32, F32(double_of(key)).bits()) -% @origin)
    :single => @nearest_tick(F64(single_of(key)))
    :double | :widened_single => @nearest_tick(double_of(key))
  }
}

// From here up to twice this, the doubles are just the whole numbers.
const first_whole: F64 = 4_503_599_627_370_496.0

// With 15 digits, the rounding errors add up to less than half a step.
inline fn Grid.nearest_tick(self, number: F64) -> u64 {
  distance = number * powers_of_ten[@places] - F64(Int.wrap(@origin))
  (distance * (1.0 / F64(@step)) + first_whole).bits() -% first_whole.bits()
}

// Divides the multiples of a step, which vectors can only do by multiplying. The step is an odd
// number times 2^twos, and `inverse` is that number's inverse modulo 2^64.
data Divider { twos: Int, inverse: u64 }

inline fn Divider.new(step: Step) -> Divider {
  twos = step.trailing_zeros() & 63
  odd = step >> twos

  // An odd number is its own inverse modulo 8, and each pass doubles the bits that are right.
  var inverse = odd
  for _ in 0..5 { inverse = inverse *% (u64(2) -% odd *% inverse) }
  Divider { twos, inverse }
}

inline fn Divider.divide(self, multiple: u64) -> u64 { (multiple >> (@twos & 63)) *% @inverse }
