fn Grid.tick_of(self, key: u64) -> u64? {
  var ticks = [u64(0)], marks = [u8(0)], back = [u64(0)]
  @locate([key], edit ticks, edit marks)
  if marks[0] != 0 { return none }
  @keys_at(ticks, edit back)
  expect back[0] == key
  ticks[0]
}

fn integers(origin: u64, step: Step, key_size: KeySize = 8, tick_size: KeySize = 8) -> Grid {
  Grid { scale: :integer, places: 0, origin, step, key_size, tick_size }
}

fn decimals(scale: Scale, places: Places, origin: Int, step: Step) -> Grid {
  key_size: KeySize = if scale is :single { 4 } else { 8 }
  Grid { scale, places, origin: u64.wrap(origin), step, key_size, tick_size: key_size }
}

fn key_of(number: F64) -> u64 { keys.to_key(:float64, number.bits()) }

test "an integer is on the grid if it's whole steps above the origin" (
  origin: u64,
  step: Step,
  key: u64,
) {
  is_on = key >= origin and (key - origin) % step == 0
  expect integers(origin, step).tick_of(key) == if is_on { (key - origin) / step } else { none }

  below = key - key % step
  expect integers(0, step).tick_of(below) == below / step
}

test "a tick has to fit its size" {
  expect integers(7, 10, 2, 1).tick_of(2557) == 255
  expect integers(7, 10, 2, 1).tick_of(2567) is none
}

test "a decimal of up to 15 digits is on its grid" (number: Int, places: Places, gap: u16) {
  digits = each(number % 10.pow(15), 10.pow(15) - 1 - Int(gap), Int(gap) + 1 - 10.pow(15))
  step = each(1, 2, 3, Int(gap) + 1)
  tick = (digits + (1 << 50)) / step
  grid = decimals(:double, places, digits - step * tick, Step(step))
  expect grid.tick_of(key_of(F64.from_decimal(digits, -places))) == u64(tick)
}

test "a single may be a decimal, and so may one that was widened" {
  single = F32(-14.35)
  expect decimals(:single, 2, -2000, 5).tick_of(keys.to_key(:float32, single.bits())) == 113
  expect decimals(:widened_single, 2, -2000, 5).tick_of(key_of(F64(single))) == 113
  expect decimals(:double, 2, -2000, 5).tick_of(key_of(F64(single))) is none
}

test "a widened single's tick is its own key" (single: F32) {
  grid = Grid { ..integers(0, 1, 8, 4), scale: :widened }
  expect grid.tick_of(key_of(F64(single))) == keys.to_key(:float32, single.bits())
  expect grid.tick_of(key_of(0.1)) is none
}

test "special floats aren't decimals" {
  special = each(-0.0, F64.infinity(), -F64.infinity(), F64.nan(), F64.from_bits(1), 1e308)
  expect decimals(each(:double, :widened_single), 2, -(1 << 50), 1).tick_of(key_of(special)) is none
}

test "ticks keep the decimals' order" (a: i32, b: i32, places: Places) {
  grid = decimals(each(:double, :widened_single), places, -(1 << 50), 1)
  [x, y] = [a, b].map(digits => grid.key_at(u64(Int(digits) + (1 << 50)))) else panic("two keys")
  (first, second) = (grid.tick_of(x) else panic("it's on"), grid.tick_of(y) else panic("it's on"))
  expect (first < second) == (x < y)
}
