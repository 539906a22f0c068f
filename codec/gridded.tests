import ./unpacking { Keys }

fn encoded(numbers: [u64], grid: Grid) -> List<u8> {
  packed = numbers.flat_map(key => copy key.le_bytes()[..grid.key_size])
  written = write_on(columns.of_keys(packed, grid.key_size), grid) else return []
  bytes = concat(written.pieces())
  expect written.size() == bytes.size
  bytes
}

fn decoded(bytes: [u8], kind: Kind) -> List<u64> {
  var input = cursor.new(bytes)
  found = Chunk.read(edit input, kind)
  expect input.is_at_end()
  var numbers = List.filled(found.count, u64(0))
  found.decode(Keys { size: kind.size }, edit numbers)
  numbers
}

const tens = Grid { scale: :integer, places: 0, origin: 7, step: 10, key_size: 2, tick_size: 1 }

// The grid, and then 40 ticks of 2, 41 marks of which the last is 1, and a stray of 8.
const small = concat([
  [0, 0, 14, 10, 1, 1],
  [40, 40, 2],
  [41, 40, 0, 28, 1, 0b0_0100_010, 17, 1, 255, 0, 1, 0, 6, 0, 0, 0, 0, 0, 0],
  [1, 1, 8, 0],
])

test "a chunk with a grid, worked by hand" {
  expect encoded(List.filled(40, 27), tens) == [0, 0, 14, 10, 1, 0, 40, 40, 2]
  expect decoded(small, :uint16) == List.filled(40, u64(27)) + [8]
}

test "decoding undoes encoding, on any grid" (rest: List<u64>, ticks: List<u8>, any_grid: Grid) {
  kind =
    Kind.all.first_where(kind => any_grid.scale.suits(kind)) else panic("each scale has a kind")

  // A widened grid's lowest points are NaNs, which don't have ticks of their own.
  origin: u64 = if any_grid.scale is :widened { 1 << 31 } else { 3 }
  grid = Grid { ..any_grid, origin, key_size: kind.size, tick_size: 1 }
  numbers = [grid.key_at(0)].list()
    + rest.map(key => key & keys.all_ones(kind))
    + ticks.map(tick => grid.key_at(tick))
  expect decoded(encoded(numbers, grid), kind) == numbers
}

test "a grid that has none of the numbers isn't used" { expect encoded([8, 9], tens) == [] }

test "an impossible field is refused" {
  (at, byte) = each(
    (1, 1),   // a scale for floats
    (1, 5),   // no such scale
    (3, 0),   // no step
    (4, 3),   // no such size
    (4, 4),   // ticks that are wider than the keys
    (5, 2),   // neither with strays nor without
    (6, 0),   // a grid inside a grid
    (9, 42),  // more marks than numbers
    (11, 1),  // marks that call for more strays than there are
    (19, 0),  // or for fewer
  )
  var bytes = copy small
  bytes[at] = u8(byte)
  expect decoded(bytes, :uint16) fails Malformed { at: 0 }
}

test "a widened NaN has one pattern" {
  expect decoded([0, 1, 0, 1, 1, 0, 1, 1, 2], :float64)
    == [keys.to_key(:float64, 0x7ff8_0000_0000_0000)]
}

test "a decimal has at most 12 places" {
  expect decoded([0, 2, 12, 10, 1, 1, 0, 1, 1, 2], :float64)
    == [keys.to_key(:float64, F64(7e-12).bits())]
  expect decoded([0, 2, 13, 10, 1, 1, 0, 1, 1, 2], :float64) fails Malformed { at: 0 }
}
