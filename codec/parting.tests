import random

fn joined(parted: Parted) -> List<u8> {
  var packed = List<u8>()
  parted.join((start, batch) => {
    expect start * parted.grid.key_size == packed.size
    packed.extend(batch)
  })

  packed
}

const tens = Grid { scale: :integer, places: 0, origin: 7, step: 10, key_size: 2, tick_size: 1 }

test "a column is parted, worked by hand" {
  packed: List<u8> = [27, 0, 8, 0, 7, 0, 0xff, 0xff, 0xfd, 9]
  parted = split(columns.of_keys(packed, 2), tens)
  expect parted
    == Parted { grid: tens, marks: [0, 1, 0, 1, 0], ticks: [2, 0, 255], strays: [8, 0, 0xff, 0xff] }
  expect parted.is_whole() and joined(parted) == packed
}

test "parts that don't match their marks aren't whole" {
  expect not Parted { grid: tens, marks: [0, 1], ticks: [2, 3], strays: [] }.is_whole()
  expect not Parted { grid: tens, marks: [0, 1], ticks: [], strays: [8, 0] }.is_whole()
}

test "any column comes back from any grid" (bytes: List<u8>, grid: Grid) {
  packed = bytes[..bytes.size - bytes.size % grid.key_size]
  expect joined(split(columns.of_keys(packed, grid.key_size), grid)) == packed
}

test "several batches come back, with any share of strays" {
  (count, share) = (each(1023, 1024, 1025, 2500), each(0.0, 0.001, 0.5, 1.0))
  var rng = random.new(1), packed = List<u8>()
  for _ in 0..count {
    packed.put_le16(u16(7 + 10 * rng.below(256) + Int(rng.chance(share))))
  }

  parted = split(columns.of_keys(packed, 2), tens)
  expect parted.is_whole() and joined(parted) == packed
}
