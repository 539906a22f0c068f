// Checks the exact bytes of columns that turn on one of the encoder's choices: whether a grid is
// tried, and where the sample is cut. A change that means to choose otherwise may record new ones.

import bins { Element }
import ../support/arrays { fingerprint }
import ../support/draws { column }

// Returns the array's version and its fingerprint, once it has come back.
fn encoding<T: Element + Equal>(values: [T], use_grids: Bool = true) -> (u8, (Int, u32)) {
  encoded = bins.encode(values, use_grids)
  expect bins.decode<T>(encoded) == values
  (encoded[4], fingerprint(encoded))
}

test "a grid that only pays in a short column" {
  long = column(200_000, r => u32(1000 * (r % 50)))
  expect encoding(long[..5000]) == (3, (3575, 0xae72_659e))
  expect encoding(long[..5000], use_grids: false) == (2, (3808, 0x46fc_7655))
  expect encoding(long, use_grids: each(true, false)) == (2, (141_390, 0xf14c_0d3b))
}

test "integers with real holes" {
  values = column(100_000, r => u16(5 * (r % 1800) / 4))
  expect encoding(values, use_grids: each(true, false)) == (2, (136_645, 0x0b93_8e7e))
}

test "a common value in an even spread" {
  values = column(100_000, r => u16(if r % 10 == 0 { 777 } else { r / 10 % 5000 }))
  expect encoding(values, use_grids: each(true, false)) == (2, (144_355, 0xcc6a_3691))
}

test "a mostly missing column with a grid and strays" {
  values = column(100_000, r => match r % 200 {
    0 => r
    1..=19 => 7 + 1000 * (r / 200 % 3000)
    else => -1
  })

  expect encoding(values) == (3, (22_129, 0x7883_164e))
  expect encoding(values, use_grids: false) == (2, (33_939, 0x3da7_500f))
}
