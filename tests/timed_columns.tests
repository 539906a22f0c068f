// Checks the sizes of the columns that bench/encoding.stet times, so that speed isn't bought with
// size.

import bins { Element }
import ../support/draws

// The column may take 2% more than `usual` bytes.
fn expect_size<T: Element + Equal>(values: [T], usual: Int, use_grids: Bool = true) {
  encoded = bins.encode(values, use_grids)
  expect encoded.size <= usual + usual / 50 and bins.decode<T>(encoded) == values
}

test "sources that are seen again" {
  expect_size(draws.sightings(5000, 100_000), 216_285)
  expect_size(draws.sightings(10_000, 300_000), 696_201)
  expect_size(draws.sightings(10_000, 500_000), 1_146_964)
}

test "status codes and flags" {
  expect_size(draws.status_codes(100_000), 99_595)
  expect_size(draws.status_codes(1_000_000), 982_868)
  expect_size(draws.status_codes(4_000_000), 3_927_182)
  expect_size(draws.flags(1_000_000), 625_261)
}

test "status codes keep their grid where it does pay" {
  expect_size(draws.status_codes(10_000), 10_544)
}

test "dense integers" {
  (range, usual) = each((16_000, 1_745_901), (30_000, 1_859_916), (60_000, 1_984_900))
  expect_size(draws.integers(1_000_000, range), usual, use_grids: each(true, false))
}

test "pixels" {
  expect_size(draws.pixels(), 150_036)
  expect_size(draws.pixels(), 179_865, use_grids: false)
  expect bins.encode(draws.pixels(), use_grids: false)[4] == 2
}
