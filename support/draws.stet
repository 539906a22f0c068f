// Columns for the tests and the benchmarks, which are made from one fixed sequence of draws. The
// tests record the bytes that these encode to, so the draws mustn't change.

import math { pi }

// Has a value for each of the first draws: 48271, and then 48271 times the last, modulo 2^31 - 1.
pub fn column<T: Plain>(count: Size, value: fn(Int) -> T) -> List<T> {
  var draw = 1
  List.filled_by(count, _ => {
    draw = draw * 48_271 % 2_147_483_647
    value(draw)
  })
}

// Decimals from 14 to 22, with three places.
pub fn magnitudes(count: Size) -> List<F64> { column(count, magnitude) }

fn magnitude(r: Int) -> F64 { F64(14_000 + r % 8000) / 1000.0 }

// A full chunk of magnitudes, and then a short one of decimals with six places.
pub fn two_grids() -> List<F64> {
  draws = column((1 << 22) + 100_000, r => r)
  draws[..1 << 22].map(magnitude) + draws[1 << 22..].map(r => F64(r % 2_000_000) / 1e6)
}

// Multiples of pi, which are on no grid.
pub fn products(count: Size) -> List<F64> { column(count, r => pi * F64(r)) }

// Decimals for some sources, each of which is seen many times.
pub fn sightings(sources: Size, count: Size) -> List<F64> {
  decimals = column(sources, r => F64(r % 1_000_000) / 1000.0)
  column(count, r => decimals[r % sources])
}

// Three quarters of these end in 00, and the rest in 01, 02 or 03.
pub fn status_codes(count: Size) -> List<u32> {
  column(count, r => u32(100 * (r % 100) + max(r / 100 % 12 - 8, 0)))
}

pub fn flags(count: Size) -> List<u32> { column(count, r => u32(1) << (r % 32)) }

pub fn integers(count: Size, range: Int) -> List<u32> { column(count, r => u32(r % range)) }

// Twelve bits each, in steps of 16.
pub fn pixels() -> List<u16> { column(100_000, r => u16(16 * (r % 4096))) }
