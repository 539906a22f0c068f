// Makes up the columns of a star catalog.

import random { Rng }

// Most sources are faint, by a power law, and noise takes some below zero. One in fifty is missing.
pub fn flux(edit rng: Rng) -> F64 {
  if rng.chance(0.02) { return 0.0 / 0.0 }
  20.0 * (1.0 - rng.float()).pow(-1.0 / 1.5) + 8.0 * rng.normal()
}

// A magnitude from 14 to 22, to three places.
pub fn magnitude(edit rng: Rng) -> F64 { F64(14_000 + rng.below(8000)) / 1000.0 }

// An error in magnitudes, to three places. It's -9999 where there's no measurement.
pub fn magnitude_error(edit rng: Rng) -> F32 {
  if rng.chance(0.05) { return -9999.0 }
  F32((1000.0 * (0.7 * rng.normal() - 3.5).exp()).round() / 1000.0)
}

// One of 200 fields in the high bits, some more crowded than others, and a serial number below.
pub fn source_id(edit rng: Rng) -> Int {
  field = rng.below(1 + rng.below(200))
  ((1000 + 37 * field) << 40) + rng.below(50_000)
}

// A detector's counts: the sky, and now and then a cosmic ray.
pub fn pixel(edit rng: Rng) -> u16 {
  if rng.chance(0.001) { return u16(rng.below(65_536)) }
  u16((1200.0 + 15.0 * rng.normal()).to_int_clamped(0, 65_535))
}

// Quality flags, which are nearly always clear.
pub fn flags(edit rng: Rng) -> u8 {
  if rng.chance(0.03) { u8(1) << rng.below(8) } else { 0 }
}

// Draws the same values on every run.
pub fn column<T: Plain>(rows: Size, draw: fn(edit Rng) -> T) -> List<T> {
  var rng = random.new(1)
  List.filled_by(rows, _ => draw(edit rng))
}
