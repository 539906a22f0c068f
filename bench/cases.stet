// Columns that were once slow to encode, as their owner gave them. bench/encoding.stet checks their
// speed, and tests/cases.tests their sizes.

// Has a value for each of the first draws of a Lehmer generator.
pub fn column<T: Plain>(count: Size, value: fn(Int) -> T) -> List<T> {
  var draw = 1
  List.filled_by(count, _ => {
    draw = draw * 48_271 % 2_147_483_647
    value(draw)
  })
}

// Decimals for some sources, each of which is seen many times.
pub fn sightings(sources: Size, count: Size) -> List<F64> {
  decimals = column(sources, r => F64(r % 1_000_000) / 1000.0)
  column(count, r => decimals[r % sources])
}

// Three quarters of these end in 00, and the rest in 01, 02 or 03.
pub fn status_codes(count: Size) -> List<u32> {
  column(count, r => u32(100 * (r % 100) + max(r / 100 % 12 - 8, 0)))
}

pub fn flags(count: Size) -> List<u32> { column(count, r => u32(1) << (r % 32)) }

pub fn integers(count: Size, range: Int) -> List<u32> { column(count, r => u32(r % range)) }

// Twelve bits each, in steps of 16.
pub fn pixels() -> List<u16> { column(100_000, r => u16(16 * (r % 4096))) }
