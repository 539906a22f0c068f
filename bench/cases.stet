// Columns that were once slow to encode, as their owner gave them. bench/encoding.stet checks their
// speed, and tests/cases.tests their sizes.

// Has a value for each of the first draws of a Lehmer generator.
pub fn column<T: Plain>(count: Size, value: fn(Int) -> T) -> List<T> {
  var draw = 1
  List.filled_by(count, _ => {
    draw = draw * 48_271 % 2_147_483_647
    value(draw)
  })
}

// Decimals for some sources, each of which is seen many times.
pub fn sightings(sources: Size, count: Size) -> List<F64> {
  decimals = column(sources, r => F64(r % 1_000_000) / 1000.0)
  column(count, r => decimals[r % sources])
}
