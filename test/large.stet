// Checks arrays that fill the largest chunk or need several, which are too slow for a unit test.

import bins { Element }
import ../demo/catalog
import ../support/arrays { chunks_in, fingerprint, sealed }
import ../support/draws

const chunk_size = 1 << 22

fn check_column<T: Element>(name: Str, values: [T], max_bits: F64) {
  encoded = bins.encode(values)
  decoded = bins.decode<T>(encoded)
  if decoded.size != values.size { panic("{name} came back with {decoded.size} values") }
  for i, value in values {
    if decoded[i].pattern() != value.pattern() { panic("{name} came back wrong at {i}") }
  }

  var big = List<u8>(), little = List<u8>()
  for value in values {
    big.extend(value.pattern().be_bytes()[8 - T.kind.size..])
    little.extend(value.pattern().le_bytes()[..T.kind.size])
  }

  if bins.encode_raw(big, T.kind, :big) != encoded
      or bins.encode_raw(little, T.kind, :little) != encoded {
    panic("{name} has another encoding as raw bytes")
  }

  bits = F64(8 * encoded.size) / F64(values.size)
  if bits > max_bits { panic("{name} took {bits} bits a value") }
}

// Chunks are decoded up to 64 at a time, and a short one ends its group.
fn check_many_chunks() {
  counts = List.filled_by(68, i => if i == 66 { 100 } else { chunk_size })
  var body = copy "BINS\x02\x00".bytes
  for i, count in counts {
    body.extend(chunks_in(bins.encode(List.filled(count, u8(i)))))
  }

  decoded = bins.decode<u8>(sealed(body))
  if decoded.size != counts.sum() { panic("many chunks came back with {decoded.size} values") }
  for i, count in counts {
    part = decoded[counts[..i].sum()..][..count]
    if not part.all(value => value == i) { panic("chunk {i} came back wrong") }
  }
}

// Each chunk has its own grid, or none.
fn check_grids() {
  var magnitudes = draws.two_grids()
  check_column("two grids", magnitudes, 8.0 * 7_220_000.0 / F64(magnitudes.size))

  if fingerprint(bins.encode(magnitudes, use_grids: false)) != (21_408_351, 0x5afb_0061) {
    panic("the bytes with grids off have changed")
  }

  fluxes = catalog.column(chunk_size, catalog.flux)
  check_column("no grid, and then one", fluxes + magnitudes[..100_000], 52.3)
  magnitudes[chunk_size..].copy_from(fluxes[..100_000])
  check_column("a grid, and then none", magnitudes, 14.1)
}

fn check_joining() {
  magnitudes = draws.magnitudes(5_000_000)
  var tiles = List<List<u8>>()
  for tile in magnitudes.chunks(10_000) { tiles.push(bins.encode(tile)) }
  joined = bins.join(tiles.map(tile => tile[..]))
  if tiles.sum(tile => tile.size) != 8_145_500 or joined.size != 8_140_510 {
    panic("the tiles or their join have the wrong size")
  }

  if bins.decode<F64>(joined) != magnitudes { panic("the tiles came back wrong") }

  // Full chunks come after short ones here, as they never do from the encoder.
  whole = bins.encode(magnitudes)
  if bins.decode<F64>(bins.join([tiles[0], whole, whole]))
      != magnitudes[..10_000] + magnitudes + magnitudes {
    panic("parts of two chunks came back wrong")
  }
}

fn main() {
  // Lone extremes, on both sides of a chunk's edge.
  var identifiers = catalog.column(2 * chunk_size + 3, catalog.source_id)
  (identifiers[chunk_size - 1], identifiers[chunk_size]) = (Int.min_value(), Int.max_value())
  check_column("identifiers", identifiers, 22.8)

  check_column("fluxes", catalog.column(chunk_size + 1, catalog.flux), 53.2)
  check_column("errors", catalog.column(chunk_size, catalog.magnitude_error), 6.5)
  check_column("pixels", catalog.column(chunk_size - 1, catalog.pixel), 6.0)
  check_column("flags", catalog.column(chunk_size, catalog.flags), 0.29)
  check_column("noise", catalog.column(chunk_size, (edit rng) => rng.next()), 64.001)
  check_column("a constant", List.filled(chunk_size, i32(-7)), 0.0001)

  // The entropy is 19.93 bits. Each lump's edges are missed by its few samples.
  fields = catalog.column(chunk_size, (edit rng) => (rng.below(1000) << 40) + rng.below(1000))
  check_column("fields", fields, 20.05)

  // More lumps than there can be bins, so every cut is used.
  lumps = catalog.column(chunk_size, (edit rng) => (rng.below(5000) << 40) + rng.below(1000))
  check_column("lumps", lumps, 37.5)

  check_many_chunks()
  check_grids()
  check_joining()
}
