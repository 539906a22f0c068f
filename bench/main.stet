// Times a made-up star catalog. Each column is encoded once and decoded five times, both as one
// typed array and as big-endian tiles. Its one argument is the number of rows.

import bins { Element }
import ../demo/catalog

const decodes = 5
const tile_rows = 10_000

data Result { bytes: Int, encoding: Duration, decoding: Duration }

fn measure_whole<T: Element>(values: [T]) -> Result {
  var start = Clock.monotonic()
  encoded = bins.encode(values)
  encoding = Clock.monotonic() - start

  start = Clock.monotonic()
  for _ in 1..decodes {
    if bins.decode<T>(encoded).size != values.size { panic("the array comes back whole") }
  }

  decoded = bins.decode<T>(encoded)
  decoding = Clock.monotonic() - start
  for i, value in values {
    if decoded[i].pattern() != value.pattern() { panic("each value comes back") }
  }

  Result { bytes: encoded.size, encoding, decoding }
}

fn measure_tiles<T: Element>(values: [T]) -> Result {
  var bytes = List<u8>()
  bytes.reserve_exact(values.size * T.kind.size)
  for value in values { bytes.extend(value.pattern().be_bytes()[8 - T.kind.size..]) }
  tiles = bytes.chunks(tile_rows * T.kind.size).list()

  var start = Clock.monotonic()
  encoded = tiles.map(tile => bins.encode_raw(tile, T.kind, :big))
  encoding = Clock.monotonic() - start

  start = Clock.monotonic()
  for _ in 0..decodes {
    for i, tile in encoded {
      if bins.decode_raw(tile, :big).size != tiles[i].size { panic("the tile comes back whole") }
    }
  }

  decoding = Clock.monotonic() - start
  for i, tile in encoded {
    if bins.decode_raw(tile, :big) != tiles[i] { panic("each tile comes back") }
  }

  Result { bytes: encoded.sum(tile => tile.size), encoding, decoding }
}

fn Result.columns(self, rows: Size) -> Text {
  bits = F64(8 * @bytes) / F64(rows)
  [bits.to_fixed(3), milliseconds(@encoding), milliseconds(@decoding)]
    .map(cell => cell.pad_start(8))
    .join("")
}

fn milliseconds(time: Duration) -> Text { (1000.0 * time.float_seconds()).to_fixed(1) }

// Prints a column's line, and returns the time that it spent in the package.
fn measure<T: Element>(name: Str, values: [T]) -> Duration {
  whole = measure_whole(values)
  tiles = measure_tiles(values)
  Console.print("{name.pad_end(16)}{whole.columns(values.size)}  {tiles.columns(values.size)}")
  whole.encoding + whole.decoding + tiles.encoding + tiles.decoding
}

fn main() -> u8 {
  rows = Size.of(Env.args().first()?.to_int() else 0) else 0
  if rows == 0 {
    Log.line("give the number of rows, such as 20000000")
    return 2
  }

  Console.print("                    whole (ms)                tiles (ms)")
  Console.print("                    bits  encode 5 decodes    bits  encode 5 decodes")
  total = measure("fluxes F64", catalog.column(rows, catalog.flux))
    + measure("fluxes F32", catalog.column(rows, (edit rng) => F32(catalog.flux(edit rng))))
    + measure("errors F32", catalog.column(rows, catalog.magnitude_error))
    + measure("identifiers Int", catalog.column(rows, catalog.source_id))
    + measure("pixels u16", catalog.column(rows, catalog.pixel))
    + measure("flags u8", catalog.column(rows, catalog.flags))
  Console.print("{milliseconds(total)} ms in all")
  0
}
