// Times encoding and decoding, on one core. Its one argument is the number of rows.

import bins { Element }
import ../demo/catalog

const rounds = 7

// Returns the best rate of several runs, in megabytes of plain numbers a second.
fn rate(plain_size: Int, work: fn() fails bins.Error) -> Text {
  var best = 1h
  for _ in 0..rounds {
    start = Clock.monotonic()
    work()
    best = min(best, Clock.monotonic() - start)
  }

  (F64(plain_size) / 1e6 / best.float_seconds()).to_fixed(0).pad_start(6)
}

fn measure<T: Element>(name: Str, values: [T]) {
  size = values.size * T.kind.size
  var encoded = List<u8>(), decoded = List<T>(), raw = List<u8>()
  encoding = rate(size, () => { encoded = bins.encode(values) })
  decoding = rate(size, () => { decoded = bins.decode<T>(encoded) })
  raw_decoding = rate(size, () => { raw = bins.decode_raw(encoded, :big) })
  if decoded.size != values.size or raw.size != size { panic("the array comes back whole") }

  bits = (F64(8 * encoded.size) / F64(values.size)).to_fixed(3).pad_start(10)
  Console.print("{name.pad_end(16)}{bits}  {encoding}  {decoding}      {raw_decoding}")
}

fn main() -> u8 {
  rows = Size.of(Env.args().first()?.to_int() else 0) else 0
  if rows == 0 {
    Log.line("give the number of rows, such as 10000000")
    return 2
  }

  Console.print("                bits/value  encode  decode  decode_raw  (MB/s)")
  measure("fluxes F64", catalog.column(rows, catalog.flux))
  measure("fluxes F32", catalog.column(rows, (edit rng) => F32(catalog.flux(edit rng))))
  measure("errors F32", catalog.column(rows, catalog.magnitude_error))
  measure("identifiers Int", catalog.column(rows, catalog.source_id))
  measure("pixels u16", catalog.column(rows, catalog.pixel))
  measure("flags u8", catalog.column(rows, catalog.flags))
  0
}
