// Compresses the columns of a made-up star catalog, and reads them back.

import bins { Element }
import ./catalog

const rows = 20_000

fn report<T: Element>(name: Str, values: [T]) {
  encoded = bins.encode(values)
  decoded = bins.decode<T>(encoded)

  // Patterns are compared, since a NaN isn't equal to itself.
  is_same = decoded.map(value => value.pattern()) == values.map(value => value.pattern())
  verdict = if is_same { "identical" } else { "DIFFERENT" }
  Console.print("{name}: {values.size * T.kind.size} bytes to {encoded.size}, {verdict}")
}

fn main() {
  report("fluxes", catalog.column(rows, (edit rng) => F32(catalog.flux(edit rng))))
  report("errors", catalog.column(rows, catalog.magnitude_error))
  report("identifiers", catalog.column(rows, catalog.source_id))
  report("pixels", catalog.column(rows, catalog.pixel))
  report("flags", catalog.column(rows, catalog.flags))
}
