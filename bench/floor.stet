// Checks that each column of the catalog decodes at hundreds of megabytes a second. The floor is
// under a third of the usual speed on one core, and the best try counts, so a busy machine passes.

import bins { Element }
import ../demo/catalog
import ../support/timing { seconds }

const rows = 1 << 22
const least_speed = 200e6

fn check_speed<T: Element>(name: Str, values: [T]) {
  encoded = bins.encode(values)
  size = F64(T.kind.size * values.size)
  for _ in 0..20 {
    if size / seconds(() => { _ = bins.decode<T>(encoded) }) >= least_speed { return }
  }

  panic("decoding {name} never reached 200 MB/s")
}

fn main() {
  check_speed("fluxes", catalog.column(rows, catalog.flux))
  check_speed("errors", catalog.column(rows, catalog.magnitude_error))
  check_speed("identifiers", catalog.column(rows, catalog.source_id))
  check_speed("pixels", catalog.column(rows, catalog.pixel))
  check_speed("flags", catalog.column(rows, catalog.flags))
}
