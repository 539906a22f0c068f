// Checks that joining takes a small fraction of the time to decode the parts and encode them again.
// The best try counts, so a busy machine passes.

import bins { Element }
import random { Rng }
import ../demo/catalog
import ../support/timing { seconds }

const rows = 5_000_000
const tries = 40

fn check_share<T: Element>(name: Str, most_share: F64, draw: fn(edit Rng) -> T) {
  values = catalog.column(rows, draw)
  for part_size in [10_000, rows / 2] {
    var encoded = List<List<u8>>()
    for part in values.chunks(part_size) { encoded.push(bins.encode(part)) }
    share = best_share(values, encoded.map(part => part[..]), most_share)
    Console.print("{name}, in parts of {part_size}: {(100.0 * share).to_fixed(1)}% of the time")
    if share > most_share {
      panic("joining is much faster than decoding and encoding again")
    }
  }
}

fn best_share<T: Element>(values: [T], parts: [[u8]], most_share: F64) -> F64 {
  var joining = F64.infinity(), by_hand = F64.infinity()
  for done in 1..=tries {
    joining = min(joining, seconds(() => { _ = bins.join(parts) }))
    by_hand = min(by_hand, seconds(() => {
      for part in parts { _ = bins.decode<T>(part) }
      _ = bins.encode(values)
    }))

    if done >= 3 and joining <= most_share * by_hand { break }
  }

  joining / by_hand
}

// A join's time goes by the encoded bytes, so it gains least on the columns that shrink least.
fn main() {
  check_share("magnitudes", 0.1, catalog.magnitude)
  check_share("pixels", 0.25, catalog.pixel)
  check_share("identifiers", 0.25, catalog.source_id)
  check_share("fluxes", 0.5, catalog.flux)
}
