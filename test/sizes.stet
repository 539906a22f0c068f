// Checks how well columns of rounded or scattered values compress, at several lengths. A poor
// choice of cuts still comes back bit for bit, so no other test would notice one.

import bins { Element }
import random { Rng }
import ../demo/catalog

const lengths = [10_000, 100_000, 1_000_000, 4_000_000]

// `usual_bits` has what a value takes today at each length. A column may grow by 2% from that.
fn check_sizes<T: Element + Equal>(name: Str, usual_bits: [F64; 4], draw: fn(edit Rng) -> T) {
  for i, length in lengths {
    values = catalog.column(length, draw)
    encoded = bins.encode(values)
    if bins.decode<T>(encoded) != values { panic("{length} {name} came back wrong") }

    bits = F64(8 * encoded.size) / F64(length)
    if bits > 1.02 * usual_bits[i] { panic("{length} {name} took {bits} bits a value") }
  }
}

fn rounded(number: F64, places: Int) -> F64 {
  scale = F64(10.pow(places))
  (number * scale).round() / scale
}

fn magnitude(edit rng: Rng, places: Int) -> F64 { rounded(18.0 + 0.5 * rng.normal(), places) }

fn main() {
  // These have more values than can be kept apart, so it matters which ones are.
  check_sizes("magnitudes", [37.4, 16.7, 12.7, 12.6], (edit rng) => magnitude(edit rng, 3))
  check_sizes("F32 magnitudes", [19.3, 12.8, 11.5, 11.4], (edit rng) => F32(magnitude(edit rng, 3)))
  check_sizes("faint magnitudes", [33.6, 18.0, 13.2, 13.1], (edit rng) => {
    rounded(22.0 + 0.7 * (1.0 - rng.float()).ln(), 3)
  })

  check_sizes("hashes of names", [32.4, 23.4, 14.8, 14.5], (edit rng) => {
    u64(F64(5000).pow(rng.float()).to_int_clamped(0, 5000)) *% 0x9e37_79b9_7f4a_7c15
  })

  check_sizes("crowded fields", [41.5, 26.7, 22.8, 22.8], (edit rng) => {
    (rng.below(1 + rng.below(3000)) << 40) + rng.below(1000)
  })

  // These have few values, but a small sample misses the rare ones.
  check_sizes("rough magnitudes", [10.2, 8.06, 7.78, 7.74], (edit rng) => magnitude(edit rng, 2))
  check_sizes("rough fluxes", [2.90, 2.51, 2.46, 2.43], (edit rng) => {
    rounded(0.1 * (1.0 - rng.float()).pow(-1.0 / 1.5), 1)
  })
}
