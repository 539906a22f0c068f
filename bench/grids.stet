// Checks that long columns on a grid are encoded and decoded at hundreds of megabytes a second. The
// best try counts, so a busy machine passes.

import bins { Element }
import random { Rng }
import ../demo/catalog { magnitude }
import ../support/timing { seconds }

const least_decoding = 200e6

// Encoding takes about as long for a value of any size. This is 200 MB/s of doubles, and a quarter
// of the usual speed on one core.
const least_values_encoded = 25e6

const tries = 40

fn check_speed<T: Element>(name: Str, draw: fn(edit Rng) -> T) {
  values = catalog.column(1 << 22, draw)
  encoded = bins.encode(values)
  if encoded[4] != 3 { panic("{name} are on a grid") }

  size = F64(values.size * T.kind.size)
  var encoding = 0.0, decoding = 0.0
  for done in 1..=tries {
    encoding = max(encoding, size / seconds(() => { _ = bins.encode(values) }))
    decoding = max(decoding, size / seconds(() => { _ = bins.decode<T>(encoded) }))
    if done >= 3
        and encoding >= least_values_encoded * F64(T.kind.size)
        and decoding >= least_decoding {
      Console.print(
        "{name}: {(encoding / 1e6).round()} MB/s in, and {(decoding / 1e6).round()} out"
      )
      return
    }
  }

  Console.print("{name} are too slow")
  panic("a column on a grid is encoded and decoded at hundreds of megabytes a second")
}

fn main() {
  check_speed("magnitudes", magnitude)
  check_speed("F32 magnitudes", (edit rng) => F32(magnitude(edit rng)))
  check_speed("magnitudes with gaps", (edit rng) => {
    if rng.chance(0.5) {
      F64.nan()
    } else if rng.chance(0.01) {
      rng.float()
    } else {
      magnitude(edit rng)
    }
  })

  check_speed("widened fluxes", (edit rng) => F64(F32(catalog.flux(edit rng))))
  check_speed("identifiers", (edit rng) => 7 + 1000 * rng.below(1_000_003))
  check_speed("pixels with gaps", (edit rng) => {
    if rng.chance(0.5) { u16(65_535) } else { u16(4 * rng.below(16_384)) }
  })
}
