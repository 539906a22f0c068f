// Checks how well columns of rounded or scattered values compress, at several lengths. A poor
// choice of cuts still comes back bit for bit, so no other test would notice one.

import bins { Element }
import random { Rng }
import ../demo/catalog

const lengths = [10_000, 100_000, 1_000_000, 4_000_000]

// `usual_bits` has what a value takes at each length, with grids off. A column may grow by 2%
// from that.
fn check_sizes<T: Element + Equal>(name: Str, usual_bits: [F64; 4], draw: fn(edit Rng) -> T) {
  for i, length in lengths {
    values = catalog.column(length, draw)
    encoded = bins.encode(values, use_grids: false)
    if bins.decode<T>(encoded) != values { panic("{length} {name} came back wrong") }

    bits = F64(8 * encoded.size) / F64(length)
    if bits > 1.02 * usual_bits[i] { panic("{length} {name} took {bits} bits a value") }
  }
}

// Checks that decimals take about what their digits do, which `draw` returns, as singles, as
// doubles and as widened singles. A marker may fill some of the column, and a few values may be
// strays.
fn check_grid_sizes(name: Str, places: Int, draw: fn(edit Rng) -> Int) {
  for length in [1000, 10_000, 300_000] {
    for (missing, strays) in [(0.0, 0.0), (0.3, 0.0), (0.85, 0.01), (0.89, 0.0), (0.0, 0.01)] {
      var rng = random.new(1), digits = List<i32>(), values = List<F64>()
      for _ in 0..length {
        chance = rng.float()
        if chance < strays {
          values.push(F64(F32(1000.0 * rng.normal())) / 3.0)
        } else if chance < strays + missing {
          digits.push(i32.min_value())
          values.push(F64.nan())
        } else {
          number = draw(edit rng)
          digits.push(i32(number))
          values.push(F64(number) / F64(10.pow(places)))
        }
      }

      usual = bins.encode(digits, use_grids: false).size
      singles = values.map(value => F32(value))
      sizes = [
        (bins.encode(values).size, 8),
        (bins.encode(singles).size, 4),
        (bins.encode(singles.map(x => F64(x))).size, 8),
      ]
      for (size, value_size) in sizes {
        if size > usual + usual / 40 + 50 + (length - digits.size) * (value_size + 3) {
          panic(
            "{length} {name} took {size} bytes and not {usual}, with {missing} missing and {strays} strays"
          )
        }
      }
    }
  }
}

fn rounded(number: F64, places: Int) -> F64 {
  scale = F64(10.pow(places))
  (number * scale).round() / scale
}

fn magnitude(edit rng: Rng, places: Int) -> F64 { rounded(18.0 + 0.5 * rng.normal(), places) }

fn main() {
  // These have more values than can be kept apart, so it matters which ones are.
  check_sizes("magnitudes", [37.4, 16.7, 12.7, 12.6], (edit rng) => magnitude(edit rng, 3))
  check_sizes("F32 magnitudes", [19.3, 12.8, 11.5, 11.4], (edit rng) => F32(magnitude(edit rng, 3)))
  check_sizes("faint magnitudes", [33.6, 18.0, 13.2, 13.1], (edit rng) => {
    rounded(22.0 + 0.7 * (1.0 - rng.float()).ln(), 3)
  })

  check_sizes("hashes of names", [32.4, 23.4, 14.8, 14.5], (edit rng) => {
    u64(F64(5000).pow(rng.float()).to_int_clamped(0, 5000)) *% 0x9e37_79b9_7f4a_7c15
  })

  check_sizes("crowded fields", [41.5, 26.7, 22.8, 22.8], (edit rng) => {
    (rng.below(1 + rng.below(3000)) << 40) + rng.below(1000)
  })

  // These have few values, but a small sample misses the rare ones.
  check_sizes("rough magnitudes", [10.2, 8.06, 7.78, 7.74], (edit rng) => magnitude(edit rng, 2))
  check_sizes("rough fluxes", [2.90, 2.51, 2.46, 2.43], (edit rng) => {
    rounded(0.1 * (1.0 - rng.float()).pow(-1.0 / 1.5), 1)
  })

  check_grid_sizes("magnitudes", 4, (edit rng) => Int(180_000.0 + 5000.0 * rng.normal()))
  check_grid_sizes("velocities", 1, (edit rng) => Int(300.0 * rng.normal()))
  check_grid_sizes(
    "fluxes",
    2,
    (edit rng) => Int(min(100.0 * catalog.flux(edit rng).max_ignoring_nan(0.0), 1e7)),
  )
  check_grid_sizes("counts", 0, (edit rng) => Int(-20.0 * (1.0 - rng.float()).ln()))
}
