// Checks that no column takes far longer to encode than one that's like it. The best tries count,
// so a busy machine passes.

import bins { Element }
import random { Rng }
import ../demo/catalog
import ../support/draws
import ../support/timing { seconds }

const tries = 30

// How many columns of each kind are drawn. For a longer search, raise this.
const drawn = 20

// The time to encode a column, with `tile_size` values in each call. A short column is repeated,
// since once is too quick to time.
fn encoding_time<T: Element>(values: [T], use_grids: Bool, tile_size: Size? = none) -> F64 {
  rounds = 100_000.ceil_div(values.size)
  seconds(() => {
    for _ in 0..rounds {
      for tile in values.chunks(tile_size else values.size) { _ = bins.encode(tile, use_grids) }
    }
  }) / F64(rounds)
}

// Both functions return a time. They take turns, since the machine's speed drifts.
fn check_ratio(name: Str, most: F64, timed: fn() -> F64, usual: fn() -> F64) {
  var ratio = 0.0
  for _ in 0..tries {
    var best = F64.infinity(), usual_best = F64.infinity()
    for _ in 0..8 {
      (best, usual_best) = (min(best, timed()), min(usual_best, usual()))
    }

    ratio = best / usual_best
    if ratio <= most { break }
  }

  Console.print("{name}: {ratio.to_fixed(2)} times as long, of {most} allowed")
  if ratio > most { panic("a column is too slow to encode") }
}

// Compares grids on with grids off.
fn check_grids<T: Element>(name: Str, most: F64, values: [T], tile_size: Size? = none) {
  check_ratio(
    "{values.size} {name}",
    most,
    () => encoding_time(values, true, tile_size),
    () => encoding_time(values, false, tile_size),
  )
}

// These columns have no grid, and short tiles have the least time to spare for seeking one.
fn check_catalog() {
  check_tiles("fluxes", catalog.flux)
  check_tiles("F32 fluxes", (edit rng) => F32(catalog.flux(edit rng)))
  check_tiles("identifiers", catalog.source_id)
  check_tiles("pixels", catalog.pixel)
  check_tiles("flags", catalog.flags)
  check_tiles("noise", (edit rng) => rng.next())
}

fn check_tiles<T: Element>(name: Str, draw: fn(edit Rng) -> T) {
  check_grids("{name} in tiles", 1.1, catalog.column(500_000, draw), tile_size: 10_000)
}

fn check_sightings() {
  for (sources, count) in [(5000, 100_000), (10_000, 300_000), (10_000, 500_000)] {
    check_grids("sightings of {sources} sources", 3.0, draws.sightings(sources, count))
  }

  // Any number of sources, seen any number of times, and spread in any way.
  var rng = random.new(1)
  for _ in 0..drawn {
    (sources, shape) = (rng.between(1000, 2000 << rng.below(5)), rng.below(3))
    (spread, power) = (F64(sources << rng.between(2, 12)), F64(10.pow(rng.between(1, 6))))
    decimals = List.filled_by(sources, _ => {
      (spread * [rng.float(), rng.normal() / 4.0, rng.normal().exp() / 8.0][shape]).round() / power
    })

    count = (sources * rng.between(4, 8 << rng.below(5))).clamp(50_000, 1_000_000)
    values = List.filled_by(count, _ => decimals[rng.below(sources)])
    check_grids("sightings of {sources} sources", 3.0, values)
  }
}

// Most of these numbers share a step, but a grid would save nothing.
fn check_codes() {
  for count in [100_000, 1_000_000, 4_000_000] {
    check_grids("status codes", 1.1, draws.status_codes(count))
  }

  check_grids("flags", 1.1, draws.flags(1_000_000))

  var rng = random.new(1)
  for _ in 0..drawn {
    (count, step) = (rng.between(100_000, 200_000 << rng.below(4)), 10.pow(rng.between(1, 4)))
    (classes, details, share) = (rng.between(2, 100), rng.between(1, 7), 0.1 + 0.2 * rng.float())
    codes = List.filled_by(count, _ => {
      u32(step * rng.below(classes) + if rng.chance(share) { rng.between(1, details) } else { 0 })
    })

    check_grids("codes of {classes} classes", 1.1, codes)

    (bits, clear) = (rng.between(8, 64), 0.4 * F64(rng.below(3)))
    flags = List.filled_by(count, _ => u64(not rng.chance(clear)) << rng.below(bits))
    check_grids("flags of {bits} bits", 1.1, flags)
  }
}

// Compares with the slower of two ranges that are quick, with grids on and off.
fn check_spread<T: Element>(name: Str, values: [T], narrow: [T], wide: [T]) {
  for use_grids in [true, false] {
    check_ratio(
      "{values.size} {name}",
      3.0,
      () => encoding_time(values, use_grids),
      () => max(encoding_time(narrow, use_grids), encoding_time(wide, use_grids)),
    )
  }
}

fn check_integers() {
  (narrow, wide) = (draws.integers(1_000_000, 1000), draws.integers(1_000_000, 1_000_000))
  for range in [16_000, 30_000, 60_000] {
    check_spread("integers below {range}", draws.integers(1_000_000, range), narrow, wide)
  }

  // What's slow depends on the range and the length together, so each length has many ranges.
  var rng = random.new(1)
  for count in [10_000, 30_000, 100_000, 300_000, 1_000_000, 4_000_000] {
    first = rng.between(-1_000_000, 1_000_000)
    spread = [1000, 1_000_000].map(range => List.filled_by(count, _ => first + rng.below(range)))
    for i in 0..drawn {
      range = Int(F64(1 << 20).pow((F64(i) + rng.float()) / F64(drawn)).ceil())
      values = List.filled_by(count, _ => first + rng.below(range))
      check_spread("integers in a range of {range}", values, spread[0], spread[1])
    }
  }
}

fn main() {
  check_catalog()
  check_integers()
  check_codes()
  check_sightings()
}
