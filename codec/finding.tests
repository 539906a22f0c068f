import random { Rng }
import ./columns
import ./deciding { Needed }
import ./grids { Scale }
import ./parting

// Returns the scale, the places and the step of the grid that's found among these bit patterns.
fn found_in(kind: Kind, count: Size, seed: u32, draw: fn(edit Rng) -> u64) -> (Scale, Int, u64)? {
  var rng = random.new(seed), packed = List<u8>()
  for _ in 0..count {
    packed.extend(keys.to_key(kind, draw(edit rng)).le_bytes()[..kind.size])
  }

  plain = chunk.write(columns.of_keys(packed, kind.size))
  grid = try deciding.grid_to_try(plain, kind, count)
  (grid.scale, Int(grid.places), u64(grid.step))
}

fn decimal(edit rng: Rng, step: Int) -> F64 { F64(step * rng.between(-4000, 4000)) / 100.0 }

test "each kind of grid is found" {
  expect found_in(:uint8, 1000, 1, (edit rng) => u64(1 + 3 * rng.below(80))) == (:integer, 0, 3)
  expect found_in(:float64, 1000, 1, (edit rng) => decimal(edit rng, 5).bits()) == (:double, 2, 5)
  expect found_in(:float32, 1000, 1, (edit rng) => F32(decimal(edit rng, 1)).bits())
    == (:single, 2, 1)
  expect found_in(:float64, 1000, 1, (edit rng) => F64(F32(decimal(edit rng, 1))).bits())
    == (:widened_single, 2, 1)
  expect found_in(:float64, 1000, 1, (edit rng) => F64(F32(rng.normal())).bits())
    == (:widened, 0, 1)
}

test "a grid is found among markers and strays" {
  (missing, seed) = (each(0.0, 0.3, 0.85, 0.9), u32(each(0..8)))
  grid = found_in(:int64, 2000, seed, (edit rng) => {
    chance = rng.float()
    if chance < missing { return u64.max_value() }
    if chance > 0.99 { u64(rng.below(1 << 30)) } else { u64(7 + 1000 * rng.below(1 << 20)) }
  })

  expect grid == (:integer, 0, 1000)
}

test "neither a marker nor a few strays make the grid finer" {
  grid = found_in(:float64, 1000, u32(each(0..8)), (edit rng) => {
    chance = rng.float()
    if chance < 0.05 { return F64(-99.99).bits() }
    if chance > 0.995 { return (F64(rng.below(200_000)) / 1000.0).bits() }
    (F64(2 * rng.below(10_000)) / 100.0).bits()
  })

  expect grid == (:double, 2, 2)
}

test "a last digit that's seldom used is found" {
  grid = found_in(:float64, 3000, u32(each(0..8)), (edit rng) => {
    (if rng.chance(0.06) { decimal(edit rng, 1) } else { F64(rng.below(20)) }).bits()
  })

  expect grid == (:double, 2, 1)
}

test "a step is found if only the smallest singles show its last digit" {
  (sign, seed) = (each(1, -1), u32(each(0..4)))
  grid = found_in(
    :float32,
    3000,
    seed,
    (edit rng) => F32(F64(sign * 12_347 * rng.below(20_000)) / 100.0).bits(),
  )
  expect grid == (:single, 2, 12_347)
}

test "a column that has each tick once isn't given a longer step" {
  var next = u64(0)
  grid = found_in(:uint64, each(100, 200, 256, 512, 1000, 1024, 4096), 1, (edit _) => {
    next += 1000
    next
  })

  expect grid == (:integer, 0, 1000)
}

test "noise has no grid" {
  kind = each(Kind.all)
  expect found_in(kind, 1000, 1, (edit rng) => rng.next() & keys.all_ones(kind)) is none
}

test "nor have singles that use all their digits" {
  center = each(1e-3, 1.0, 1e4, 1e7, 1e12)
  expect found_in(:float32, 1000, 1, (edit rng) => F32(center * rng.normal().exp()).bits()) is none
}

test "nor have flags, or many codes that are mostly round" {
  seed = u32(each(0..4))
  expect found_in(:uint32, 10_000, seed, (edit rng) => u64(1) << rng.below(32)) is none
  expect found_in(:uint32, 100_000, seed, (edit rng) => {
    u64(100 * rng.below(100) + max(rng.below(12) - 8, 0))
  }) is none
}

// The estimates lean on a sample, so this compares them with what the grid really saves.
test "a grid is only turned down if it would save under 2%" (seed: u32) {
  var rng = random.new(seed), packed = List<u8>()
  kind = [Kind.uint16, :uint32, :uint64][rng.below(3)]
  (step, spread, share) = (rng.between(2, 60), 2 << rng.below(10), 0.1 * F64(rng.below(3)))
  common = List.filled_by(rng.between(2, 4 << rng.below(8)), _ => step * rng.below(spread))
  (count, details) = (1000 << rng.below(5), 1 + rng.below(step - 1))
  for _ in 0..count {
    key = common[rng.below(common.size)] + Int(rng.chance(share)) * rng.between(1, details)
    packed.extend(u64(key).le_bytes()[..kind.size])
  }

  column = columns.of_keys(packed, kind.size)
  plain = chunk.write(column)
  grid = Grid {
    scale: :integer,
    places: 0,
    origin: 0,
    step: u64(step),
    key_size: kind.size,
    tick_size: kind.size,
  }

  few = spaced(plain.survey.sample, few_size)
  if not is_promising(grid, few) { return }
  if deciding.any_could_pay(Candidates { grids: [grid], few }, plain.survey, Needed(plain.size())) {
    return
  }

  parts = parting.split(column, fitting.narrowed(grid, locate(grid, plain.survey.sample).ticks))
  var size =
    chunk.write(columns.of_keys(parts.ticks, parts.grid.tick_size), short_gaps: :ignore).size()
  if not parts.strays.is_empty() {
    size += chunk.write(columns.of_keys(parts.marks, 1)).size()
    size += chunk.write(columns.of_keys(parts.strays, kind.size)).size()
  }

  expect plain.size() - size <= 30 + plain.size() / 50
}
