// Checks that arrays which version 3 wrote are still read, as version2.tests does for that version.
// The floats come from their decimal text, so these also show that a machine's arithmetic is right.
//
// People have saved arrays like those in version3/, so never write those files again.

import bins { Kind }
import random

const saved = embed "version3/"

// Each file's name, its kind, and the scale of its grid.
const files: List<(Text, Kind, u8)> = [
  ("steps", :int16, 0),
  ("long_steps", :uint64, 0),
  ("widened", :float64, 1),
  ("doubles", :float64, 2),
  ("singles", :float32, 3),
  ("widened_singles", :float64, 4),
]

// A fifth of the numbers are a marker, and a few are strays, unless they're long steps.
fn numbers(name: Str, kind: Kind) -> List<u8> {
  var rng = random.new(1), bytes = List<u8>()
  for i in 0..1100 {
    digits = 5 * rng.between(-600, 600) + 2
    pattern = match name {
      "steps" => u64.wrap(digits)
      "long_steps" => u64(digits + 3000) * 3_000_000_000_000_001
      "widened" => F64(F32.from_bits(u32(0x007f_f000 + digits + 3000))).bits()
      "doubles" => F64.from_decimal(999_999_999_990_000 + digits, -12).bits()
      "singles" => u64(("{digits}e-3".to_f32() else panic("it's a number")).bits())
      else => F64("{digits}e-7".to_f32() else panic("it's a number")).bits()
    }

    other = if i % 200 == 7 {
      rng.next()
    } else if rng.chance(0.2) {
      u64.max_value()
    } else {
      pattern
    }

    bytes.extend((if name == "long_steps" { pattern } else { other }).le_bytes()[..kind.size])
  }

  bytes
}

test "a saved array with each kind of grid is read" {
  for (name, kind, scale) in files {
    (_, encoded) =
      saved.first_where(((file, _)) => file == "{name}.bins") else panic("it was saved")
    expect encoded[4] == 3 and encoded[6] == 0 and encoded[7] == scale
    expect bins.describe(encoded) == bins.Summary { kind, count: 1100 }
    expect bins.decode_raw(encoded, :little) == numbers(name, kind)
  }
}
