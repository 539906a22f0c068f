// Encodes generated mixtures, and decodes and joins them both intact and forged. These are larger
// than a unit test can afford. For a longer search, raise their numbers, and run what `stet build`
// makes.

import bins { Kind }
import random { Rng }
import ../support/arrays { sealed }

const mixtures = 700
const grid_arrays = 500
const forgeries = 40
const joined_forgeries = 10

// Returns lumps of any number, width and crowding, perhaps around a common value, perhaps in order.
fn any_mixture(edit rng: Rng, kind: Kind) -> List<u8> {
  lumps = List.filled_by(1 + rng.below(1 << rng.below(13)), _ => {
    (rng.next() >> rng.below(64), rng.below(1 + rng.below(8 * kind.size + 1)))
  })

  common_share = [0.0, 0.0, 0.6, 0.87, 0.99][rng.below(5)]
  var numbers = List.filled_by(rng.below(2 << rng.below(19)), _ => {
    if rng.chance(common_share) { return lumps[0].0 }
    (start, width) = lumps[rng.below(1 + rng.below(lumps.size))]
    if width == 0 { start } else { start +% (rng.next() >> (64 - width)) }
  })

  if rng.chance(0.2) { numbers.sort() }
  var bytes = List<u8>()
  for number in numbers { bytes.extend(number.le_bytes()[..kind.size]) }
  bytes
}

// Returns numbers on a grid of any kind, with any share of a marker and of strays.
fn any_grid(edit rng: Rng, kind: Kind) -> List<u8> {
  (step, origin) =
    (1 + (rng.next() >> (63 - rng.below(30))), u64.wrap(Int.wrap(rng.next()) >> rng.below(64)))
  (width, power, form) = (1 + rng.below(40), F64(10.pow(rng.below(14))), rng.below(2))
  (missing, strays) = ([0.0, 0.05, 0.5, 0.9, 0.99][rng.below(5)], [0.0, 0.01, 0.2][rng.below(3)])
  sign = u64(1) << (8 * kind.size - 1)
  infinity: u64 = if kind.size == 4 { 0x7f80_0000 } else { 0x7ff0 << 48 }
  specials = [0, 1, sign, sign - 1, u64.max_value(), infinity - 1, infinity, infinity + 1]
  marker = specials[rng.below(specials.size)]

  var bytes = List<u8>()
  for _ in 0..rng.below(2 << rng.below(18)) {
    point = origin +% step *% (rng.next() >> (63 - rng.below(width)))
    decimal = F64(Int.wrap(point)) / power
    var number = match kind {
      :float32 => u64(F32(decimal).bits())
      :float64 => [decimal, F64(F32(decimal))][form].bits()
      else => point
    }

    if rng.chance(missing) { number = marker }
    if rng.chance(strays) {
      number = [rng.next(), number +% 1, specials[rng.below(specials.size)]][rng.below(3)]
    }

    bytes.extend(number.le_bytes()[..kind.size])
  }

  bytes
}

// Changes a few bytes, most often in the tables, and mends the checksum.
fn forged(edit rng: Rng, encoded: [u8]) -> List<u8> {
  var body = copy encoded[..encoded.size - 4]
  for _ in 0..=rng.below(3) {
    at = 4 + rng.below(min(body.size - 4, 4 << rng.below(12)))
    body[at] =
      u8.wrap([0, 1, 255, Int(body[at]) + 1, Int(body[at]) - 1, rng.below(256)][rng.below(6)])
  }

  if rng.chance(0.1) { body.truncate(6 + rng.below(body.size - 5)) }
  sealed(body)
}

// Returns none if the array is refused.
fn numbers_in(encoded: [u8]) -> List<u8>? {
  bins.decode_raw(encoded, :little, max_bytes: 1 << 23) catch _ { none }
}

// A part gives just what it would alone, and never spoils or borrows from the next. If it can't be
// decoded alone, either the join or its decoding is refused.
fn joins_as_it_decodes(part: [u8]) -> Bool {
  kind = bins.describe(part).kind catch _ { Kind.uint8 }
  sevens = List.filled(kind.size, u8(7))
  other = bins.encode_raw(sevens, kind, :little)
  joined = bins.join([other, part, other], max_bytes: 1 << 23) catch _ {
    return numbers_in(part) is none
  }

  numbers_in(joined) == numbers_in(part).map(bytes => concat([sevens, bytes, sevens]))
}

fn main() {
  var rng = random.new(1), on_grids = 0
  for number in 0..mixtures + grid_arrays {
    kind = Kind.all[rng.below(Kind.all.size)]
    bytes = if number < mixtures { any_mixture(edit rng, kind) } else { any_grid(edit rng, kind) }
    encoded = bins.encode_raw(bytes, kind, :little)
    if bins.decode_raw(encoded, :little) != bytes { panic("array {number} came back wrong") }

    plain = bins.encode_raw(bytes, kind, :little, use_grids: false)
    if encoded != plain {
      on_grids += 1
      if encoded.size >= plain.size or encoded[4] != 3 or plain[4] != 2 {
        panic("array {number} has a grid that it shouldn't, or the wrong version")
      }

      if bins.decode_raw(plain, :little) != bytes { panic("array {number} came back wrong") }
    }

    if bins.decode_raw(bins.join([plain, encoded]), :little) != bytes + bytes {
      panic("array {number} was joined wrong")
    }

    for tried in 0..forgeries {
      forgery = forged(edit rng, encoded)
      if tried < joined_forgeries and not joins_as_it_decodes(forgery) {
        panic("a forgery of array {number} was joined wrong")
      }

      decoded = bins.decode_raw(forgery, :big, max_bytes: 1 << 22) catch _ { continue }
      summary = bins.describe(forgery)
      if decoded.size != summary.count * summary.kind.size or decoded.size > 1 << 22 {
        panic("a forgery of array {number} decoded to the wrong size")
      }
    }
  }

  if on_grids < grid_arrays / 5 { panic("only {on_grids} arrays had a grid") }
}
