// Checks the numbers, the sizes and the versions of joined arrays, and which lists are refused.

import bins { Kind, Summary, decode, decode_raw, describe, encode, encode_raw, join }
import random
import ../codec/version1/writing { in_version1 }
import ../support/arrays { sealed }
import ../support/draws
import ./reading { lumpy_array }

// The first of these is on a grid, and the second isn't.
fn magnitudes() -> List<F64> { draws.magnitudes(10_000) }
fn products() -> List<F64> { draws.products(10_000) }

test "three small parts" {
  (a, b, c) = (encode([i16(3), -1, 4]), encode(List<i16>()), encode([i16(-32_768), 32_767]))
  expect [a.size, b.size, c.size] == [28, 10, 30]

  joined = join([a, b, c])
  expect joined.size == 48 and describe(joined) == Summary { kind: :int16, count: 5 }
  expect decode<i16>(joined) == [3, -1, 4, -32_768, 32_767]
  expect decode_raw(joined, :big) == [0, 3, 0xff, 0xff, 0, 4, 0x80, 0, 0x7f, 0xff]
}

test "with a grid and without" {
  (a, b) = (encode(magnitudes()), encode(products()))
  expect (a.size, a[4]) == (16_291, 3) and (b.size, b[4]) == (67_570, 2)
  expect join([a, b]).size == 83_851 and decode<F64>(join([a, b])) == magnitudes() + products()
  expect join([b, a]).size == 83_851 and decode<F64>(join([b, a])) == products() + magnitudes()
}

test "for older readers" {
  plain = encode(magnitudes(), use_grids: false)
  joined = join([plain, encode(products())])
  expect plain.size == 64_086 and joined.size == 131_646 and joined[4] == 2
  expect decode<F64>(joined) == magnitudes() + products()
}

test "a part that's marked as version 3 but has no grid doesn't keep older readers out" {
  expect join([sealed("BINS\x03\x00\x01\x01\x07"), sealed("BINS\x03\x00")])
    == sealed("BINS\x02\x00\x01\x01\x07")
}

test "nothing to add" {
  (a, empty) = (encode(magnitudes()), encode(List<F64>()))
  expect join([a]) == a and join([empty, a, empty]) == a
  expect join([empty, empty]) == empty and empty.size == 10
}

test "in stages" {
  (a, b) = (encode(magnitudes()), encode(products()))
  at_once = join([a, b, a])
  expect at_once.size == 100_132
  expect join([join([a, b]), a]) == at_once and join([a, join([b, a])]) == at_once

  // The only grid is in the last chunk of a part.
  expect join([b, join([b, a])]) == join([b, b, a])
}

test "refused lists" {
  expect join([]) fails :no_parts
  expect join([
    encode(magnitudes()),
    encode(products()),
    encode(List<Int>()),
    encode([i16(3), -1, 4]),
  ]) fails :bad_part(2, :wrong_kind(:int64))
  expect join([encode(List<u8>()), encode([i8(1)])]) fails :bad_part(1, :wrong_kind(:int8))
}

test "the limit" {
  (a, b) = (encode(magnitudes()), encode(products()))
  expect join([a, b], max_bytes: 160_000) == join([a, b])
  expect join([a, b], max_bytes: 159_999) fails :too_large(160_000)
  expect join([a, b], max_bytes: 0) fails :too_large(160_000)
  expect join([a, b, encode([1])], max_bytes: 0) fails :bad_part(2, :wrong_kind(:int64))
}

test "a part that can't be read is named, with the reason" {
  good = encode([u8(7)])
  expect join(["SIMPLE  = T", good]) fails :bad_part(0, :not_this_format)
  expect join([good, ""]) fails :bad_part(1, :not_this_format)
  expect join([good, good, sealed("BINS\x04\x00")]) fails :bad_part(2, :unknown_version(4))
  expect join([good, sealed("BINS\x02\x0a")]) fails :bad_part(1, :unknown_kind(10))
}

test "a part that's cut short or has any bit flipped is refused" {
  good = encode([i16(3), -1, 4])
  for size in 4..good.size {
    expect join([good, good[..size]]) fails :bad_part(1, :bad_checksum)
  }

  for bit in 0..8 * good.size {
    var damaged = copy good
    damaged[bit / 8] ^= u8(1) << (bit % 8)
    expect join([good, damaged, good]) fails :bad_part(
      1,
      :not_this_format | :unknown_version(_) | :bad_checksum,
    )
  }
}

test "a malformed chunk isn't mended by the parts beside it" {
  // End to end, these would be a chunk of one seven.
  expect join([sealed("BINS\x02\x00\x01\x01"), sealed("BINS\x02\x00\x07")]) fails :bad_part(
    0,
    :malformed_chunk(6),
  )

  // Only version 3 has grids.
  on_grid: List<u8> = [0, 0, 14, 10, 1, 0, 40, 40, 2]
  expect join([
    sealed(concat(["BINS\x03\x00", on_grid])),
    sealed(concat(["BINS\x02\x00", on_grid])),
  ]) fails :bad_part(1, :malformed_chunk(6))
}

fn refusal(parts: [[u8]]) -> Text {
  _ = join(parts, max_bytes: 8) catch e { return "{e}" }
  "joined"
}

test "a refusal says why, and which part it was" {
  one = encode([1])
  expect refusal([]) == "there are no arrays to join"
  expect refusal([one, encode([1.0])])
    == "part 1 holds float64, which isn't the kind that part 0 holds"
  expect refusal([one, one, one[..11]])
    == "part 2 is refused: the array is damaged or cut short, since its checksum is wrong"
  expect refusal([one, one]) == "the parts would decode to 16 bytes, which is more than max_bytes"
}

test "a part in version 1 is encoded again, without a grid" {
  (a, b) = (encode(magnitudes()), encode(products()))
  saved = in_version1(decode_raw(a, :little), :float64)
  plain = encode(magnitudes(), use_grids: false)
  expect join([saved]) == plain and join([saved, b]) == join([plain, b])
  expect join([b, saved, a, saved]) == join([b, plain, a, plain])
  expect join([in_version1([], :float64)]) == encode(List<F64>())
}

test "a part in version 1 keeps its NaNs, and all of its chunks" {
  nans = List.filled_by(200, i => 0x7ff0_0000_0000_0001 + (u64(i % 2) << 63) + u64(i))
  bytes = nans.flat_map(bits => bits.le_bytes().list())
  saved = in_version1(bytes, :float64, chunk_size: each(1, 7, 200))
  expect decode_raw(join([saved, encode_raw(bytes, :float64, :little)]), :little) == bytes + bytes
}

test "a part in version 1 is only decoded if all the parts are within the limit" {
  // A chunk of one seven, whose only bin has no weight.
  forged = sealed(concat(["BINS\x01\x00", [1, 0, 0, 0, 1, 0, 7], [0; 11]]))
  good = encode([u8(7)])
  expect describe(forged).count == 1
  expect join([good, forged, good], max_bytes: 3) fails :bad_part(1, :malformed_chunk(6))
  expect join([good, forged, good], max_bytes: 2) fails :too_large(3)
}

type Form = lumpy | on_grid | version1 | empty
type Recipes = List<(Form, u32)> where it.size <= 5

// Returns a part's numbers, as little-endian bytes, and the part.
fn make_part(form: Form, seed: u32, kind: Kind) -> (List<u8>, List<u8>) {
  bytes = match form {
    :lumpy | :version1 => lumpy_array(seed, kind, most_values: 100)
    :on_grid => stepped_array(seed, kind)
    :empty => List<u8>()
  }

  part = if form is :version1 {
    in_version1(bytes, kind, chunk_size: 40)
  } else {
    encode_raw(bytes, kind, :little, use_grids: form is :on_grid)
  }

  (bytes, part)
}

fn stepped_array(seed: u32, kind: Kind) -> List<u8> {
  var rng = random.new(seed), bytes = List<u8>()
  for _ in 0..200 {
    digits = 5 * rng.below(50)
    pattern = match kind {
      :float32 => u64(F32(F64(digits) / 100.0).bits())
      :float64 => (F64(digits) / 100.0).bits()
      else => u64(digits)
    }

    bytes.extend(pattern.le_bytes()[..kind.size])
  }

  bytes
}

test "any parts come back in order, however they're joined" (recipes: Recipes, kind: Kind) {
  if recipes.is_empty() { return }
  made = recipes.map(((form, seed)) => make_part(form, seed, kind))
  parts = made.map(pair => pair.1[..])
  joined = join(parts)
  expect decode_raw(joined, :little) == made.flat_map(pair => pair.0)
  expect joined[4] == if parts.any(part => part[4] == 3) { 3 } else { 2 }
  if parts.all(part => part[4] != 1) {
    expect joined.size == parts.sum(part => part.size) - 10 * (parts.size - 1)
  }

  for start in 0..parts.size {
    for end in start + 1..=parts.size {
      stage = join(parts[start..end])
      expect join(parts[..start] + [stage[..]] + parts[end..]) == joined
    }
  }
}
