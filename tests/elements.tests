// Checks arrays of a caller's own types, most of which refuse some numbers.

import bins { Element, decode, encode }
import random
import ../codec/version1/writing
import ../support/arrays { sealed }
import ../support/draws

type Positive = Int where it >= 1
data Id { number: Positive }

Id is Element {
  kind = :int64
  fn pattern(self) -> u64 { u64(@number) }
  fn from_pattern(bits: u64) -> Id { Id { number: Int.wrap(bits) } }
}

test "a few identifiers come back" {
  (few, empty) = ([5, 7, 9].map(number => Id { number }), List<Id>())
  expect decode<Id>(encode(few)) == few
  expect decode<Id>(encode(empty)) == empty
  expect decode<Id>(bins.join([encode(few), encode(empty)])) == few
}

fn identifiers(count: Size, number: fn(Int) -> Int) -> List<Id> {
  draws.column(count, r => Id { number: number(r) })
}

test "identifiers on a grid come back" {
  many = identifiers(100_000, r => 7 + 1000 * (r % 1_000_003))
  encoded = encode(many)
  expect encoded[4] == 3 and decode<Id>(encoded) == many
}

// This can't be in a script, where the prover would rightly say that decoding an Id may panic.
test "two chunks of identifiers come back" {
  set_time_limit(120s)
  many = identifiers(5_000_000, r => r)
  expect decode<Id>(encode(many)) == many
}

// Most of these are on a grid, and the last two are strays.
const labels: List<u32> = List.filled_by(150, i => u32(70_017 + 1009 * i)) + [333, 4_000_000_001]

// Refuses any number but those, so an array that has them all shows if it's given another.
data Label { number: u32 }

Label is Element {
  kind = :uint32
  fn pattern(self) -> u64 { @number }

  fn from_pattern(bits: u64) -> Label {
    if not labels.has(u32.wrap(bits)) { panic("{bits} isn't in the array") }
    Label { number: u32.wrap(bits) }
  }
}

// Each label once, and some again, in any order. One of them may nearly fill the array.
fn any_labels(seed: u32) -> List<Label> {
  var rng = random.new(seed), numbers = copy labels
  for _ in 0..rng.below(1 << rng.below(12)) { numbers.push(labels[rng.below(labels.size)]) }
  if rng.chance(0.3) {
    numbers.grow_by(12 * numbers.size, labels[rng.below(labels.size)])
  }

  rng.shuffle(edit numbers)
  numbers.map(number => Label { number })
}

fn labels_in_version1(values: [Label]) -> List<u8> {
  writing.in_version1(values.flat_map(value => value.number.le_bytes().list()), :uint32)
}

test "a type only has to accept the numbers that are in the array" (seed: u32, cut: u16) {
  values = any_labels(seed)
  (head, tail) = (values[..cut % values.size], values[cut % values.size..])
  arrays = [
    encode(values),
    encode(values, use_grids: false),
    labels_in_version1(values),
    bins.join([encode(head), encode(tail)]),
  ]
  for encoded in arrays { expect decode<Label>(encoded) == values }
}

// This package starts each bin at one of its numbers, but the format doesn't ask for that.
test "a type needn't accept the lowest number that a bin could hold" {
  var body = copy encode([5, 7, 9].map(number => Id { number }))
  body.truncate(body.size - 4)

  // The one bin now starts at 0 and not 5, and its first offset is 1 and not 0.
  (body[12], body[22]) = (0, body[22] | 0x40)
  expect decode<Int>(sealed(body)) == [1, 2, 4]
  expect decode<Id>(sealed(body)).map(id => id.number) == [1, 2, 4]
}

test "a chunk that's malformed from its start is refused, and the type is given nothing" {
  values = any_labels(1)
  encoded = each(encode(values[..2]), labels_in_version1(values))
  var body = copy encoded[..encoded.size - 4]
  body[16] = 33  // The first bin's offsets are now wider than a value.
  expect decode<Label>(sealed(body)) fails :malformed_chunk(6)
}

data Magnitude { number: F32 }

Magnitude is Element {
  kind = :float32
  accepts_zero = true
  fn pattern(self) -> u64 { @number.bits() }
  fn from_pattern(bits: u64) -> Magnitude { Magnitude { number: F32.from_bits(u32.wrap(bits)) } }
}

test "a type that accepts zero comes back, and has the bytes of its plain numbers" {
  plain = draws.magnitudes(10_000).map(number => F32(number))
  values = plain.map(number => Magnitude { number })
  encoded = encode(values)
  expect (encoded.size, encoded[4]) == (16_291, 3) and encoded == encode(plain)
  expect decode<Magnitude>(encoded) == values
}

data Exposure { seconds: F64 } where seconds > 0.0

Exposure is Element {
  kind = :float64
  fn pattern(self) -> u64 { @seconds.bits() }
  fn from_pattern(bits: u64) -> Exposure { Exposure { seconds: F64.from_bits(bits) } }
}

test "a type of positive floats comes back, and has the bytes of its plain numbers" {
  plain = draws.column(200_000, r => if r % 100 == 0 { F64(1 + r % 6000) / 10.0 } else { 30.0 })
  values = plain.map(seconds => Exposure { seconds })
  encoded = encode(values)
  expect (encoded.size, encoded[4]) == (3506, 3) and encoded == encode(plain)
  expect decode<Exposure>(encoded) == values
}
