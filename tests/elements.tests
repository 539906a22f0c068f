// Checks arrays of a caller's own types, which refuse some numbers.

import bins { Element, decode, encode }

type Positive = Int where it >= 1
data Id { number: Positive }

Id is Element {
  kind = :int64
  fn pattern(self) -> u64 { u64(@number) }
  fn from_pattern(bits: u64) -> Id { Id { number: Int.wrap(bits) } }
}

test "a few identifiers come back" {
  (few, empty) = ([5, 7, 9].map(number => Id { number }), List<Id>())
  expect decode<Id>(encode(few)) == few
  expect decode<Id>(encode(empty)) == empty
  expect decode<Id>(bins.join([encode(few), encode(empty)])) == few
}

test "identifiers on a grid come back" {
  var draw = 1
  many = List.filled_by(100_000, _ => {
    draw = draw * 48_271 % 2_147_483_647
    Id { number: 7 + 1000 * (draw % 1_000_003) }
  })

  encoded = encode(many)
  expect encoded[4] == 3 and decode<Id>(encoded) == many
}
