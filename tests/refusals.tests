// Checks what a refusal says, and which reason is given when there are several.

import bins { Element, encode }
import ../support/arrays { sealed }

fn refusal<T: Element>(encoded: [u8], max_bytes: Int = Int.max_value()) -> Text {
  _ = bins.decode<T>(encoded, max_bytes) catch e { return "{e}" }
  "decoded"
}

test "a refusal to decode says what's wrong" {
  expect refusal<u8>("SIMPLE  = T") == "this isn't an array that bins encoded"
  expect refusal<u8>(sealed("BINS\x04\x00"))
    == "the array is in version 4 of the format, not 3 or earlier"
  expect refusal<u8>(sealed("BINS\x02\x0a")) == "the array holds an unknown kind of number, 10"
  expect refusal<u8>(sealed("BINS\x02\x00\x01\x01\x07\x00")) == "the chunk at byte 9 is malformed"
}

fn refusal_of_floats(size: Size) -> Text {
  _ = bins.encode_raw(List.filled(size, u8(0)), :float32, :big) catch e { return "{e}" }
  "encoded"
}

test "a refusal to encode says how much of the last number there is" {
  expect refusal_of_floats(5) == "the last number is cut short, after 1 byte"
  expect refusal_of_floats(7) == "the last number is cut short, after 3 bytes"
}

test "the type is tested before the limit" {
  encoded = encode([i16(3), -1, 4])
  expect refusal<u16>(encoded, 0)
    == "the array holds int16, which isn't the type that was asked for"
  expect refusal<i16>(encoded, 5)
    == "the array would decode to 6 bytes, which is more than max_bytes"
  expect bins.decode<i16>(encoded, max_bytes: 6) == [3, -1, 4]
  expect bins.decode<i16>(encode(List<i16>()), max_bytes: 0) == []
}
