import random

test "vectors give the keys that one number at a time does" (
  seed: u32,
  kind: Kind,
  order: ByteOrder,
) {
  var rng = random.new(seed)
  count = rng.below(150)
  bytes =
    List.filled_by(count * kind.size, _ => u8([0, 0x7f, 0x80, 0xff, rng.below(256)][rng.below(5)]))
  column = Raw { bytes, of_kind: kind, order }

  var packed = List.filled(bytes.size, u8(0)), back = List.filled(bytes.size, u8(0))
  column.read_keys(0, edit packed)
  for i in 0..count {
    number = bytes.chunk(i, kind.size)
    bits = (if order is :big { number.reversed() } else { number.list() }).load_le64_padded()
    expect load(packed, i, kind.size) == keys.to_key(kind, bits)
    expect column.part(i, 1).keys_at([0]) == [keys.to_key(kind, bits)]
  }

  from_keys(packed, kind, order, edit back)
  expect back == bytes
}
