test "keys, worked by hand" {
  expect to_key(:uint16, 7) == 7
  expect to_key(:int8, 0x80) == 0 and to_key(:int8, 0xff) == 127 and to_key(:int8, 0) == 128
  expect to_key(:float32, 0x3f80_0000) == 0xbf80_0000
  expect to_key(:float32, 0xbf80_0000) == 0x407f_ffff
}

test "the landmarks of the floats have rising keys" {
  tiny = F64.from_bits(1)
  rising = [-F64.infinity(), -F64.max_value(), -1.0, -tiny, -0.0, 0.0, tiny, 1.0, F64.infinity()]
  for i in 1..rising.size {
    expect to_key(:float64, rising[i - 1].bits()) < to_key(:float64, rising[i].bits())
  }
}

test "a smaller float has a smaller key" (a: F32, b: F32) {
  if a < b {
    expect to_key(:float32, a.bits()) < to_key(:float32, b.bits())
  }
}
