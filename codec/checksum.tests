test "the parts' sums join up to the whole's" (bytes: List<u8>) {
  expect crc32c(bytes, each(0, 1, 3, 5)) == crc.crc32c(0, bytes)
}
