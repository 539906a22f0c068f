import ./columns

test "four keys in one bin take an entry, and two bits each" {
  plain = chunk.write(columns.of_keys([13, 10, 11, 12], 1))
  expect entries_and_offsets(plain.survey, :uint8) == 16 + 4 * 2
}

test "a grid has to save more if over a tenth of the numbers are strays" {
  needed = Needed(10_000)
  expect needed.with_strays(6, among: 60) == 8 * (20 + 50)
  expect needed.with_strays(7, among: 60) == 8 * (20 + 150)
}
