import ../support/arrays { sealed }
import ./columns { Raw }
import ./encoding
import ./groups { most_in_group }
import ./header { checksum_size, header_size }
import ./keys { KeySize, Kind }
import ./ranges { max_keys }
import ./unpacking { Keys }
import ./version1/writing { in_version1 }

fn decoded(bytes: [u8]) -> List<u64> {
  frame = Frame.read(bytes)
  var all_keys = List.filled(frame.count, u64(0))
  frame.decode(Keys { size: frame.format.kind.size }, edit all_keys)
  all_keys
}

fn encoded(kind: Kind, numbers: [u64], chunk_size: Size = max_keys) -> List<u8> {
  bytes = numbers.flat_map(number => copy number.le_bytes()[..kind.size])
  encoding.write(Raw { bytes, of_kind: kind, order: :little }, true, chunk_size)
}

fn two_chunks() -> List<u8> {
  encoded(:uint16, List.filled_by(120, i => u64(i % 3 * 9000 + i % 7)), 100)
}

fn nearly_constant() -> List<u8> {
  encoded(
    :uint16,
    List.filled_by(300, i => u64(if i % 13 == 5 { i % 3 * 9000 + i % 7 } else { 500 })),
  )
}

fn two_version1_chunks() -> List<u8> {
  in_version1(decoded(two_chunks()).flat_map(key => u16(key).le_bytes().list()), :uint16, 100)
}

test "chunks in version 1 join up" {
  expect decoded(two_version1_chunks()) == decoded(two_chunks())
}

// Forty copies of 7 + 10 * 2.
const on_grid: List<u8> = [0, 0, 14, 10, 1, 0, 40, 40, 2]

test "only version 3 has grids, and it has plain chunks too" {
  expect decoded(sealed(concat(["BINS\x03\x00", on_grid, [1, 1, 8], on_grid])))
    == List.filled(40, u64(27)) + [8] + List.filled(40, u64(27))
  expect decoded(sealed(concat(["BINS\x02\x00", on_grid]))) fails :malformed_chunk(6)
}

test "an empty array is a header and a checksum" {
  expect encoded(:float64, []) == sealed("BINS\x02\x09")
  expect decoded(encoded(:float64, [])) == []
}

type ChunkSize = Int where 1 <= it <= 40
type Numbers = List<u64> where it.size <= 200

test "the chunks join up" (numbers: Numbers, chunk_size: ChunkSize) {
  bytes = encoded(:uint64, numbers, chunk_size)
  expect Frame.read(bytes).count == numbers.size and decoded(bytes) == numbers
}

// A full chunk of sevens.
const sevens: List<u8> = [0x80, 0x80, 0x80, 2, 0x80, 0x80, 0x80, 2, 7]

test "every group of chunks is counted, and checked before anything is decoded" {
  count = each(1, 2) * most_in_group + each(-1, 0, 1)
  body = concat(["BINS\x02\x00", List.filled(count, sevens).flatten()])
  expect Frame.read(sealed(body)).count == count * max_keys
  expect Frame.read(sealed(concat([body, "x"]))) fails :malformed_chunk(at) and at == body.size
}

test "a long row of short chunks joins up" {
  numbers = List.filled_by(each(1, 2) * most_in_group + each(-1, 0, 1), i => u64(i))
  expect decoded(encoded(:uint8, numbers, 1)) == numbers
}

test "a failure says what's wrong" {
  expect decoded("SIMPLE  = T") fails :not_this_format
  expect decoded(sealed("BINS\x00\x00")) fails :unknown_version(0)
  expect decoded(sealed("BINS\x04\x00")) fails :unknown_version(4)
  expect decoded(sealed("BINS\x01\x0a")) fails :unknown_kind(10)
  expect decoded("BINS\x01\x00abcd") fails :bad_checksum
  expect decoded(sealed("BINS\x01\x00x")) fails :malformed_chunk(6)
  expect decoded(sealed("BINS\x02\x00x")) fails :malformed_chunk(6)
}

test "an array that's cut short, extended or has any bit flipped is refused" {
  bytes = two_chunks()
  expect decoded(bytes + [0]) fails :bad_checksum
  for size in 4..bytes.size { expect decoded(bytes[..size]) fails :bad_checksum }
  for bit in 0..8 * bytes.size {
    var damaged = copy bytes
    damaged[bit / 8] ^= u8(1) << (bit % 8)
    expect decoded(damaged) fails :not_this_format | :unknown_version(_) | :bad_checksum
  }
}

// Counts how often each number is stored.
data Visits { size: KeySize }

Visits is Output {
  Item = Int
  fn key_size(self) -> KeySize { @size }
  fn stride(self) -> KeySize { 1 }

  fn put(self, _packed: [u8], edit items: [Int]) {
    for edit count in items { count += 1 }
  }
}

// An attacker can mend the checksum, and so reach the rest of the decoder.
test "a forged array is refused, or has as many keys as it says" (edits: List<(u8, u8)>) {
  bytes = each(two_chunks(), two_version1_chunks(), nearly_constant())
  var body = copy bytes[..bytes.size - checksum_size]
  for (at, byte) in edits.first_items(3) {
    body[header_size + at % (body.size - header_size)] = byte
  }

  forged = sealed(body)
  frame = Frame.read(forged) catch :malformed_chunk(_) { return }
  frame.check_size(10_000) catch :too_large(_) { return }
  var visits = List.filled(frame.count, 0)
  frame.decode(Visits { size: frame.format.kind.size }, edit visits) catch :malformed_chunk(_) {
    return
  }

  expect visits.all(count => count == 1)
}
