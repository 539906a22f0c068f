fn decoded(bytes: [u8]) -> List<u64> {
  var all_keys = List<u64>()
  Frame.read(bytes).decode(batch => all_keys.extend(batch))
  all_keys
}

fn sealed(body: [u8]) -> List<u8> { concat([body, crc.crc32c(0, body).le_bytes()]) }

fn two_chunks() -> List<u8> { write(:uint16, 120, i => u64(i % 3 * 9000 + i % 7), 100) }

test "an empty array is a header and a checksum" {
  expect write(:float64, 0, _ => 0) == sealed("BINS\x01\x09")
  expect decoded(write(:float64, 0, _ => 0)) == []
}

type ChunkSize = Int where 1 <= it <= 40
type Numbers = List<u64> where it.size <= 200

test "the chunks join up" (numbers: Numbers, chunk_size: ChunkSize) {
  bytes = write(:uint64, numbers.size, i => numbers[i], chunk_size)
  expect Frame.read(bytes).count == numbers.size and decoded(bytes) == numbers
}

test "a failure says what's wrong" {
  expect decoded("SIMPLE  = T") fails :not_this_format
  expect decoded(sealed("BINS\x02\x00")) fails :unknown_version(2)
  expect decoded(sealed("BINS\x01\x0a")) fails :unknown_kind(10)
  expect decoded("BINS\x01\x00abcd") fails :bad_checksum
  expect decoded(sealed("BINS\x01\x00x")) fails :malformed_chunk(6)
}

test "an array that's cut short, extended or has any bit flipped is refused" {
  bytes = two_chunks()
  expect decoded(bytes + [0]) fails :bad_checksum
  for size in 4..bytes.size { expect decoded(bytes[..size]) fails :bad_checksum }
  for bit in 0..8 * bytes.size {
    var damaged = copy bytes
    damaged[bit / 8] ^= u8(1) << (bit % 8)
    expect decoded(damaged) fails :not_this_format | :unknown_version(_) | :bad_checksum
  }
}

// An attacker can mend the checksum, and so reach the rest of the decoder.
test "a forged array is refused, or has as many keys as it says" (edits: List<(u8, u8)>) {
  bytes = two_chunks()
  var body = copy bytes[..bytes.size - checksum_size]
  for (at, byte) in edits.first_items(3) {
    body[header_size + at % (body.size - header_size)] = byte
  }

  forged = sealed(body)
  frame = Frame.read(forged) catch :malformed_chunk(_) { return }
  frame.check_size(10_000) catch :too_large(_) { return }
  var count = 0
  frame.decode(batch => { count += batch.size }) catch :malformed_chunk(_) { return }
  expect count == frame.count
}
