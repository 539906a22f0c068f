// Puts arrays together by hand and takes them apart, for the tests and the benchmarks. It follows
// FORMAT.md, and shares no code with the package.

import crc

// Adds the checksum to a header and its chunks.
pub fn sealed(body: [u8]) -> List<u8> { repeated(body, [], 0) }

// Returns a sealed array that has copies of one chunk. It takes no more memory than its own size,
// which would hide what a test of memory looks for.
pub fn repeated(header: [u8], chunk: [u8], times: Size) -> List<u8> {
  var bytes = List<u8>()
  bytes.reserve_exact(header.size + times * chunk.size + 4)
  bytes.extend(header)
  for _ in 0..times { bytes.extend(chunk) }
  bytes.put_le32(crc.crc32c(0, bytes))
  bytes
}

// Returns the bytes between an array's header and its checksum.
pub fn chunks_in(array: [u8]) -> [u8] { array[6..array.size - 4] }

// An array's size and its checksum, which stand for its bytes.
pub fn fingerprint(array: [u8]) -> (Int, u32) { (array.size, array.load_le32(array.size - 4)) }
