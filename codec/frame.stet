// The header and checksum around an array's chunks. FORMAT.md has the layout.

import crc
import cursor
import ./chunk { Chunk }
import ./keys { Kind }
import ./ranges { max_keys }

const magic = "BINS"
const version = 1
const header_size = 6
const checksum_size = 4

pub type Error =
  | not_this_format
  | unknown_version(u8)
  | unknown_kind(u8)
  | bad_checksum
  | malformed_chunk(Size)  // Where the chunk starts
  | wrong_kind(Kind)       // What the array holds
  | too_large(Int)         // How many bytes it would decode to

Error is Shown {
  fn text(self) -> Text {
    match self {
      :not_this_format => "this isn't an array that bins encoded"
      :unknown_version(number) => "the array is in version {number} of the format, not {version}"
      :unknown_kind(number) => "the array holds an unknown kind of number, {number}"
      :bad_checksum => "the array is damaged or cut short, since its checksum is wrong"
      :malformed_chunk(at) => "the chunk at byte {at} is malformed"
      :wrong_kind(kind) => "the array holds {kind.name}, which isn't the type that was asked for"
      :too_large(size) => "the array would decode to {size} bytes, which is more than max_bytes"
    }
  }
}

// Encodes `count` numbers, where `bits_at` gives the bit pattern of each.
pub fn write(
  kind: Kind,
  count: Size,
  bits_at: fn(Int) -> u64,
  chunk_size: Size = max_keys,
) -> List<u8> {
  require 1 <= chunk_size <= max_keys

  var out = concat([magic, [version, u8(Int(kind))]])
  for start in 0..count by chunk_size {
    size = min(chunk_size, count - start)
    chunk.write(List.filled_by(size, i => keys.to_key(kind, bits_at(start + i))), kind, edit out)
  }

  out.put_le32(crc.crc32c(0, out))
  out
}

// An array whose checksum is right, and whose chunks have been found.
pub type Frame { pub readonly kind: Kind, pub readonly count: Size, chunks: List<Chunk> }

pub fn Frame.read(bytes: [u8]) -> Frame fails Error {
  if not bytes.starts_with(magic) { fail :not_this_format }
  if bytes.size < header_size + checksum_size { fail :bad_checksum }

  // A later version may have another checksum.
  if bytes[4] != version { fail :unknown_version(bytes[4]) }
  body = bytes[..bytes.size - checksum_size]
  if crc.crc32c(0, body) != bytes.load_le32(body.size) { fail :bad_checksum }
  kind = Kind.all.get(body[5]) else fail :unknown_kind(body[5])

  var input = cursor.new(body), chunks = List<Chunk>(), count: Size = 0
  _ = input.bytes(header_size) catch _ { panic("the header's size was checked") }
  while not input.is_at_end() {
    next = Chunk.read(edit input, kind) catch e { fail :malformed_chunk(e.at) }
    count = Size.of(count + next.count) else fail :too_large((count + next.count) * kind.size)
    chunks.push(next)
  }

  Frame { kind, count, chunks }
}

// A chunk of 18 bytes can stand for millions of numbers, so call this before making room for them.
pub fn Frame.check_size(self, max_bytes: Int) fails Error {
  size = @count * @kind.size
  if size > max_bytes { fail :too_large(size) }
}

// Passes the keys to `emit`, as Chunk.decode does.
pub fn Frame.decode(self, emit: fn([u64])) fails Error {
  for part in @chunks {
    part.decode(emit) catch e { fail :malformed_chunk(e.at) }
  }
}
