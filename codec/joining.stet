// Joins encoded arrays. A chunk needs nothing from its neighbors, so the parts' chunks are put end
// to end in one frame.

import ./chunk
import ./columns { Raw }
import ./encoding
import ./errors
import ./frame { Frame }
import ./header { Format, checksum_size, header_size }
import ./keys { Kind }
import ./output { Packed }

pub type Error =
  | no_parts
  | bad_part(Size, errors.Error)  // Which part, counting from 0, and why it's refused
  | too_large(Int)                // How many bytes all the parts would decode to

Error is Shown {
  fn text(self) -> Text {
    match self {
      :no_parts => "there are no arrays to join"
      :bad_part(index, :wrong_kind(kind)) =>
        "part {index} holds {kind.name}, which isn't the kind that part 0 holds"
      :bad_part(index, reason) => "part {index} is refused: {reason}"
      :too_large(size) => "the parts would decode to {size} bytes, which is more than max_bytes"
    }
  }
}

pub fn join(parts: [[u8]], max_bytes: Int) -> List<u8> fails Error {
  claim if succeeds { can_be_joined(parts, max_bytes) }
  claim if can_be_joined(parts, max_bytes) and has_no_version1(parts) { succeeds }
  claim if succeeds {
    whole_of(parts[0]) is some(first)
      and is_headed(result, first.kind, parts.any(part => uses_grid(part)))
  }

  claim if succeeds and has_no_version1(parts) {
    chunks_of(result) == parts.flat_map(part => chunks_of(part))
  }

  whole = check(parts, max_bytes)
  rewritten = List.filled_by(parts.size, index => rewrite_if_version1(parts, index))

  var pieces = List<[u8]>()
  for index, part in parts {
    invariant if has_no_version1(parts) {
      joined_end_to_end(pieces) == parts[..index].flat_map(earlier => chunks_of(earlier))
    }

    pieces.push(if rewritten[index] is some(chunks) { chunks[..] } else { inside(part) })
  }

  around(pieces, whole.kind, whole.has_grid)
}

// Returns the bytes of an array's chunks.
fn inside(array: [u8]) -> [u8] { array[header_size..array.size - checksum_size] }

// Makes an array of chunks that are already encoded.
fn around(pieces: [[u8]], kind: Kind, has_grid: Bool) -> List<u8> {
  claim is_headed(result, kind, has_grid) and inside(result) == joined_end_to_end(pieces)

  size = header_size + pieces.sum(piece => piece.size)
  var out = List.filled(size + checksum_size, u8(0))
  encoding.copy_pieces(pieces, edit out[header_size..size])
  header.seal(edit out, Format.to_write(kind, has_grid))
  out
}

// Version 1's chunks can't stand in a later version, so they're encoded again. They get no grids,
// which would keep older readers out. That's so whatever the other parts are, or joining in stages
// would give other bytes.
fn rewrite_if_version1(parts: [[u8]], index: Size) -> List<u8>? fails Error {
  claim if parts[index].get(4) != 1 { succeeds and result is none }

  if not header.has_version(parts[index], :original) { return none }
  rewrite_chunks(Frame.read(parts[index])) catch e { fail :bad_part(index, e) }
}

// Returns the array's chunks as plain ones in version 2. Only one is decoded at a time.
fn rewrite_chunks(array: Frame) -> List<u8> fails errors.Error {
  kind = array.format.kind
  var out = List<u8>()
  _ = array.first.walk((_, group) => {
    for next in group.chunks {
      var bytes = List.filled(next.count() * kind.size, u8(0))
      next.decode(Packed { kind, order: :little }, edit bytes)
      written = chunk.write(Raw { bytes, of_kind: kind, order: :little })
      for piece in written.pieces() { out.extend(piece) }
    }
  })

  out
}

// What the parts hold between them.
data Whole { kind: Kind, count: Size, has_grid: Bool }

// The result gets a new checksum, which would hide any damage that got past here. And a chunk that
// was cut short would take its last bytes from the next part.
fn check(parts: [[u8]], max_bytes: Int) -> Whole fails Error {
  claim never panics
  claim terminates
  claim succeeds == can_be_joined(parts, max_bytes)
  claim if succeeds {
    result.kind == whole_of(parts[0])?.kind
      and result.has_grid == parts.any(part => uses_grid(part))
  }

  claim (fails :no_parts) == parts.is_empty()
  claim if fails :bad_part(index, _) { is_first_misfit(parts, index) }
  claim if fails :too_large(size) { size > min(max_bytes, Size.largest()) }

  if parts.is_empty() { fail :no_parts }

  var whole = read_part(parts, 0)
  for index in 1..parts.size {
    invariant whole.kind == whole_of(parts[0])?.kind and every i in 0..index { fits(parts, i) }
    invariant whole.count == count_of(parts[..index])

    next = read_part(parts, index)
    if next.kind != whole.kind { fail :bad_part(index, :wrong_kind(next.kind)) }
    total = whole.count + next.count
    whole.count = Size.of(total) else fail :too_large(total * whole.kind.size)
    whole.has_grid = whole.has_grid or next.has_grid
  }

  size = whole.count * whole.kind.size
  if size > max_bytes { fail :too_large(size) }
  whole
}

// A Frame can take far more memory than a short part does, so it isn't kept.
fn read_part(parts: [[u8]], index: Size) -> Whole fails Error {
  require index < parts.size
  claim never panics
  claim terminates
  claim if succeeds { whole_of(parts[index]) == result } else { whole_of(parts[index]) is none }
  claim if fails e { e is :bad_part(i, _) and i == index }

  array = Frame.read(parts[index]) catch e { fail :bad_part(index, e) }
  Whole { kind: array.format.kind, count: array.count, has_grid: array.has_grid }
}

// What the decoder finds in a part, or none if it refuses it before decoding.
spec fn whole_of(part: [u8]) -> Whole? {
  if part.size <= 1 << 48 and Frame.read(part) returns array {
    Whole { kind: array.format.kind, count: array.count, has_grid: array.has_grid }
  } else {
    none
  }
}

spec fn uses_grid(part: [u8]) -> Bool { whole_of(part) is some(whole) and whole.has_grid }
spec fn count_of(parts: [[u8]]) -> Int { parts.sum(part => whole_of(part)?.count else 0) }

spec fn fits(parts: [[u8]], index: Int) -> Bool {
  0 <= index < parts.size
    and whole_of(parts[index]) is some(whole)
    and whole.kind == whole_of(parts[0])?.kind
}

spec fn is_first_misfit(parts: [[u8]], index: Int) -> Bool {
  index < parts.size and not fits(parts, index) and every i in 0..index { fits(parts, i) }
}

spec fn can_be_joined(parts: [[u8]], max_bytes: Int) -> Bool {
  parts.size > 0
    and whole_of(parts[0]) is some(first)
    and (every i in 0..parts.size { fits(parts, i) })
    and count_of(parts) <= Size.largest()
    and count_of(parts) * first.kind.size <= max_bytes
}

pub spec fn has_no_version1(parts: [[u8]]) -> Bool {
  every part in parts { part.get(4) != 1 }
}

spec fn is_headed(array: [u8], kind: Kind, has_grid: Bool) -> Bool {
  array.size >= 10
    and array[..4] == "BINS".bytes
    and array[4] == (if has_grid { 3 } else { 2 })
    and array[5] == Int(kind)
}

pub spec fn chunks_of(array: [u8]) -> List<u8> {
  if array.size < 10 { [] } else { array[6..array.size - 4] }
}
