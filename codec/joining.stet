// Joins encoded arrays. A chunk needs nothing from its neighbors, so the parts' chunks are put end
// to end in one frame.

import ./frame { Frame }
import ./keys { Kind }

pub type Error =
  | no_parts
  | bad_part(Size, frame.Error)  // Which part, counting from 0, and why it's refused
  | too_large(Int)               // How many bytes all the parts would decode to

Error is Shown {
  fn text(self) -> Text {
    match self {
      :no_parts => "there are no arrays to join"
      :bad_part(index, :wrong_kind(kind)) =>
        "part {index} holds {kind.name}, which isn't the kind that part 0 holds"
      :bad_part(index, reason) => "part {index} is refused: {reason}"
      :too_large(size) => "the parts would decode to {size} bytes, which is more than max_bytes"
    }
  }
}

pub fn join(parts: [[u8]], max_bytes: Int) -> List<u8> fails Error {
  whole = check(parts, max_bytes)
  rewritten = List.filled_by(parts.size, index => rewrite_if_old(parts, index))

  var pieces = List<[u8]>()
  for index, part in parts {
    pieces.push(if rewritten[index] is some(chunks) { chunks[..] } else { frame.inside(part) })
  }

  frame.around(pieces, whole.kind, whole.has_grid)
}

// Version 1's chunks can't stand in a later version, so they're encoded again. They get no grids,
// which would keep older readers out. That's so whatever the other parts are, or joining in stages
// would give other bytes.
fn rewrite_if_old(parts: [[u8]], index: Size) -> List<u8>? fails Error {
  if not frame.is_version1(parts[index]) { return none }
  Frame.read(parts[index]).rewrite_chunks() catch e { fail :bad_part(index, e) }
}

// What the parts hold between them.
data Whole { kind: Kind, count: Size, has_grid: Bool }

// The result gets a new checksum, which would hide any damage that got past here. And a chunk that
// was cut short would take its last bytes from the next part.
fn check(parts: [[u8]], max_bytes: Int) -> Whole fails Error {
  if parts.is_empty() { fail :no_parts }

  var whole = read_part(parts, 0)
  for index in 1..parts.size {
    next = read_part(parts, index)
    if next.kind != whole.kind { fail :bad_part(index, :wrong_kind(next.kind)) }
    total = whole.count + next.count
    whole.count = Size.of(total) else fail :too_large(total * whole.kind.size)
    whole.has_grid = whole.has_grid or next.has_grid
  }

  size = whole.count * whole.kind.size
  if size > max_bytes { fail :too_large(size) }
  whole
}

// A Frame can take far more memory than a short part does, so it isn't kept.
fn read_part(parts: [[u8]], index: Size) -> Whole fails Error {
  array = Frame.read(parts[index]) catch e { fail :bad_part(index, e) }
  Whole { kind: array.kind, count: array.count, has_grid: array.has_grid }
}
