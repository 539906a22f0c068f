// The header and checksum around an array's chunks. FORMAT.md has the layout.

import parallel
import ./chunk
import ./columns { Column, Raw }
import ./errors { Error }
import ./gridded
import ./groups { Group }
import ./header { Format, checksum_size, header_size }
import ./keys { Kind }
import ./output { Output, Packed }
import ./ranges { max_keys }

pub fn write<C: Column>(column: C, use_grids: Bool, chunk_size: Size = max_keys) -> List<u8> {
  require 1 <= chunk_size <= max_keys

  count = column.count()
  var out = List<u8>(), size: Size = header_size, done: Size = 0, at_once = 1
  var has_grid = false
  while done < count {
    left = count - done
    chunks = parallel.filled_by(min(at_once, left.ceil_div(chunk_size)), i => {
      part = column.part(done + i * chunk_size, min(chunk_size, left - i * chunk_size))
      gridded.write(part, use_grids)
    })

    has_grid = has_grid or chunks.any(written => written.has_grid())
    var pieces = List<[u8]>()
    for written in chunks { pieces.append(written.pieces()) }
    added = pieces.sum(piece => piece.size)
    done += min(chunks.size * chunk_size, left)

    // Room for the chunks to come is guessed from these. Zeros take no memory until they're
    // changed.
    if size + added + checksum_size > out.size {
      later = added / chunks.size * (count - done).ceil_div(chunk_size)
      var larger = List.filled(size + added + later + later / 16 + checksum_size, u8(0))
      if not out.is_empty() { larger[..size].copy_from(out[..size]) }
      out = larger
    }

    copy_pieces(pieces, edit out[size..size + added])
    size += added
    at_once = (most_waiting_bytes * chunks.size / added).clamp(1, most_at_once)
  }

  is_far_too_large = out.size > 2 * size
  out.grow_to(size + checksum_size, 0)
  out.truncate(size + checksum_size)
  if is_far_too_large { out.shrink_to_fit() }
  header.seal(edit out, Format.to_write(column.kind(), has_grid))
  out
}

// Makes an array of chunks that are already encoded.
pub fn around(pieces: [[u8]], kind: Kind, has_grid: Bool) -> List<u8> {
  claim is_headed(result, kind, has_grid) and inside(result) == joined_end_to_end(pieces)

  size = header_size + pieces.sum(piece => piece.size)
  var out = List.filled(size + checksum_size, u8(0))
  copy_pieces(pieces, edit out[header_size..size])
  header.seal(edit out, Format.to_write(kind, has_grid))
  out
}

pub spec fn is_headed(array: [u8], kind: Kind, has_grid: Bool) -> Bool {
  array.size >= 10
    and array[..4] == "BINS".bytes
    and array[4] == (if has_grid { 3 } else { 2 })
    and array[5] == Int(kind)
}

// Returns the bytes of an array's chunks.
pub fn inside(array: [u8]) -> [u8] { array[header_size..array.size - checksum_size] }

// Several chunks keep the cores busier than one does, but their bytes wait to be copied.
const most_at_once = 4
const most_waiting_bytes = 16 << 20

fn copy_pieces(pieces: [[u8]], edit out: [u8]) {
  claim if out.size == pieces.sum(piece => piece.size) { out == joined_end_to_end(pieces) }

  var bounds: List<Int> = [0]
  for i, piece in pieces {
    invariant bounds[i] == pieces[..i].sum(each => each.size)

    bounds.push(bounds[i] + piece.size)
  }

  // For less than this, waking the other cores would take longer.
  if out.size < 1 << 20 {
    for i, piece in pieces {
      invariant out[..bounds[i]] == joined_end_to_end(pieces[..i])

      out[bounds[i]..bounds[i + 1]].copy_from(piece)
    }
  } else {
    parallel.parts(edit out, bounds, (i, edit part) => {
      invariant out[..bounds[i]] == joined_end_to_end(pieces[..i])

      part.copy_from(pieces[i])
    })
  }
}

// An array whose checksum is right, and whose chunks have been counted. Only the first group is
// kept, which is usually all of them.
pub type Frame {
  pub readonly format: Format,
  pub readonly count: Size,
  pub readonly has_grid: Bool,
  first: Group,
}
  claim @first.format == @format and @count == @first.count_to_end()

pub fn Frame.read(bytes: [u8]) -> Frame fails Error {
  claim never panics
  claim terminates

  (format, input) = header.open(bytes)
  first = Group.read(input, format)
  var has_grid = false
  count = first.walk((_, group) => { has_grid = has_grid or group.has_grid() })
  Frame { format, count, has_grid, first }
}

// A chunk of a few bytes can stand for millions of numbers, so call this before making room for
// them.
pub fn Frame.check_size(self, max_bytes: Int) fails Error {
  size = @count * @format.kind.size
  if size > max_bytes { fail :too_large(size) }
}

// Returns the key of one of the array's numbers, or none if it's empty. Little has to be decoded.
pub fn Frame.any_key(self) -> u64? fails Error {
  claim never panics
  claim terminates
  claim if succeeds { (result is none) == (@count == 0) }

  @first.chunks.first()?.any_key()
}

// Fills `out` with the array's numbers. If this fails, what's in `out` means nothing.
pub fn Frame.decode<O: Output>(self, to: O, edit out: [O.Item]) fails Error {
  require to.key_size() == @format.kind.size, out.size == @count * to.stride()
  claim never panics

  stride = to.stride()
  _ = @first.walk((start, group) => {
    group.decode(to, edit out[start * stride..(start + group.count) * stride])
  })
}

// Returns the array's chunks as plain ones in version 2. Only one is decoded at a time.
pub fn Frame.rewrite_chunks(self) -> List<u8> fails Error {
  kind = @format.kind
  var out = List<u8>()
  _ = @first.walk((_, group) => {
    for next in group.chunks {
      var bytes = List.filled(next.count() * kind.size, u8(0))
      next.decode(Packed { kind, order: :little }, edit bytes)
      written = chunk.write(Raw { bytes, of_kind: kind, order: :little })
      for piece in written.pieces() { out.extend(piece) }
    }
  })

  out
}
