// The header and checksum around an array's chunks. FORMAT.md has the layout.

import cursor { Cursor }
import parallel
import ./chunk { Chunk, Malformed }
import ./columns { Column, Raw }
import ./errors { Error }
import ./gridded
import ./header { Format, checksum_size, header_size }
import ./keys { Kind }
import ./output { Output, Packed }
import ./ranges { Count, max_keys }
import ./version1/chunk as version1_chunk

pub fn write<C: Column>(column: C, use_grids: Bool, chunk_size: Size = max_keys) -> List<u8> {
  require 1 <= chunk_size <= max_keys

  count = column.count()
  var out = List<u8>(), size: Size = header_size, done: Size = 0, at_once = 1
  var has_grid = false
  while done < count {
    left = count - done
    chunks = parallel.filled_by(min(at_once, left.ceil_div(chunk_size)), i => {
      part = column.part(done + i * chunk_size, min(chunk_size, left - i * chunk_size))
      gridded.write(part, use_grids)
    })

    has_grid = has_grid or chunks.any(written => written.has_grid())
    var pieces = List<[u8]>()
    for written in chunks { pieces.append(written.pieces()) }
    added = pieces.sum(piece => piece.size)
    done += min(chunks.size * chunk_size, left)

    // Room for the chunks to come is guessed from these. Zeros take no memory until they're
    // changed.
    if size + added + checksum_size > out.size {
      later = added / chunks.size * (count - done).ceil_div(chunk_size)
      var larger = List.filled(size + added + later + later / 16 + checksum_size, u8(0))
      if not out.is_empty() { larger[..size].copy_from(out[..size]) }
      out = larger
    }

    copy_pieces(pieces, edit out[size..size + added])
    size += added
    at_once = (most_waiting_bytes * chunks.size / added).clamp(1, most_at_once)
  }

  is_far_too_large = out.size > 2 * size
  out.grow_to(size + checksum_size, 0)
  out.truncate(size + checksum_size)
  if is_far_too_large { out.shrink_to_fit() }
  header.seal(edit out, Format.to_write(column.kind(), has_grid))
  out
}

// Makes an array of chunks that are already encoded.
pub fn around(pieces: [[u8]], kind: Kind, has_grid: Bool) -> List<u8> {
  claim is_headed(result, kind, has_grid) and inside(result) == joined_end_to_end(pieces)

  size = header_size + pieces.sum(piece => piece.size)
  var out = List.filled(size + checksum_size, u8(0))
  copy_pieces(pieces, edit out[header_size..size])
  header.seal(edit out, Format.to_write(kind, has_grid))
  out
}

pub spec fn is_headed(array: [u8], kind: Kind, has_grid: Bool) -> Bool {
  array.size >= 10
    and array[..4] == "BINS".bytes
    and array[4] == (if has_grid { 3 } else { 2 })
    and array[5] == Int(kind)
}

// Returns the bytes of an array's chunks.
pub fn inside(array: [u8]) -> [u8] { array[header_size..array.size - checksum_size] }

// Several chunks keep the cores busier than one does, but their bytes wait to be copied.
const most_at_once = 4
const most_waiting_bytes = 16 << 20

fn copy_pieces(pieces: [[u8]], edit out: [u8]) {
  claim if out.size == pieces.sum(piece => piece.size) { out == joined_end_to_end(pieces) }

  var bounds: List<Int> = [0]
  for i, piece in pieces {
    invariant bounds[i] == pieces[..i].sum(each => each.size)

    bounds.push(bounds[i] + piece.size)
  }

  // For less than this, waking the other cores would take longer.
  if out.size < 1 << 20 {
    for i, piece in pieces {
      invariant out[..bounds[i]] == joined_end_to_end(pieces[..i])

      out[bounds[i]..bounds[i + 1]].copy_from(piece)
    }
  } else {
    parallel.parts(edit out, bounds, (i, edit part) => {
      invariant out[..bounds[i]] == joined_end_to_end(pieces[..i])

      part.copy_from(pieces[i])
    })
  }
}

type AnyChunk = plain(Chunk) | on_grid(gridded.Chunk) | version1(version1_chunk.Chunk)

fn AnyChunk.read(edit input: Cursor, format: Format) -> AnyChunk fails Malformed {
  if format.version is :original {
    :version1(version1_chunk.Chunk.read(edit input, format.kind))
  } else if format.version is :with_grids and input.rest.first() == gridded.first_byte {
    :on_grid(gridded.Chunk.read(edit input, format.kind))
  } else {
    :plain(Chunk.read(edit input, format.kind))
  }
}

fn AnyChunk.count(self) -> Count {
  match self {
    :plain(part) => part.count
    :on_grid(part) => part.count
    :version1(part) => part.count
  }
}

spec fn AnyChunk.key_size(self) -> Int {
  match self {
    :plain(part) => part.key_size
    :on_grid(part) => part.grid.key_size
    :version1(part) => part.kind.size
  }
}

// A chunk that's been found can take far more memory than its bytes do, and hostile input can have
// millions of them. So no more than this many are found at a time.
const most_in_group = 64

// Some chunks in a row, which have `count` numbers in all, and the input that follows them. All but
// the last are full, as an encoder's are.
type Group { kind: Kind, chunks: List<AnyChunk>, count: Size, rest: Cursor }
  claim @chunks.size <= most_in_group and @chunks.size == @count.ceil_div(max_keys)
  claim @count > 0 or @rest.is_at_end()
  claim every i, next in @chunks {
    next.key_size() == @kind.size and next.count() == min(max_keys, @count - i * max_keys)
  }

fn Group.read(start: Cursor, format: Format) -> Group fails Error {
  claim never panics
  claim terminates
  claim if succeeds {
    result.kind == format.kind
      and (start.is_at_end() or result.rest.remaining() < start.remaining())
  }

  var rest = start, chunks = List<AnyChunk>(), count: Size = 0
  while chunks.size < most_in_group and count % max_keys == 0 and not rest.is_at_end() {
    invariant chunks.size <= most_in_group and chunks.size == count.ceil_div(max_keys)
    invariant rest.remaining() + chunks.size <= start.remaining()

    decreases most_in_group - chunks.size

    next = AnyChunk.read(edit rest, format) catch e { fail :malformed_chunk(e.at) }
    count += next.count()
    chunks.push(next)
  }

  Group { kind: format.kind, chunks, count, rest }
}

fn Group.has_grid(self) -> Bool { @chunks.any(next => next is :on_grid(_)) }

// How many numbers the rest of the input has, up to any group that's malformed.
spec fn count_in(rest: Cursor, format: Format) -> Int {
  claim result >= 0
  decreases rest.remaining()

  if rest.is_at_end() { return 0 }
  if Group.read(rest, format) returns group and group.rest.remaining() < rest.remaining() {
    group.count + count_in(group.rest, format)
  } else {
    0
  }
}

// An array whose checksum is right, and whose chunks have been counted. Only the first group is
// kept, which is usually all of them.
pub type Frame {
  pub readonly format: Format,
  pub readonly count: Size,
  pub readonly has_grid: Bool,
  first: Group,
}
  claim @first.kind == @format.kind
  claim @count == @first.count + count_in(@first.rest, @format)

pub fn Frame.read(bytes: [u8]) -> Frame fails Error {
  claim never panics
  claim terminates

  (format, input) = header.open(bytes)
  first = Group.read(input, format)
  var count = first.count, has_grid = first.has_grid(), rest = first.rest
  while not rest.is_at_end() {
    invariant count + count_in(rest, format) == first.count + count_in(first.rest, format)
    decreases rest.remaining()

    group = Group.read(rest, format)
    total = count + group.count
    count = Size.of(total) else fail :too_large(total * format.kind.size)
    has_grid = has_grid or group.has_grid()
    rest = group.rest
  }

  Frame { format, count, has_grid, first }
}

// A chunk of a few bytes can stand for millions of numbers, so call this before making room for
// them.
pub fn Frame.check_size(self, max_bytes: Int) fails Error {
  size = @count * @format.kind.size
  if size > max_bytes { fail :too_large(size) }
}

// Returns the key of one of the array's numbers, or none if it's empty. Little has to be decoded.
pub fn Frame.any_key(self) -> u64? fails Error {
  claim never panics
  claim terminates
  claim if succeeds { (result is none) == (@count == 0) }

  match try @first.chunks.first() {
    :plain(part) => part.any_key()
    :on_grid(part) => part.any_key()
    :version1(part) => part.any_key()
  } catch e {
    fail :malformed_chunk(e.at)
  }
}

// Fills `out` with the array's numbers. If this fails, what's in `out` means nothing.
pub fn Frame.decode<O: Output>(self, to: O, edit out: [O.Item]) fails Error {
  require to.key_size() == @format.kind.size, out.size == @count * to.stride()
  claim never panics

  (stride, format) = (to.stride(), @format)
  @first.decode(to, edit out[..@first.count * stride])
  var done = @first.count, rest = @first.rest
  while not rest.is_at_end() {
    invariant done + count_in(rest, format) == @count
    decreases rest.remaining()

    group = Group.read(rest, format)
    group.decode(to, edit out[done * stride..(done + group.count) * stride])
    (done, rest) = (done + group.count, group.rest)
  }
}

fn Group.decode<O: Output>(self, to: O, edit out: [O.Item]) fails Error {
  require to.key_size() == @kind.size, out.size == @count * to.stride()
  claim never panics

  chunk_items = max_keys * to.stride()
  out.parallel_chunks(chunk_items, (first, edit items) => {
    @chunks[first / chunk_items].decode(to, edit items)
  }) catch e {
    fail :malformed_chunk(e.at)
  }
}

fn AnyChunk.decode<O: Output>(self, to: O, edit out: [O.Item]) fails Malformed {
  match self {
    :plain(part) => part.decode(to, edit out)
    :on_grid(part) => part.decode(to, edit out)
    :version1(part) => part.decode(to, edit out)
  }
}

// Returns the array's chunks as plain ones in version 2. Only one is decoded at a time.
pub fn Frame.rewrite_chunks(self) -> List<u8> fails Error {
  var out = List<u8>(), group = @first
  loop {
    for next in group.chunks {
      var bytes = List.filled(next.count() * @format.kind.size, u8(0))
      next.decode(Packed { kind: @format.kind, order: :little }, edit bytes) catch e {
        fail :malformed_chunk(e.at)
      }

      written = chunk.write(Raw { bytes, of_kind: @format.kind, order: :little })
      for piece in written.pieces() { out.extend(piece) }
    }

    if group.rest.is_at_end() { return out }
    group = Group.read(group.rest, @format)
  }
}
