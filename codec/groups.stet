// Finds an array's chunks, in any version of the format, a group at a time.

import cursor { Cursor }
import ./chunk { Chunk, Malformed }
import ./errors { Error }
import ./gridded
import ./header { Format }
import ./output { Output }
import ./ranges { Count, max_keys }
import ./version1/chunk as version1_chunk

pub type AnyChunk = plain(Chunk) | on_grid(gridded.Chunk) | version1(version1_chunk.Chunk)

fn AnyChunk.read(edit input: Cursor, format: Format) -> AnyChunk fails Malformed {
  if format.version is :original {
    :version1(version1_chunk.Chunk.read(edit input, format.kind))
  } else if format.version is :with_grids and input.rest.first() == gridded.first_byte {
    :on_grid(gridded.Chunk.read(edit input, format.kind))
  } else {
    :plain(Chunk.read(edit input, format.kind))
  }
}

pub fn AnyChunk.count(self) -> Count {
  match self {
    :plain(part) => part.count
    :on_grid(part) => part.count
    :version1(part) => part.count
  }
}

spec fn AnyChunk.key_size(self) -> Int {
  match self {
    :plain(part) => part.key_size
    :on_grid(part) => part.grid.key_size
    :version1(part) => part.kind.size
  }
}

// Returns the key of one of the chunk's numbers.
pub fn AnyChunk.any_key(self) -> u64 fails Error {
  match self {
    :plain(part) => part.any_key()
    :on_grid(part) => part.any_key()
    :version1(part) => part.any_key()
  } catch e {
    fail :malformed_chunk(e.at)
  }
}

pub fn AnyChunk.decode<O: Output>(self, to: O, edit out: [O.Item]) fails Error {
  match self {
    :plain(part) => part.decode(to, edit out)
    :on_grid(part) => part.decode(to, edit out)
    :version1(part) => part.decode(to, edit out)
  } catch e {
    fail :malformed_chunk(e.at)
  }
}

// A chunk that's been found can take far more memory than its bytes do, and hostile input can have
// millions of them. So no more than this many are found at a time.
pub const most_in_group = 64

// Some chunks in a row, which have `count` numbers in all, and the input that follows them. All but
// the last are full, as an encoder's are.
pub type Group {
  pub readonly format: Format,
  pub readonly chunks: List<AnyChunk>,
  pub readonly count: Size,
  rest: Cursor,
}
  claim @chunks.size <= most_in_group and @chunks.size == @count.ceil_div(max_keys)
  claim @count > 0 or @rest.is_at_end()
  claim every i, next in @chunks {
    next.key_size() == @format.kind.size and next.count() == min(max_keys, @count - i * max_keys)
  }

pub fn Group.read(start: Cursor, format: Format) -> Group fails Error {
  claim never panics
  claim terminates
  claim if succeeds {
    result.format == format and (start.is_at_end() or result.rest.remaining() < start.remaining())
  }

  var rest = start, chunks = List<AnyChunk>(), count: Size = 0
  while chunks.size < most_in_group and count % max_keys == 0 and not rest.is_at_end() {
    // Each chunk but the last is full, and each took at least a byte.
    invariant chunks.size <= most_in_group and chunks.size == count.ceil_div(max_keys)
    invariant rest.remaining() + chunks.size <= start.remaining()

    decreases most_in_group - chunks.size

    next = AnyChunk.read(edit rest, format) catch e { fail :malformed_chunk(e.at) }
    count += next.count()
    chunks.push(next)
  }

  Group { format, chunks, count, rest }
}

pub fn Group.has_grid(self) -> Bool { @chunks.any(next => next is :on_grid(_)) }

pub fn Group.decode<O: Output>(self, to: O, edit out: [O.Item]) fails Error {
  require to.key_size() == @format.kind.size, out.size == @count * to.stride()
  claim never panics

  chunk_items = max_keys * to.stride()
  out.parallel_chunks(chunk_items, (first, edit items) => {
    @chunks[first / chunk_items].decode(to, edit items)
  })
}

// Passes this group and each later one to `visit`, with the index of its first number. Returns how
// many numbers they have in all.
pub inline fn Group.walk(self, visit: fn(Size, Group) fails Error) -> Size fails Error {
  claim if succeeds { result == @count_to_end() }

  visit(0, self)
  var done = @count, rest = @rest
  while not rest.is_at_end() {
    invariant done + count_in(rest, @format) == @count_to_end()
    decreases rest.remaining()

    group = Group.read(rest, @format)
    total = done + group.count
    end = Size.of(total) else fail :too_large(total * @format.kind.size)
    visit(done, group)
    (done, rest) = (end, group.rest)
  }

  done
}

// How many numbers this group and the later ones have, up to any that's malformed.
pub spec fn Group.count_to_end(self) -> Int { @count + count_in(@rest, @format) }

spec fn count_in(rest: Cursor, format: Format) -> Int {
  claim result >= 0
  decreases rest.remaining()

  if rest.is_at_end() { return 0 }
  if Group.read(rest, format) returns group and group.rest.remaining() < rest.remaining() {
    group.count + count_in(group.rest, format)
  } else {
    0
  }
}
