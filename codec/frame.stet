// Checks an encoded array, and decodes it.

import ./errors { Error }
import ./groups { Group }
import ./header { Format }
import ./output { Output }

// An array whose checksum is right, and whose chunks have been counted. Only the first group is
// kept, which is usually all of them.
pub type Frame {
  pub readonly format: Format,
  pub readonly count: Size,
  pub readonly has_grid: Bool,
  pub readonly first: Group,
}
  claim @first.format == @format and @count == @first.count_to_end()

pub fn Frame.read(bytes: [u8]) -> Frame fails Error {
  claim never panics
  claim terminates

  (format, input) = header.open(bytes)
  first = Group.read(input, format)
  var has_grid = false
  count = first.walk((_, group) => { has_grid = has_grid or group.has_grid() })
  Frame { format, count, has_grid, first }
}

// A chunk of a few bytes can stand for millions of numbers, so call this before making room for
// them.
pub fn Frame.check_size(self, max_bytes: Int) fails Error {
  size = @count * @format.kind.size
  if size > max_bytes { fail :too_large(size) }
}

// Returns the key of one of the array's numbers, or none if it's empty. Little has to be decoded.
pub fn Frame.any_key(self) -> u64? fails Error {
  claim never panics
  claim terminates
  claim if succeeds { (result is none) == (@count == 0) }

  @first.chunks.first()?.any_key()
}

// Fills `out` with the array's numbers. If this fails, what's in `out` means nothing.
pub fn Frame.decode<O: Output>(self, to: O, edit out: [O.Item]) fails Error {
  require to.key_size() == @format.kind.size, out.size == @count * to.stride()
  claim never panics

  stride = to.stride()
  _ = @first.walk((start, group) => {
    group.decode(to, edit out[start * stride..(start + group.count) * stride])
  })
}
