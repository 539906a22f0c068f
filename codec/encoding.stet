// Cuts a column into chunks, and writes them as an array.

import parallel
import ./columns { Column }
import ./gridded
import ./header { Format, checksum_size, header_size }
import ./ranges { max_keys }

// Several chunks keep the cores busier than one does, but their bytes wait to be copied.
const most_at_once = 4
const most_waiting_bytes = 16 << 20

pub fn write<C: Column>(column: C, use_grids: Bool, chunk_size: Size = max_keys) -> List<u8> {
  require 1 <= chunk_size <= max_keys

  count = column.count()
  var buffer = Buffer {}, done: Size = 0, at_once = 1, has_grid = false
  while done < count {
    left = count - done
    chunks = parallel.filled_by(min(at_once, left.ceil_div(chunk_size)), i => {
      part = column.part(done + i * chunk_size, min(chunk_size, left - i * chunk_size))
      gridded.write(part, use_grids)
    })

    done += min(chunks.size * chunk_size, left)
    has_grid = has_grid or chunks.any(written => written.has_grid())
    var pieces = List<[u8]>()
    for written in chunks { pieces.append(written.pieces()) }

    // The chunks to come are likely to be as large as these.
    added = pieces.sum(piece => piece.size)
    buffer.add(pieces, added, later: added / chunks.size * (count - done).ceil_div(chunk_size))
    at_once = (most_waiting_bytes * chunks.size / added).clamp(1, most_at_once)
  }

  buffer.finish(Format.to_write(column.kind(), has_grid))
}

// An array whose final size isn't known. Its chunks so far end at `size`, and zeros follow.
type Buffer { bytes: List<u8> = [], size: Size = header_size }

// Appends pieces that have `added` bytes in all. If they don't fit, it also makes room for `later`
// more, and a sixteenth over. That guess can be generous, since zeros take no memory until they're
// changed.
inline fn Buffer.add(edit self, pieces: [[u8]], added: Size, later: Size) {
  end = @size + added
  if end + checksum_size > @bytes.size {
    var larger = List.filled(end + later + later / 16 + checksum_size, u8(0))
    if not @bytes.is_empty() { larger[..@size].copy_from(@bytes[..@size]) }
    @bytes = larger
  }

  copy_pieces(pieces, edit @bytes[@size..end])
  @size = end
}

// Shrinking may copy the array, so the spare room is only given back if it's most of the buffer.
inline fn Buffer.finish(take self, format: Format) -> List<u8> {
  is_far_too_large = @bytes.size > 2 * @size
  @bytes.grow_to(@size + checksum_size, 0)
  @bytes.truncate(@size + checksum_size)
  if is_far_too_large { @bytes.shrink_to_fit() }
  header.seal(edit @bytes, format)
  take @bytes
}

pub fn copy_pieces(pieces: [[u8]], edit out: [u8]) {
  claim if out.size == pieces.sum(piece => piece.size) { out == joined_end_to_end(pieces) }

  var bounds: List<Int> = [0]
  for i, piece in pieces {
    invariant bounds[i] == pieces[..i].sum(each => each.size)

    bounds.push(bounds[i] + piece.size)
  }

  // For less than this, waking the other cores would take longer.
  if out.size < 1 << 20 {
    for i, piece in pieces {
      invariant out[..bounds[i]] == joined_end_to_end(pieces[..i])

      out[bounds[i]..bounds[i + 1]].copy_from(piece)
    }
  } else {
    parallel.parts(edit out, bounds, (i, edit part) => {
      invariant out[..bounds[i]] == joined_end_to_end(pieces[..i])

      part.copy_from(pieces[i])
    })
  }
}
