// Writes and reads fields of any width, a vector at a time. FORMAT.md has the layout.
//
// The fields in each 8 bytes of a vector are joined, and go to one of eight strands. The strands'
// 64-bit words are stored in the order in which a reader will need them. A writer can only know
// that order by going backward, so it's given the last vector first, as an ANS encoder needs.

import cursor
import cursor/low_bits
import ./packing
import ./vectors { Vector, left64, of64, right64, vector_size }

const strands = 8

// The most bytes that a writer can lend.
pub const max_loan = 256

// The bits that are waiting in each strand, at the top of its word, and a place in the bytes. A
// block's stream is far smaller than 4 GB.
pub type Position { words: Vector, counts: Vector, pub readonly at: u32 }

// A reader that's no further on than this can read any batch, without its place overflowing.
pub const far_place = 1 << 31

// A hot loop should work on a copy from this, and return another. A plain copy shares its
// original's memory, and is stored on every pass.
pub inline fn Position.detached(self) -> Position {
  Position { words: of64(k => @words.at64(k)), counts: of64(k => @counts.at64(k)), at: @at }
}

// For each set of strands, where each one's word is among the set's.
const places: List<u8> = List.filled_by(256 * strands, i => {
  u8(((i / strands) & ((1 << (i % strands)) - 1)).count_ones())
})

// For each set of strands, its members in order, after enough zeros to make eight.
const members: List<u8> = List
  .filled_by(256, set => {
    chosen = List.filled_by(strands, k => u8(k)).filter(k => (set >> k) & 1 == 1)
    List.filled(strands - chosen.size, u8(0)) + chosen
  })
  .flatten()

inline fn strands_where(is_in: fn(Int) -> Bool) -> u8 {
  var set: u8 = 0
  for k in 0..strands {
    set |= if is_in(k) { u8(1) << k } else { 0 }
  }

  set
}

inline fn reorder(words: Vector, orders: [u8], set: u8) -> Vector {
  var from = [u64(0); strands]
  for k in 0..strands { from[k] = words.at64(k) }
  order = of64(k => orders[strands * Int(set) + k])
  of64(k => from[Int(order.at64(k) & 7)])
}

// Its words are bytes[position.at..end], and grow downward.
pub type Writer { pub bytes: List<u8>, pub position: Position, end: Size }

// A write stores a whole vector, and the stream's head goes in front at the end.
const margin = vector_size + max_head_size

// Starts with room for fields of this many bits in all.
pub fn Writer.new(bits: Size) -> Writer {
  end = bits / 8 + margin
  Writer {
    bytes: List.filled(end, 0),
    position: Position { words: Vector {}, counts: Vector {}, at: u32(end) },
    end,
  }
}

// Makes sure that this many more bits can be written.
pub fn Writer.make_room(edit self, bits: Size) {
  // The bits that are waiting may be flushed too.
  needed = bits / 8 + vector_size + margin
  if Int(@position.at) >= needed { return }

  added = max(needed, @end / 2)
  var larger = List.filled(added + @end, u8(0))
  larger[added + @position.at..].copy_from(@written())
  (@bytes, @position.at, @end) = (larger, @position.at + u32(added), @end + added)
}

// Puts a vector's fields before those that have been written. Both vectors have lanes of `size`
// bytes, and each field has to fit its width.
pub inline fn Position.write<size>(edit self, edit bytes: [u8], fields: Vector, widths: Vector) {
  sums = packing.add_up(widths, size)
  joined = packing.join(fields, widths, sums, size)
  raised = of64(k => left64(joined.at64(k), u64(64) -% sums.of8.at64(k)))
  filled = of64(k => @words.at64(k) | right64(raised.at64(k), @counts.at64(k)))
  totals = of64(k => @counts.at64(k) +% sums.of8.at64(k))
  spilled = of64(k => left64(raised.at64(k), u64(64) -% @counts.at64(k)))
  full = strands_where(k => totals.at64(k) >= 64)
  reorder(filled, members, full).store(edit bytes, Int(@at) - vector_size)
  @at -= u32(8 * full.count_ones())
  @words = of64(k => if totals.at64(k) >= 64 { spilled.at64(k) } else { filled.at64(k) })
  @counts = of64(k => totals.at64(k) & 63)
}

pub fn Writer.written(self) -> [u8] { @bytes[@position.at..@end] }

// Removes the last bytes, and returns them, with zeros after them if there weren't enough. The
// caller has to carry them in the fields that it goes on to write.
pub fn Writer.lend(edit self, size: Size) -> [u8; max_loan] {
  require size <= max_loan

  var loan = [u8(0); max_loan]
  lent = min(size, @written().size)
  loan[..lent].copy_from(@bytes[@end - lent..@end])
  @end -= lent
  loan
}

// Each strand's waiting bits go first, after six bits that count them.
const max_head_size = strands * (6 + 63) / 8

// Completes the stream. Nothing more can be written.
pub fn Writer.finish(edit self) {
  var head = low_bits.Writer()
  for k in 0..strands {
    count = Int(@position.counts.at64(k))
    bits = right64(@position.words.at64(k), u64(64 - count))
    head.put(count, 6)
    head.put(Int(bits & 0xffff_ffff), min(count, 32))
    head.put(Int(bits >> 32), max(count - 32, 0))
  }

  head_bytes = head.finish()
  @position.at -= u32(head_bytes.size)
  @bytes[@position.at..@position.at + head_bytes.size].copy_from(head_bytes)
}

// A vector is loaded at a time, so the last bytes are read from a copy, where they're followed by
// the loan and then by zeros.
pub type Stream { words: [u8], ending: [u8; ending_size], loan_size: Size = 0 }
  where loan_size <= max_loan

const ending_size = vector_size + max_loan + vector_size

// Returns the stream and its first position, or none if it's too short to have one.
pub fn Stream.open(bytes: [u8]) -> (Stream, Position)? {
  claim never panics
  claim if result is some((_, position)) { position.at == 0 }

  var head = low_bits.reader(bytes), words = Vector {}, counts = Vector {}
  for k in 0..strands {
    {
      count = head.unsigned(6)
      low = u64(head.unsigned(min(count, 32)))
      bits = low | (u64(head.unsigned(max(count - 32, 0))) << 32)
      words.bytes.store_le64(8 * k, left64(bits, u64(64 - count)))
      counts.bytes.store_le64(8 * k, u64(count))
    } catch cursor.Error(_) {
      return none
    }
  }

  rest = bytes[head.bytes_read().size..]
  last = rest.last_items(vector_size)
  var ending = [u8(0); ending_size]
  ending[vector_size - last.size..vector_size].copy_from(last)
  (Stream { words: rest, ending }, Position { words, counts, at: 0 })
}

// Puts back the bytes that the writer lent. If the reader has already gone past the end without
// them, the stream is too short.
pub fn Stream.repay(edit self, position: Position, loan: [u8]) {
  require loan.size <= max_loan

  if position.at > @words.size { return }
  @ending[vector_size..vector_size + loan.size].copy_from(loan)
  @loan_size = loan.size
}

// Reads the next vector of fields. A stream that's too short reads as zeros, and is_end notices.
pub inline fn Position.read<size>(edit self, stream: Stream, widths: Vector) -> Vector {
  claim @at <= old @at + vector_size

  sums = packing.add_up(widths, size)
  next = if Int(@at) + vector_size <= stream.words.size {
    Vector.load(stream.words, @at)
  } else {
    Vector.load(stream.ending, vector_size + min(@at - stream.words.size, max_loan))
  }

  short = strands_where(k => sums.of8.at64(k) > @counts.at64(k))
  fresh = reorder(next, places, short)
  windows = of64(k => {
    right64(@words.at64(k), u64(64) -% @counts.at64(k)) | left64(fresh.at64(k), @counts.at64(k))
  })

  @at += u32(8 * short.count_ones())
  @words =
    of64(k => if sums.of8.at64(k) > @counts.at64(k) { fresh.at64(k) } else { @words.at64(k) })
  @counts = of64(k => (@counts.at64(k) -% sums.of8.at64(k)) & 63)

  packing.split(windows, widths, sums, size)
}

// Whether exactly the bits that were written have been read.
pub fn Stream.is_end(self, position: Position) -> Bool {
  claim never panics

  repaid = position.at - @words.size
  0 <= repaid <= @loan_size
    and position.counts == Vector {}
    and @ending[vector_size + repaid..].all(byte => byte == 0)
}
