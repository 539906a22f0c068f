// Writes and reads fields of any width, a vector at a time. FORMAT.md has the layout.
//
// The fields in each 8 bytes of a vector are joined, and go to one of eight strands. The strands'
// 64-bit words are stored in the order in which a reader will need them. A writer can only know
// that order by going backward, so it's given the last vector first, as an ANS encoder needs.

part proofs/fields

import cursor/low_bits
import ./bits
import ./packing { agree, fit }
import ./unread as model { Unread, byte_in, left_of, same_word, strands, word_in, words_of }
import ./vectors { Vector, left64, lowest, of64, right64, same_lanes, vector_size }

// The most bytes that a writer can lend.
pub const max_loan = 256

// The bits that are waiting in each strand, at the top of its word, and a place in the bytes. A
// block's stream is far smaller than 4 GB.
pub type Position { words: Vector, counts: Vector, pub readonly at: u32 }
  claim every k in 0..strands { @counts.at64(k) < 64 }

// What's to be read from here on, if these are the stream's bytes. For a writer, that's all that it
// has written.
pub spec fn Position.unread(self, bytes: [u8]) -> Unread {
  Unread {
    waiting: words_of(k => right64(@words.at64(k), u64(64) -% @counts.at64(k))),
    counts: @counts,
    rest: bytes[min(Int(@at), bytes.size)..],
    has_overrun: @at > bytes.size,
  }
}

// A writer's words have only zeros below the waiting bits.
pub spec fn Position.can_write(self, bytes: [u8]) -> Bool {
  @at <= bytes.size and every k in 0..strands { left64(@words.at64(k), @counts.at64(k)) == 0 }
}

// A reader that's no further on than this can read any batch, without its place overflowing.
pub const far_place = 1 << 31

// A hot loop should work on a copy from this, and return another. A plain copy shares its
// original's memory, and is stored on every pass.
pub inline fn Position.detached(self) -> Position {
  claim identical(result, self)

  (words, counts) = (of64(k => @words.at64(k)), of64(k => @counts.at64(k)))
  proof same_lanes(words, @words, 8)
  proof same_lanes(counts, @counts, 8)
  Position { words, counts, at: @at }
}

// For each set of strands, where each one's word is among the set's.
const places: List<u8> = List.filled_by(256 * strands, i => {
  u8(((i / strands) & ((1 << (i % strands)) - 1)).count_ones())
})

// For each set of strands, its members in order, after enough zeros to make eight.
const members: List<u8> = List
  .filled_by(256, set => {
    chosen = List.filled_by(strands, k => u8(k)).filter(k => (set >> k) & 1 == 1)
    List.filled(strands - chosen.size, u8(0)) + chosen
  })
  .flatten()

spec fn members_before(set: u8, end: Int) -> Int {
  if 0 <= end <= strands { (Int(set) & ((1 << end) - 1)).count_ones() } else { 0 }
}

inline fn strands_where(is_in: fn(Int) -> Bool) -> u8 {
  var set: u8 = 0
  for k in 0..strands {
    set |= if is_in(k) { u8(1) << k } else { 0 }
  }

  set
}

// The strands in which the first vector's word is the greater.
inline fn strands_above(a: Vector, b: Vector) -> u8 {
  claim every k in 0..strands { has_bit(result, k) == (a.at64(k) > b.at64(k)) }

  strands_where(k => a.at64(k) > b.at64(k))
}

inline fn reorder(words: Vector, orders: [u8], set: u8) -> Vector {
  claim every k in 0..strands {
    result.at64(k) == words.at64(Int(orders[strands * Int(set) + k] & 7))
  }

  var from = [u64(0); strands]
  for k in 0..strands { from[k] = words.at64(k) }
  order = of64(k => orders[strands * Int(set) + k])
  of64(k => from[Int(order.at64(k) & 7)])
}

// Its words are bytes[position.at..], and grow downward.
pub type Writer { pub bytes: List<u8>, pub position: Position }

pub spec fn Writer.unread(self) -> Unread { @position.unread(@bytes) }
pub spec fn Writer.can_write(self) -> Bool { @position.can_write(@bytes) }

// A write stores a whole vector, and the stream's head goes in front at the end.
const margin = vector_size + max_head_size

// Starts with room for fields of this many bits in all.
pub fn Writer.new(bits_in_all: Size) -> Writer {
  claim result.can_write() and result.unread().is_empty()

  end = bits_in_all / 8 + margin
  Writer {
    bytes: List.filled(end, 0),
    position: Position { words: Vector {}, counts: Vector {}, at: u32(end) },
  }
}

// Makes sure that this many more bits can be written.
pub fn Writer.make_room(edit self, more_bits: Size) {
  claim if (old self).can_write() { @can_write() and @unread() == (old self).unread() }

  // The bits that are waiting may be flushed too.
  needed = more_bits / 8 + vector_size + margin
  if Int(@position.at) >= needed { return }

  added = max(needed, @bytes.size / 2)
  var larger = List.filled(added + @bytes.size, u8(0))
  larger[added + @position.at..].copy_from(@written())
  (@bytes, @position.at) = (larger, @position.at + u32(added))
}

// Puts a vector's fields before those that have been written. Both vectors have lanes of `size`
// bytes.
pub inline fn Position.write<size>(edit self, edit bytes: [u8], fields: Vector, widths: Vector) {
  // A reader gets the fields, and is then left with what had been written before them.
  claim if (old self).can_write(old bytes) and fit(fields, widths, size) {
    @can_write(bytes)
      and @unread(bytes).fields(widths, size) == fields
      and @unread(bytes).after(widths, size) == (old self).unread(old bytes)
  }

  sums = packing.add_up(widths, size)
  joined = packing.join(fields, widths, sums, size)
  @write_words(edit bytes, joined, sums.of8)
  prove if (old self).can_write(old bytes) and fit(fields, widths, size) {
    @can_write(bytes)
      and @unread(bytes).fields(widths, size) == fields
      and @unread(bytes).after(widths, size) == (old self).unread(old bytes)
  } by {
    packing.fields_come_back(fields, widths, size, @unread(bytes).windows(sums.of8))
  }
}

inline fn Position.write_words(edit self, edit bytes: [u8], joined: Vector, needs: Vector) {
  spec is_fair = (old self).can_write(old bytes) and fit(joined, needs, 8)
  claim if is_fair {
    @can_write(bytes)
      and agree(@unread(bytes).windows(needs), joined, needs, 8)
      and @unread(bytes).without(needs) == (old self).unread(old bytes)
  }

  (filled, words, counts, full) = @fill(joined, needs)
  at = put_words(edit bytes, @at, filled, full)
  self = Position { words, counts, at }

  prove if is_fair {
    @can_write(bytes)
      and agree(@unread(bytes).windows(needs), joined, needs, 8)
      and @unread(bytes).without(needs) == (old self).unread(old bytes)
  } by {
    words_come_back(
      old self,
      (old self).unread(old bytes),
      @unread(bytes),
      joined,
      needs,
      words,
      filled,
      full,
    )
  }
}

spec fn Position.fills(
  self,
  joined: Vector,
  needs: Vector,
  filled: Vector,
  kept: Vector,
  counts: Vector,
  full: u8,
) -> Bool {
  every k in 0..strands {
    (word, count, need) = (@words.at64(k), @counts.at64(k), needs.at64(k))
    filled.at64(k) == filled_word(word, count, joined.at64(k), need)
      and kept.at64(k) == kept_word(word, count, joined.at64(k), need)
      and counts.at64(k) == (count +% need) & 63
      and has_bit(full, k) == (count +% need >= 64)
  }
}

// Returns the strands' filled words, what they then keep and its count, and which words are full.
inline fn Position.fill(self, joined: Vector, needs: Vector) -> (Vector, Vector, Vector, u8) {
  claim @fills(joined, needs, result.0, result.1, result.2, result.3)

  filled = of64(k => filled_word(@words.at64(k), @counts.at64(k), joined.at64(k), needs.at64(k)))
  kept = of64(k => kept_word(@words.at64(k), @counts.at64(k), joined.at64(k), needs.at64(k)))
  totals = of64(k => @counts.at64(k) +% needs.at64(k))
  (filled, kept, of64(k => totals.at64(k) & 63), strands_above(totals, of64(_ => 63)))
}

// A strand's word once as many of `need` more bits as fit have been put below those that wait.
inline fn filled_word(word: u64, count: u64, joined: u64, need: u64) -> u64 {
  word | right64(left64(joined, u64(64) -% need), count)
}

// What the strand then keeps. If the word is full, that's the bits that didn't fit.
inline fn kept_word(word: u64, count: u64, joined: u64, need: u64) -> u64 {
  spilled = left64(left64(joined, u64(64) -% need), u64(64) -% count)
  if count +% need >= 64 { spilled } else { filled_word(word, count, joined, need) }
}

// Puts the words of a set of strands just before `end`, and returns where they start.
inline fn put_words(edit bytes: [u8], end: u32, words: Vector, set: u8) -> u32 {
  claim result == end - 8 * members_before(set, strands)
    and end <= bytes.size
    and bytes[end..] == (old bytes)[end..]
  claim every k in 0..strands {
    if has_bit(set, k) {
      word_in(bytes[result..], members_before(set, k)) == words.at64(k)
    }
  }

  ordered = reorder(words, members, set)
  ordered.store(edit bytes, Int(end) - vector_size)
  start = end - u32(8 * set.count_ones())
  prove every k in 0..strands {
    if has_bit(set, k) {
      word_in(bytes[start..], members_before(set, k)) == words.at64(k)
    }
  } by {
    tables_are_right(set, k)
    same_word(
      bytes[start..],
      members_before(set, k),
      ordered,
      strands - set.count_ones() + members_before(set, k),
    )
  }

  start
}

pub fn Writer.written(self) -> [u8] { @bytes[@position.at..] }

// Removes the last bytes, and returns them, with zeros after them if there weren't enough. The
// caller has to carry them in the fields that it goes on to write.
pub fn Writer.lend(edit self, size: Size) -> [u8; max_loan] {
  require size <= max_loan

  spec before = (old self).unread()
  claim every i in size..max_loan { result[i] == 0 }
  claim if (old self).can_write() {
    @can_write() and @unread().followed_by(result[..size]) == before.padded(size - before.rest.size)
  }

  var loan = [u8(0); max_loan]
  end = @bytes.size - min(size, @written().size)
  loan[..@bytes.size - end].copy_from(@bytes[end..])
  @bytes.truncate(end)
  loan
}

// Each strand's waiting bits go first, after six bits that count them.
const max_head_size = strands * (6 + 63) / 8

// How many bits of the head are for the strands before `end`.
spec fn head_bits(counts: Vector, end: Int) -> Int {
  claim result >= 0
  decreases end

  if 0 < end <= strands { head_bits(counts, end - 1) + 6 + counts.at64(end - 1) } else { 0 }
}

spec fn has_head(stream: [u8], waiting: Vector, counts: Vector, end: Int) -> Bool {
  end <= strands and every k in 0..end {
    has_strand(stream, head_bits(counts, k), waiting.at64(k), counts.at64(k))
  }
}

spec fn has_strand(stream: [u8], at: Int, waiting: u64, count: Int) -> Bool {
  low_bits.number_at(stream, at, 6) == count
    and low_bits.number_at(stream, at + 6, min(count, 32)) == waiting & 0xffff_ffff
    and low_bits.number_at(stream, at + 6 + min(count, 32), max(count - 32, 0)) == waiting >> 32
}

// Whether these are the bytes of a whole stream that has this to be read.
pub spec fn spells(stream: [u8], unread: Unread) -> Bool {
  size = head_bits(unread.counts, strands).ceil_div(8)
  has_head(stream, unread.waiting, unread.counts, strands)
    and size <= stream.size
    and stream[size..] == unread.rest
    and not unread.has_overrun
}

// Completes the stream. Nothing more can be written.
pub fn Writer.finish(edit self) {
  spec unread = (old self).unread()
  claim @position.at <= @bytes.size and spells(@bytes[@position.at..], unread)

  var head = low_bits.Writer()
  for k in 0..strands {
    invariant head.position() == head_bits(unread.counts, k)
    invariant every stream: List<u8> {
      if bits.leads_to(head, stream) { has_head(stream, unread.waiting, unread.counts, k) }
    }

    count = @position.counts.at64(k)
    put_strand(edit head, right64(@position.words.at64(k), u64(64) -% count), Int(count))
  }

  head_bytes = bits.finish(head)
  @position.at -= u32(head_bytes.size)
  @bytes[@position.at..@position.at + head_bytes.size].copy_from(head_bytes)
  prove @bytes[@position.at..].starts_with(head_bytes)
}

inline fn put_strand(edit head: low_bits.Writer, waiting: u64, count: Int) {
  proved require 0 <= count < 64, waiting >> count == 0

  claim head.position() == (old head).position() + 6 + count
  claim every stream: List<u8> {
    if bits.leads_to(head, stream) {
      bits.leads_to(old head, stream) and has_strand(stream, (old head).position(), waiting, count)
    }
  }

  bits.put(edit head, count, 6)
  bits.put(edit head, Int(waiting & 0xffff_ffff), min(count, 32))
  bits.put(edit head, Int(waiting >> 32), max(count - 32, 0))
}

// A vector is loaded at a time, so the last bytes are read from a copy, where they're followed by
// the loan and then by zeros.
pub type Stream { words: [u8], ending: [u8; ending_size], pub readonly loan_size: Size = 0 }
  where loan_size <= max_loan
  claim every i in 1..=min(vector_size, @words.size) {
    @ending[vector_size - i] == @words[@words.size - i]
  }
  claim every i in vector_size + @loan_size..ending_size { @ending[i] == 0 }

const ending_size = vector_size + max_loan + vector_size

pub spec fn Stream.bytes(self) -> [u8] { @words + @ending[vector_size..vector_size + @loan_size] }

// Returns the stream and its first position, or none if it's too short to have one.
pub fn Stream.open(bytes: [u8]) -> (Stream, Position)? {
  claim never panics
  claim terminates
  claim if result is some((stream, position)) { position.at == 0 and stream.loan_size == 0 }
  claim every unread: Unread {
    if spells(bytes, unread) {
      result is some((stream, position)) and position.unread(stream.bytes()) == unread
    }
  }

  var at = 0, words = [u64(0); strands], counts = [u64(0); strands]
  for k in 0..strands {
    invariant 0 <= at <= 70 * k and every count in counts { count < 64 }
    invariant every unread: Unread {
      if spells(bytes, unread) {
        at == head_bits(unread.counts, k) and every j in 0..k {
          counts[j] == unread.counts.at64(j)
            and right64(words[j], u64(64) -% counts[j]) == unread.waiting.at64(j)
        }
      }
    }

    (words[k], counts[k]) = read_strand(bytes, at)
    at += 6 + Int(counts[k])
  }

  if at > 8 * bytes.size { return none }
  rest = bytes[at.ceil_div(8)..]
  last = rest.last_items(vector_size)
  var ending = [u8(0); ending_size]
  ending[vector_size - last.size..vector_size].copy_from(last)
  position = Position { words: vector_of(words), counts: vector_of(counts), at: 0 }
  prove every unread: Unread {
    if spells(bytes, unread) { position.unread(rest) == unread }
  } by {
    same_lanes(position.counts, unread.counts, 8)
    same_lanes(position.unread(rest).waiting, unread.waiting, 8)
  }

  (Stream { words: rest, ending }, position)
}

inline fn vector_of(words: [u64; strands]) -> Vector {
  claim every k, word in words { result.at64(k) == word }

  of64(k => words[k])
}

// Returns a strand's word and its count.
inline fn read_strand(bytes: [u8], at: Int) -> (u64, u64) {
  proved require at >= 0
  claim result.1 < 64
  claim every waiting: u64 {
    every count: u64 {
      if has_strand(bytes, at, waiting, count) {
        result.1 == count and right64(result.0, u64(64) -% count) == waiting
      }
    }
  }

  count = Int(bits.get(bytes, at, 6))
  low = bits.get(bytes, at + 6, min(count, 32))
  high = bits.get(bytes, at + 6 + min(count, 32), max(count - 32, 0))
  word = left64(low | (high << 32), u64(64 - count))
  prove right64(word, u64(64 - count)) == low | (high << 32)
  (word, u64(count))
}

// Puts back the bytes that the writer lent. If the reader has already gone past the end without
// them, the stream is too short.
pub fn Stream.repay(edit self, position: Position, loan: [u8]) {
  require loan.size <= max_loan, @loan_size == 0

  spec before = position.unread((old self).bytes())
  claim if not before.has_overrun {
    position.unread(@bytes()) == before.followed_by(loan) and @loan_size == loan.size
  }

  if position.at > @words.size { return }
  @ending[vector_size..vector_size + loan.size].copy_from(loan)
  @loan_size = loan.size
}

// Reads the next vector of fields. A stream that's too short reads as zeros, and is_end notices.
pub inline fn Position.read<size>(edit self, stream: Stream, widths: Vector) -> Vector {
  spec before = (old self).unread(stream.bytes())
  claim @at <= old @at + vector_size
  claim result == before.fields(widths, size)
    and @unread(stream.bytes()) == before.after(widths, size)

  sums = packing.add_up(widths, size)
  packing.split(@read_words(stream, sums.of8), widths, sums, size)
}

inline fn Position.read_words(edit self, stream: Stream, needs: Vector) -> Vector {
  spec before = (old self).unread(stream.bytes())
  claim @at <= old @at + vector_size
  claim result == before.windows(needs) and @unread(stream.bytes()) == before.without(needs)

  short = strands_above(needs, @counts)
  next = stream.load(@at)
  fresh = reorder(next, places, short)
  prove every k in 0..=strands { before.short_before(k, needs) == members_before(short, k) } by {
    short_strands_are_members(before, needs, short, k)
  }

  prove every k in 0..strands { fresh.at64(k) == before.word_for(k, needs) } by {
    tables_are_right(short, k)
    same_word(before.rest, members_before(short, k), next, members_before(short, k))
  }

  windows = of64(k => {
    right64(@words.at64(k), u64(64) -% @counts.at64(k)) | left64(fresh.at64(k), @counts.at64(k))
  })

  self = Position {
    words: of64(k => if needs.at64(k) > @counts.at64(k) { fresh.at64(k) } else { @words.at64(k) }),
    counts: of64(k => (@counts.at64(k) -% needs.at64(k)) & 63),
    at: @at + u32(8 * short.count_ones()),
  }

  spec now = @unread(stream.bytes())
  prove every k in 0..strands { now.waiting.at64(k) == before.without(needs).waiting.at64(k) } by {
    bits_are_dropped((old self).words.at64(k), (old self).counts.at64(k), needs.at64(k))
  }

  proof same_lanes(windows, before.windows(needs), 8)
  proof same_lanes(now.waiting, before.without(needs).waiting, 8)
  proof same_lanes(now.counts, before.without(needs).counts, 8)
  windows
}

inline fn Stream.load(self, at: u32) -> Vector {
  claim every k in 0..vector_size {
    result.at8(k) == byte_in(@bytes()[min(Int(at), @bytes().size)..], k)
  }

  if Int(at) + vector_size <= @words.size {
    Vector.load(@words, at)
  } else {
    Vector.load(@ending, vector_size + min(at - @words.size, max_loan))
  }
}

// Whether exactly the bits that were written have been read.
pub fn Stream.is_end(self, position: Position) -> Bool {
  claim never panics
  claim result == position.unread(@bytes()).is_end(@loan_size)

  repaid = position.at - @words.size
  0 <= repaid <= @loan_size
    and position.counts == Vector {}
    and @ending[vector_size + repaid..vector_size + @loan_size].all(byte => byte == 0)
}
