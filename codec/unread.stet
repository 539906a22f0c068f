// Describes a stream's strands for proofs. The writer and the reader in fields.stet each make their
// claims in these terms.

import ./keys { KeySize }
import ./packing { add_up }
import ./vectors { Vector, left64, of64, right64 }

pub const strands = 8

// What a reader has still to read: `counts` bits that are `waiting` in each strand, and then the
// `rest` of the words. After those it reads zeros, and is said to have `overrun`.
pub spec data Unread { waiting: Vector, counts: Vector, rest: List<u8>, has_overrun: Bool }

// The next vector of fields that have these widths.
pub spec fn Unread.fields(self, widths: Vector, size: KeySize) -> Vector {
  opaque

  sums = add_up(widths, size)
  packing.split(@windows(sums.of8), widths, sums, size)
}

// What's left after them.
pub spec fn Unread.after(self, widths: Vector, size: KeySize) -> Unread {
  opaque

  @without(add_up(widths, size).of8)
}

// The next 64 bits of each strand, of which it needs `needs`.
pub spec fn Unread.windows(self, needs: Vector) -> Vector {
  claim every k in 0..strands {
    result.at64(k) == @waiting.at64(k) | left64(@word_for(k, needs), @counts.at64(k))
  }

  of64(k => @waiting.at64(k) | left64(@word_for(k, needs), @counts.at64(k)))
}

pub spec fn Unread.without(self, needs: Vector) -> Unread {
  used = 8 * @short_before(strands, needs)
  Unread {
    waiting: words_of(
      k => left_of(@waiting.at64(k), @counts.at64(k), needs.at64(k), @word_for(k, needs))
    ),
    counts: words_of(k => (@counts.at64(k) -% needs.at64(k)) & 63),
    rest: @rest[min(used, @rest.size)..],
    has_overrun: @has_overrun or used > @rest.size,
  }
}

pub spec fn words_of(word: fn(Int) -> u64) -> Vector {
  claim every k in 0..strands { result.at64(k) == word(k) }

  of64(word)
}

// The bits that wait in a strand once it has given `need` of them.
pub spec fn left_of(waiting: u64, count: u64, need: u64, word: u64) -> u64 {
  if need > count {
    right64(word, u64(64) -% ((count -% need) & 63))
  } else {
    right64(waiting, need)
  }
}

// How many of the strands before `end` have too few bits, and so take a word.
pub spec fn Unread.short_before(self, end: Int, needs: Vector) -> Int {
  claim 0 <= result <= max(end, 0)
  decreases end

  if not (0 < end <= strands) { return 0 }
  @short_before(end - 1, needs) + Int(needs.at64(end - 1) > @counts.at64(end - 1))
}

// The word that a strand takes, if it needs one.
pub spec fn Unread.word_for(self, strand: Int, needs: Vector) -> u64 {
  word_in(@rest, @short_before(strand, needs))
}

pub spec fn byte_in(bytes: [u8], at: Int) -> u8 { bytes.get(at) else 0 }

pub spec fn word_in(bytes: [u8], index: Int) -> u64 {
  opaque

  vectors.from_bytes(8, place => byte_in(bytes, 8 * index + place))
}

// A word is the same as a vector's lane if it has the same bytes.
pub proof fn same_word(bytes: [u8], index: Int, words: Vector, lane: Int) {
  require 0 <= lane < strands
  require every i in 8 * lane..8 * lane + 8 {
    words.at8(i) == byte_in(bytes, i + 8 * (index - lane))
  }

  claim word_in(bytes, index) == words.at64(lane)
}

pub spec fn Unread.is_empty(self) -> Bool {
  @counts == Vector {} and @rest.size == 0 and not @has_overrun
}

// Whether nothing is left but the padding of a loan of this size.
pub spec fn Unread.is_end(self, loan_size: Int) -> Bool {
  not @has_overrun
    and @counts == Vector {}
    and @rest.size <= loan_size
    and every byte in @rest { byte == 0 }
}

pub spec fn Unread.followed_by(self, bytes: [u8]) -> Unread {
  Unread { ..self, rest: @rest + bytes }
}

// The same stream, with this many zeros at its end.
pub spec fn Unread.padded(self, zeros: Int) -> Unread {
  @followed_by(repeated_byte(0, max(zeros, 0)))
}

// Padding changes nothing for a reader that doesn't reach it.
pub proof fn padding_is_ignored(unread: Unread, zeros: Int, widths: Vector, size: KeySize) {
  require not unread.after(widths, size).has_overrun

  claim not unread.has_overrun
  claim unread.padded(zeros).fields(widths, size) == unread.fields(widths, size)
  claim unread.padded(zeros).after(widths, size) == unread.after(widths, size).padded(zeros)

  spec needs = add_up(widths, size).of8
  spec longer = unread.padded(zeros)
  prove every end in 0..=strands {
    longer.short_before(end, needs) == unread.short_before(end, needs)
  }

  prove every k in 0..strands { longer.word_for(k, needs) == unread.word_for(k, needs) }
  vectors.same_lanes(longer.windows(needs), unread.windows(needs), 8)
  vectors.same_lanes(longer.without(needs).waiting, unread.without(needs).waiting, 8)
  vectors.same_lanes(longer.without(needs).counts, unread.without(needs).counts, 8)
}

pub proof fn empty_fields_take_nothing(unread: Unread, size: KeySize) {
  require every k in 0..strands { unread.counts.at64(k) < 64 }

  claim unread.after(Vector {}, size) == unread
  claim every k in 0..64 / size { unread.fields(Vector {}, size).lane(k, size) == 0 }

  spec none_needed = Vector {}
  prove add_up(none_needed, size).of8 == none_needed by { cases size }
  prove every k in 0..strands { none_needed.at64(k) == 0 }
  prove every end in 0..=strands { unread.short_before(end, none_needed) == 0 }
  vectors.same_lanes(unread.without(none_needed).waiting, unread.waiting, 8)
  vectors.same_lanes(unread.without(none_needed).counts, unread.counts, 8)
}
