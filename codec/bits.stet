// Writes and reads plain streams of bits, with claims about what a reader will find in them.

import cursor/low_bits { Writer, bit_at, number_at, written_bit }

// Whether the stream starts with the bits that have been written so far.
pub spec fn leads_to(out: Writer, stream: [u8]) -> Bool {
  every i in 0..out.position() {
    bit_at(stream, i) == written_bit(out.out, out.out.size, out.buffer, i)
  }
}

pub inline fn put(edit out: Writer, value: Int, width: Int) {
  proved require 0 <= width <= 32, 0 <= value < 1 << width

  spec at = (old out).position()
  claim out.position() == at + width
  claim every stream: List<u8> {
    if leads_to(out, stream) {
      leads_to(old out, stream) and number_at(stream, at, width) == value
    }
  }

  out.put(value, width)
  prove every stream: List<u8> {
    if leads_to(out, stream) { number_at(stream, at, width) == value }
  } by {
    low_bits.written_number_reads_back(stream, out.out, out.out.size, out.buffer, at, width)
  }
}

// Returns the field at a place in the stream, which is followed by zeros.
pub inline fn get(stream: [u8], at: Int, width: Int) -> u64 {
  proved require at >= 0, 0 <= width <= 32
  claim result == number_at(stream, at, width) and result >> width == 0

  word = low_bits.peek_at(stream, at)
  proof low_bits.buffer_has_number(word, stream, at, 64 - (at & 7), width)
  word & ((u64(1) << width) - 1)
}

// Whether a stream has this many zeros from `at` on, and then a one.
pub spec fn has_unary(stream: [u8], at: Int, zeros: Int) -> Bool {
  bit_at(stream, at + zeros) == 1 and every i in at..at + zeros { bit_at(stream, i) == 0 }
}

pub inline fn put_unary(edit out: Writer, zeros: Size) {
  spec at = (old out).position()
  claim out.position() == at + zeros + 1
  claim every stream: List<u8> {
    if leads_to(out, stream) { leads_to(old out, stream) and has_unary(stream, at, zeros) }
  }

  var left = zeros
  while left >= 32 {
    invariant left <= zeros and out.position() == at + zeros - left
    invariant every stream: List<u8> {
      if leads_to(out, stream) {
        leads_to(old out, stream) and every i in at..at + zeros - left { bit_at(stream, i) == 0 }
      }
    }

    spec from = out.position()
    put(edit out, 0, 32)
    prove every stream: List<u8> {
      if leads_to(out, stream) {
        every i in from..from + 32 { bit_at(stream, i) == 0 }
      }
    } by {
      has_zeros(stream, from, 32)
    }

    left -= 32
  }

  spec from = out.position()
  put(edit out, 1 << left, left + 1)
  prove every stream: List<u8> {
    if leads_to(out, stream) { has_unary(stream, from, left) }
  } by {
    power_is_unary(stream, from, left)
  }
}

proof fn has_zeros(stream: [u8], at: Int, width: Int) {
  require number_at(stream, at, width) == 0
  claim every i in at..at + width { bit_at(stream, i) == 0 }
  decreases width

  if width > 0 { has_zeros(stream, at + 1, width - 1) }
}

proof fn power_is_unary(stream: [u8], at: Int, zeros: Int) {
  require 0 <= zeros < 32, number_at(stream, at, zeros + 1) == 1 << zeros
  claim has_unary(stream, at, zeros)
  decreases zeros

  if zeros > 0 { power_is_unary(stream, at + 1, zeros - 1) }
}

// Pads the bits to a whole byte. They're still there if more bytes are put after these.
pub fn finish(take out: Writer) -> List<u8> {
  claim result.size == (old out).position().ceil_div(8)
  claim every stream: List<u8> {
    if stream.starts_with(result) { leads_to(old out, stream) }
  }

  out.align()
  out.finish()
}
