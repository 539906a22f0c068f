// Writes each key as its offset from the start of its bin, in as many bits as the bin's span needs.

import cursor/low_bits
import ./cost { Width }
import ./ranges { Range }

// What the format keeps of a bin. `mask` has the low `width` bits set.
pub type Bin { pub readonly low: u64, mask: u64, pub readonly width: Width }

pub fn Bin.new(low: u64, width: Width) -> Bin {
  Bin { low, mask: if width == 0 { 0 } else { u64.max_value() >> (64 - width) }, width }
}

pub fn Bin.of_range(range: Range) -> Bin { Bin(range.low, (range.high - range.low).bit_width()) }

// Appends the offsets, lowest bit first, and pads them with zeros to a whole byte.
pub simd fn write(keys: [u64], labels: [u16], bins: [Bin], edit out: List<u8>) {
  require labels.size == keys.size

  var at = out.size, word = u64(0), waiting = 0
  size = labels.sum(label => bins[label].width).ceil_div(8)
  end = at + size
  out.grow_by(size + 8, 0)

  // The unfinished word is stored on every pass, to save a branch that couldn't be predicted.
  for i, key in keys {
    bin = bins[labels[i]]
    offset = key - bin.low
    if offset > bin.mask { panic("a key is in the bin that it's labeled with") }
    word |= offset <<% waiting
    out.store_le64(at, word)

    filled = waiting + bin.width
    overflow = (offset >> 1) >> (63 - waiting)
    is_full = u64(filled / 64)
    word = (word & (is_full -% 1)) | overflow
    at += 8 * Int(is_full)
    waiting = filled % 64
  }

  out.store_le64(at, word)
  out.truncate(end)
}

// Reads a key for each label, from a position in bits, and returns the position after them. A
// stream that's too short reads as zeros. The sums wrap, as FORMAT.md says, though an encoder's
// never do.
pub simd fn read(stream: [u8], start: Int, labels: [u16], bins: [Bin], edit keys: [u64]) -> Int {
  require labels.size == keys.size, start >= 0

  var position = start
  for i, label in labels {
    bin = bins[label]
    bits = low_bits.peek_at(stream, position) | (low_bits.peek_at(stream, position + 32) <<% 32)
    keys[i] = bin.low +% (bits & bin.mask)
    position += bin.width
  }

  position
}
