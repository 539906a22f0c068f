// Writes each key as its offset from the start of its bin, in as many bits as the bin's span needs.

import cursor/low_bits
import ../cost { Width }
import ../ranges { Range }

// What the format keeps of a bin. `mask` has the low `width` bits set.
pub type Bin { pub readonly low: u64, mask: u64, pub readonly width: Width }

pub fn Bin.new(low: u64, width: Width) -> Bin {
  Bin { low, mask: if width == 0 { 0 } else { u64.max_value() >> (64 - width) }, width }
}

pub fn Bin.of_range(range: Range) -> Bin { Bin(range.low, (range.high - range.low).bit_width()) }

// Appends the offsets, lowest bit first, and pads them with zeros to a whole byte.
pub simd fn write(keys: [u64], labels: [u16], bins: [Bin], edit out: List<u8>) {
  require labels.size == keys.size

  var at = out.size, word = u64(0), waiting = 0
  size = labels.sum(label => bins[label].width).ceil_div(8)
  end = at + size
  out.grow_by(size + 8, 0)

  // The unfinished word is stored on every pass, to save a branch that couldn't be predicted.
  for i, key in keys {
    bin = bins[labels[i]]
    offset = key - bin.low
    if offset > bin.mask { panic("a key is in the bin that it's labeled with") }
    word |= offset <<% waiting
    out.store_le64(at, word)

    filled = waiting + bin.width
    overflow = (offset >> 1) >> (63 - waiting)
    is_full = u64(filled / 64)
    word = (word & (is_full -% 1)) | overflow
    at += 8 * Int(is_full)
    waiting = filled % 64
  }

  out.store_le64(at, word)
  out.truncate(end)
}

pub type Reader { bins: List<Bin>, widest: Width, position: Size = 0 }

pub fn Reader.new(take bins: List<Bin>) -> Reader {
  var widest: Width = 0
  for bin in bins { widest = max(widest, bin.width) }
  Reader { bins, widest }
}

// Reads the next key for each label. A stream that's too short reads as zeros, and is_finished
// notices.
pub simd fn Reader.read(edit self, stream: [u8], labels: [u16], edit keys: [u64]) {
  require labels.size == keys.size

  // One load has at least 56 bits to give, wherever it starts in a byte.
  @position = if @widest == 0 {
    read_by(@position, labels, @bins, edit keys, _ => 0)
  } else if @widest <= 56 {
    read_by(@position, labels, @bins, edit keys, at => low_bits.peek_at(stream, at))
  } else {
    read_by(@position, labels, @bins, edit keys, at => {
      low_bits.peek_at(stream, at) | (low_bits.peek_at(stream, at + 32) <<% 32)
    })
  }
}

pub fn Reader.is_finished(self, stream: [u8]) -> Bool { @position.ceil_div(8) == stream.size }

// Returns the position after the offsets.
inline fn read_by(
  start: Size,
  labels: [u16],
  bins: [Bin],
  edit keys: [u64],
  peek: fn(Int) -> u64,
) -> Size {
  var position: Int = start
  for i, label in labels {
    bin = bins[label]

    // The format says that this sum wraps, though an encoder's never does.
    keys[i] = bin.low +% (peek(position) & bin.mask)
    position += bin.width
  }

  position
}
