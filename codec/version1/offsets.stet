// Reads version 1's keys, each of which is an offset from the start of its bin.

import cursor/low_bits
import ../cost { Width }

// What the format keeps of a bin. `mask` has the low `width` bits set.
pub type Bin { pub readonly low: u64, pub readonly mask: u64, pub readonly width: Width }

pub fn Bin.new(low: u64, width: Width) -> Bin {
  Bin { low, mask: if width == 0 { 0 } else { u64.max_value() >> (64 - width) }, width }
}

pub type Reader { pub readonly bins: List<Bin>, widest: Width, pub readonly position: Size = 0 }

pub fn Reader.new(take bins: List<Bin>) -> Reader {
  var widest: Width = 0
  for bin in bins { widest = max(widest, bin.width) }
  Reader { bins, widest }
}

// Reads the next key for each label. A stream that's too short reads as zeros, and is_finished
// notices.
pub simd fn Reader.read(edit self, stream: [u8], labels: [u16], edit keys: [u64]) {
  require labels.size == keys.size, @position + 64 * labels.size <= 1 << 32
  proved require every label in labels { label < @bins.size }

  claim never panics
  claim @position <= old @position + 64 * labels.size and @bins == old @bins

  // One load has at least 56 bits to give, wherever it starts in a byte.
  @position = if @widest == 0 {
    read_by(@position, labels, @bins, edit keys, _ => 0)
  } else if @widest <= 56 {
    read_by(@position, labels, @bins, edit keys, at => low_bits.peek_at(stream, at))
  } else {
    read_by(@position, labels, @bins, edit keys, at => {
      low_bits.peek_at(stream, at) | (low_bits.peek_at(stream, at + 32) <<% 32)
    })
  }
}

pub fn Reader.is_finished(self, stream: [u8]) -> Bool { @position.ceil_div(8) == stream.size }

// Returns the position after the offsets.
inline fn read_by(
  start: Size,
  labels: [u16],
  bins: [Bin],
  edit keys: [u64],
  peek: fn(Int) -> u64,
) -> Size {
  var position: Int = start
  for i, label in labels {
    bin = bins[label]

    // The format says that this sum wraps, though an encoder's never does.
    keys[i] = bin.low +% (peek(position) & bin.mask)
    position += bin.width
  }

  position
}
