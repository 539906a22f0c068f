// Decodes version 1's labels, by tabled asymmetric numeral systems (tANS). FORMAT.md has the bit
// stream.
//
// Four coders take turns, so that the processor can overlap their table lookups.

import cursor/low_bits
import ./weights { Weights, max_state_bits }

pub const lanes = 4

// Returns the symbol of each state. An odd stride visits every state once, and one near 0.618 of
// the table scatters each symbol's states evenly.
pub fn spread(weights: Weights) -> List<u16> {
  size = 1 << weights.state_bits
  stride = (size * 633 / 1024) | 1
  var symbols = List.filled(size, u16(0)), state = 0
  for symbol, weight in weights.of_symbol {
    for _ in 0..weight {
      symbols[state] = u16(symbol)
      state = (state + stride) % size
    }
  }

  symbols
}

// What a state decodes to. The next state is `base` plus the next `size` bits of the stream.
data Step { symbol: u16, base: u16, mask: u16, size: StepSize }
type StepSize = u8 where it <= max_state_bits

pub type Decoder { steps: List<Step>, states: [Int; lanes], position: Size }

pub fn Decoder.new(weights: Weights, stream: [u8]) -> Decoder {
  state_bits = weights.state_bits
  var next_ranks = weights.of_symbol.map(weight => u64(weight))
  steps = spread(weights).map(symbol => {
    rank = next_ranks[symbol]
    next_ranks[symbol] += 1
    size = u8(state_bits + 1 - rank.bit_width())
    Step {
      symbol,
      base: u16((rank << size) - (u64(1) << state_bits)),
      mask: (u16(1) << size) - 1,
      size,
    }
  })

  var states = [0; lanes]
  for lane in 0..lanes {
    states[lane] = Int(low_bits.peek_at(stream, lane * state_bits) % (u64(1) << state_bits))
  }

  Decoder { steps, states, position: lanes * state_bits }
}

// Decodes the next symbols. A stream that's too short reads as zeros, and is_finished notices.
pub simd fn Decoder.read(edit self, stream: [u8], edit symbols: [u16]) {
  require symbols.size % lanes == 0

  var states = @states, position: Int = @position
  steps = @steps[..]
  for turn in 0..symbols.size / lanes {
    var word = low_bits.peek_at(stream, position), used = 0
    for lane in 0..lanes {
      step = steps[states[lane]]
      symbols[turn * lanes + lane] = step.symbol
      states[lane] = Int(step.base) + Int(word & step.mask)
      word >>= step.size
      used += step.size
    }

    position += used
  }

  (@states, @position) = (states, position)
}

// Whether the whole stream has been read, and has led back to the states that an encoder starts in.
pub fn Decoder.is_finished(self, stream: [u8]) -> Bool {
  @position.ceil_div(8) == stream.size and @states.all(state => state == 0)
}
