// Decodes version 1's labels, by tabled asymmetric numeral systems (tANS). FORMAT.md has the bit
// stream.
//
// Four coders take turns, so that the processor can overlap their table lookups.

import cursor/low_bits
import ./weights { StateBits, Weights, max_state_bits }

pub const lanes = 4

// Returns the symbol of each state. An odd stride visits every state once, and one near 0.618 of
// the table scatters each symbol's states evenly.
pub fn spread(weights: Weights) -> List<u16> {
  claim never panics
  claim result.size == 1 << weights.state_bits
  claim every symbol in result { symbol < weights.of_symbol.size }

  size = 1 << weights.state_bits
  stride = (size * 633 / 1024) | 1
  var symbols = List.filled(size, u16(0)), state = 0
  for symbol, weight in weights.of_symbol {
    for _ in 0..weight {
      symbols[state] = u16(symbol)
      state = (state + stride) % size
    }
  }

  symbols
}

// What a state decodes to. The next state is `base` plus the next `size` bits of the stream.
data Step { symbol: u16, base: u16, mask: u16, size: StepSize }
type StepSize = u8 where it <= max_state_bits

pub type Decoder {
  steps: List<Step>,
  states: [Int; lanes],
  pub readonly symbol_count: Size,
  pub readonly position: Size,
}
  // Whatever the stream holds, each lane stays in the table.
  claim every state in @states { 0 <= state < @steps.size }
  claim every step in @steps {
    step.base + step.mask < @steps.size and step.symbol < @symbol_count
  }

// A state of this rank takes enough bits to bring the rank back to the table's size.
fn Step.new(symbol: u16, rank: Int, state_bits: StateBits) -> Step {
  require 1 <= rank < 2 << state_bits
  claim never panics
  claim result.symbol == symbol and result.base + result.mask < 1 << state_bits

  size = u8(state_bits + 1 - u64(rank).bit_width())
  Step { symbol, base: u16((rank << size) - (1 << state_bits)), mask: (u16(1) << size) - 1, size }
}

pub fn Decoder.new(weights: Weights, stream: [u8]) -> Decoder {
  claim never panics
  claim result.position <= lanes * max_state_bits and result.symbol_count == weights.of_symbol.size

  state_bits = weights.state_bits
  var next_ranks = weights.of_symbol.map(weight => Int(weight)), steps = List<Step>()
  steps.reserve(1 << state_bits)
  for state, symbol in spread(weights) {
    invariant every rank in next_ranks { 1 <= rank <= (1 << state_bits) + state }
    invariant every step in steps {
      step.symbol < weights.of_symbol.size and step.base + step.mask < 1 << state_bits
    }

    steps.push(Step(symbol, next_ranks[symbol], state_bits))
    next_ranks[symbol] += 1
  }

  var states = [0; lanes]
  for lane in 0..lanes {
    states[lane] = Int(low_bits.peek_at(stream, lane * state_bits) % (u64(1) << state_bits))
  }

  Decoder { steps, states, symbol_count: weights.of_symbol.size, position: lanes * state_bits }
}

// Decodes the next symbols. A stream that's too short reads as zeros, and is_finished notices.
pub simd fn Decoder.read(edit self, stream: [u8], edit symbols: [u16]) {
  require symbols.size % lanes == 0, @position + max_state_bits * symbols.size <= 1 << 32

  claim never panics
  claim @position <= old @position + max_state_bits * symbols.size
  claim @symbol_count == old @symbol_count and every symbol in symbols { symbol < @symbol_count }

  var states = @states, position: Int = @position
  steps = @steps[..]
  for turn in 0..symbols.size / lanes {
    invariant every state in states { 0 <= state < steps.size }

    var word = low_bits.peek_at(stream, position), used = 0
    for lane in 0..lanes {
      step = steps[states[lane]]
      symbols[turn * lanes + lane] = step.symbol
      states[lane] = Int(step.base) + Int(word & step.mask)
      word >>= step.size
      used += step.size
    }

    position += used
  }

  (@states, @position) = (states, position)
}

// Whether the whole stream has been read, and has led back to the states that an encoder starts in.
pub fn Decoder.is_finished(self, stream: [u8]) -> Bool {
  @position.ceil_div(8) == stream.size and @states.all(state => state == 0)
}
