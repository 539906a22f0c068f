// Entropy-codes symbols by tabled asymmetric numeral systems (tANS). FORMAT.md has the bit stream.
//
// Four coders take turns, so that the processor can overlap their table lookups.

import cursor/low_bits
import ./weights { Weights, max_state_bits }

pub const lanes = 4

// Returns the symbol of each state. An odd stride visits every state once, and one near 0.618 of
// the table scatters each symbol's states evenly.
fn spread(weights: Weights) -> List<u16> {
  size = 1 << weights.state_bits
  stride = (size * 633 / 1024) | 1
  var symbols = List.filled(size, u16(0)), state = 0
  for symbol, weight in weights.of_symbol {
    for _ in 0..weight {
      symbols[state] = u16(symbol)
      state = (state + stride) % size
    }
  }

  symbols
}

// How to encode a symbol. The encoder's states run from the table's size to just under twice that.
// It sheds the low bits of one until what's left is from the weight to just under twice that, which
// takes `most_bits` bits, or one fewer for a state below `threshold`.
data Rule { most_bits: u8, threshold: u16, first_state: i32 }

// The bits that the four lanes shed in one turn.
data Turn { bits: u64, size: u8 }

pub simd fn encode(symbols: [u16], weights: Weights) -> List<u8> {
  size = 1 << weights.state_bits
  (rules, next_states) = encoding_tables(weights)

  // The decoder undoes the encoder's steps, last first, so they're taken in reverse.
  var states = [u32(size); lanes]
  var turns = List.filled(symbols.size.ceil_div(lanes), Turn { bits: 0, size: 0 })
  for turn in reverse 0..turns.size {
    var bits = u64(0), bit_count = 0
    for lane in 0..lanes {
      rule = rules[symbols.get(turn * lanes + lane) else 0]  // The last turn is padded with 0.
      shed = rule.most_bits - u8(states[lane] < rule.threshold)
      bits |= u64(states[lane] & ((u32(1) << shed) - 1)) << bit_count
      bit_count += shed
      states[lane] = next_states[Int(rule.first_state) + (states[lane] >> shed)]
    }

    turns[turn] = Turn { bits, size: u8(bit_count) }
  }

  var out = List.filled((turns.size + 1) * lanes * weights.state_bits / 8 + 8, u8(0))
  var at = 0, word = u64(0), waiting = 0
  for state in states {
    low_bits.add_bits(edit word, edit waiting, state - u32(size), weights.state_bits)
  }

  low_bits.flush_bytes(edit out, edit at, edit word, edit waiting)
  for turn in turns {
    low_bits.add_bits(edit word, edit waiting, turn.bits, turn.size)
    low_bits.flush_bytes(edit out, edit at, edit word, edit waiting)
  }

  out.truncate(at + waiting.ceil_div(8))
  out
}

// Returns each symbol's rule, and all the states in order of their symbols.
fn encoding_tables(weights: Weights) -> (List<Rule>, List<u16>) {
  var rules = List<Rule>(), free_places = List<Int>(), total = 0
  for weight in weights.of_symbol {
    most_bits = u8(weights.state_bits + 1 - u64(weight).bit_width())
    rules.push(Rule { most_bits, threshold: weight << most_bits, first_state: i32(total - weight) })
    free_places.push(total)
    total += weight
  }

  var next_states = List.filled(total, u16(0))
  for state, symbol in spread(weights) {
    next_states[free_places[symbol]] = u16(total + state)
    free_places[symbol] += 1
  }

  (rules, next_states)
}

// What a state decodes to. The next state is `base` plus the next `size` bits of the stream.
data Step { symbol: u16, base: u16, mask: u16, size: StepSize }
type StepSize = u8 where it <= max_state_bits

pub type Decoder { steps: List<Step>, states: [Int; lanes], position: Size }

pub fn Decoder.new(weights: Weights, stream: [u8]) -> Decoder {
  state_bits = weights.state_bits
  var next_ranks = weights.of_symbol.map(weight => u64(weight))
  steps = spread(weights).map(symbol => {
    rank = next_ranks[symbol]
    next_ranks[symbol] += 1
    size = u8(state_bits + 1 - rank.bit_width())
    Step {
      symbol,
      base: u16((rank << size) - (u64(1) << state_bits)),
      mask: (u16(1) << size) - 1,
      size,
    }
  })

  var states = [0; lanes]
  for lane in 0..lanes {
    states[lane] = Int(low_bits.peek_at(stream, lane * state_bits) % (u64(1) << state_bits))
  }

  Decoder { steps, states, position: lanes * state_bits }
}

// Decodes the next symbols. A stream that's too short reads as zeros, and is_finished notices.
pub simd fn Decoder.read(edit self, stream: [u8], edit symbols: [u16]) {
  require symbols.size % lanes == 0

  var states = @states, position: Int = @position
  steps = @steps[..]
  for turn in 0..symbols.size / lanes {
    var word = low_bits.peek_at(stream, position), used = 0
    for lane in 0..lanes {
      step = steps[states[lane]]
      symbols[turn * lanes + lane] = step.symbol
      states[lane] = Int(step.base) + Int(word & step.mask)
      word >>= step.size
      used += step.size
    }

    position += used
  }

  (@states, @position) = (states, position)
}

// Whether the whole stream has been read, and has led back to the states that an encoder starts in.
pub fn Decoder.is_finished(self, stream: [u8]) -> Bool {
  @position.ceil_div(8) == stream.size and @states.all(state => state == 0)
}
