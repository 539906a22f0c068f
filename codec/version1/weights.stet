// Shares the entropy coder's states among the bins, in proportion to their counts.

import ../cost { log2, one_bit }
import ../ranges { Count, max_keys, max_ranges }

// Four states of this size can be refilled from one 64-bit load.
pub const max_state_bits = 14

pub type StateBits = Int where 0 <= it <= max_state_bits

// Each symbol has as many of the 2^state_bits states as its weight, and at least one.
pub type Weights { pub readonly state_bits: StateBits, pub readonly of_symbol: List<u16> }

// Returns none unless the weights are positive, and add up to a possible number of states.
pub fn Weights.checked(take of_symbol: List<u16>) -> Weights? {
  if of_symbol.size > max_ranges or of_symbol.has(0) { return none }
  total = of_symbol.sum(weight => Int(weight))
  if not total.is_power_of_two() { return none }
  Weights { state_bits: try StateBits.of(total.trailing_zeros()), of_symbol }
}

data Bid { symbol: Int, priority: F64 }

// Hands out states one at a time, each to the symbol that gains most by it. A small table decodes
// faster, so this stops at the first power of two that's close enough to the entropy.
pub fn Weights.fit(counts: [Count]) -> Weights {
  require 1 <= counts.size <= max_ranges, counts.sum() <= max_keys

  var of_symbol = List.filled(counts.size, u16(1)), bids = Heap<Bid>()
  for symbol, count in counts { bids.push(bid(symbol, count, 1), is_higher) }

  entropy = coded_cost(counts, symbol => counts[symbol], counts.sum())
  close_enough = entropy + entropy / 256 + 8 * one_bit
  var states = counts.size
  loop {
    if states.is_power_of_two() {
      cost = coded_cost(counts, symbol => of_symbol[symbol], states)
      if cost <= close_enough or states == 1 << max_state_bits { break }
    }

    symbol = bids.peek()?.symbol else panic("every symbol has a bid")
    of_symbol[symbol] += 1
    states += 1
    _ = bids.replace_first(bid(symbol, counts[symbol], of_symbol[symbol]), is_higher)
  }

  Weights.checked(of_symbol) else panic("the weights add up to a power of two")
}

// One more state saves count * log((weight + 1) / weight), which is close to this quotient.
fn bid(symbol: Int, count: Count, weight: u16) -> Bid {
  Bid { symbol, priority: F64(count) / (F64(weight) + 0.5) }
}

fn is_higher(a: Bid, b: Bid) -> Bool { a.priority > b.priority }

// The cost of coding the symbols, if each has a probability of share(symbol) / total.
fn coded_cost(counts: [Count], share: fn(Int) -> Count, total: Count) -> Int {
  var cost = 0
  for symbol, count in counts { cost += count * (log2(total) - log2(share(symbol))) }
  cost
}
