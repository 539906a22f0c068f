// How version 1 shares its entropy coder's states among the bins.

import ../ranges { max_ranges }

// Four states of this size can be refilled from one 64-bit load.
pub const max_state_bits = 14

// Setting up a state takes longer than decoding a value, and a few bytes can ask for the largest
// table. So a chunk can't have more than this many for each value, which its encoder never needed.
pub const max_states_per_value = 8

pub type StateBits = Int where 0 <= it <= max_state_bits

// Each symbol has as many of the 2^state_bits states as its weight, and at least one.
pub type Weights { pub readonly state_bits: StateBits, pub readonly of_symbol: List<u16> }
  claim 1 <= @of_symbol.size <= max_ranges
  claim every weight in @of_symbol { 1 <= weight <= 1 << @state_bits }

// Returns none unless the weights are positive, and add up to a possible number of states.
pub fn Weights.checked(take of_symbol: List<u16>) -> Weights? {
  claim never panics
  claim if result is some(weights) { weights.of_symbol.size == old of_symbol.size }

  if of_symbol.size > max_ranges or of_symbol.has(0) { return none }
  total = of_symbol.sum(weight => Int(weight))
  if not total.is_power_of_two() { return none }
  Weights { state_bits: try StateBits.of(total.trailing_zeros()), of_symbol }
}
