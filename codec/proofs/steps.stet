// Lemmas about the steps of the entropy coder.

part of steps

proof fn counts_rise(places: [u8], low: Int, high: Int) {
  require low < high
  claim count_below(places, low) + count_at(places, low) <= count_below(places, high) <= places.size
  claim count_below(places, low) + count_at(places, low) == count_below(places, low + 1)
}

proof fn positions_differ(places: [u8], i: Int, j: Int) {
  require 0 <= i < j < places.size
  claim position_of(places, i) != position_of(places, j)
  claim 0 <= position_of(places, i) < places.size and 0 <= position_of(places, j) < places.size

  prove count_at(places[..i], places[i])
    < count_at(places[..j], places[i])
    <= count_at(places, places[i])

  counts_rise(places, places[i], Int(places[i]) + 1)
  counts_rise(places, places[j], Int(places[j]) + 1)
}

proof fn step_is_undone(
  encoder: Encoder,
  decoder: Decoder,
  state_of: [u8; states],
  state: u8,
  class: u8,
  weight: Weight,
  first: Int,
) {
  require first >= 0,
    has_class(
      encoder.most_bits.get(class),
      encoder.thresholds.get(class),
      encoder.starts.get(class),
      weight,
      first,
    )
  require every k in 0..states { encoder.next_states.get(k) == state_of[k] }
  require every j in 0..weight {
    first + j < states and decoder.has_rank(state_of[first + j], class, weight + j)
  }

  claim encoder.is_step_undone(decoder, state, class)

  spec width = encoder.width(state, class)
  sheds_to_a_rank(state, weight, width)

  // What's left of the state is a rank, and the next state is the one that the decoder gives it.
  spec rank = (states + Int(state)) >> (width & 15)
  prove encoder.next(state, class) == state_of[first + rank - weight]
}

proof fn sheds_to_a_rank(state: u8, weight: Weight, width: u8) {
  require width == u8(width_for(weight)) -% u8(state < (weight << width_for(weight)) - states)

  spec rank = (states + Int(state)) >> (width & 15)
  claim width <= 8 and weight <= rank < 2 * weight
  claim width_for(rank) == width and (rank << (width & 15)) % states + lowest(state, width) == state
}
