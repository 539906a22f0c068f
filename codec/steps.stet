// The entropy coder's tables, which say how one coder moves between its states. FORMAT.md has the
// details.

part proofs/steps

import ./classes { Class, Weight, are_possible, states, total_weight }
import ./tables { Plane }
import ./vectors { lowest, vector_size }

// Returns the state of each rank of each class in turn. A class's ranks count up from its weight,
// and its states are spread evenly.
inline fn spread(classes: [Class]) -> [u8; states] {
  require total_weight(classes) == states
  claim never panics
  claim terminates
  claim are_distinct(result)

  var places = [u8(0); states], at = 0
  for number, class in classes {
    invariant at == total_weight(classes[..number])

    half_step = (1 << 23) / class.weight
    for j, edit place in places[at..at + class.weight] {
      place = u8(((2 * j + 1) * half_step) >> 16)
    }

    at += class.weight
  }

  sorted_positions(places)
}

spec fn are_distinct(bytes: [u8]) -> Bool {
  every j in 0..bytes.size {
    every i in 0..j { bytes[i] != bytes[j] }
  }
}

// Where each place would be if they were sorted.
inline fn sorted_positions(places: [u8; states]) -> [u8; states] {
  claim are_distinct(result)

  // This is a counting sort. Only its last sums reach 256, and they aren't used.
  var starts = [u8(0); states]
  for i, place in places {
    invariant every p in 0..states { starts[p] == count_at(places[..i], p) % states }

    starts[place] +%= 1
  }

  var total = u8(0)
  for place in 0..states {
    invariant total == count_below(places, place) % states

    proof counts_rise(places, place, place + 1)
    (starts[place], total) = (total, total +% starts[place])
  }

  var positions = [u8(0); states]
  for i, place in places {
    invariant every p in 0..states {
      starts[p] == (count_below(places, p) + count_at(places[..i], p)) % states
    }

    invariant every k in 0..i { positions[k] == position_of(places, k) % states }

    positions[i] = starts[place]
    starts[place] +%= 1
  }

  prove every j in 0..states {
    every i in 0..j { positions[i] != positions[j] }
  } by {
    positions_differ(places, i, j)
  }

  positions
}

spec fn count_at(places: [u8], place: Int) -> Int { places.count(other => other == place) }
spec fn count_below(places: [u8], place: Int) -> Int { places.count(other => other < place) }

spec fn position_of(places: [u8], i: Int) -> Int {
  if 0 <= i < places.size {
    count_below(places, places[i]) + count_at(places[..i], places[i])
  } else {
    0
  }
}

// Where a class's ranks start among those of all the classes.
spec fn first_of(classes: [Class], number: Int) -> Int {
  if 0 <= number <= classes.size { classes[..number].sum(class => class.weight) } else { 0 }
}

// How many bits it takes to bring a rank up to 256.
spec fn width_for(rank: Int) -> Int {
  claim 0 <= result <= 9

  if 0 <= rank < 2 * states { 9 - u64(rank).bit_width() } else { 0 }
}

// What each state decodes to. The next state is its base plus a field of its width.
pub type Decoder {
  pub readonly classes: Plane,
  pub readonly widths: Plane,
  pub readonly bases: Plane,
}

spec fn Decoder.has_rank(self, state: u8, class: Int, rank: Int) -> Bool {
  @classes.get(state) == class
    and @widths.get(state) == width_for(rank)
    and @bases.get(state) == (rank << width_for(rank)) % states
}

pub simd fn Decoder.new(classes: [Class]) -> Decoder {
  require are_possible(classes)

  claim never panics
  claim terminates
  claim every number, class in classes {
    every j in 0..class.weight {
      first_of(classes, number) + j < states
        and result.has_rank(
          spread(classes)[first_of(classes, number) + j],
          number,
          class.weight + j,
        )
    }
  }

  (owners, ranks) = owners_and_ranks(classes, spread(classes))
  var widths = Plane {}, bases = Plane {}
  for quarter in 0..4 {
    invariant every state in 0..quarter * vector_size {
      widths.get(state) == shift_for(ranks[state]) and bases.get(state) == base_for(ranks[state])
    }

    for k in 0..vector_size {
      invariant every state in 0..quarter * vector_size + k {
        widths.get(state) == shift_for(ranks[state]) and bases.get(state) == base_for(ranks[state])
      }

      rank = ranks[quarter * vector_size + k]
      widths.quarters[quarter][k] = shift_for(rank)
      bases.quarters[quarter][k] = base_for(rank)
    }
  }

  Decoder { classes: owners, widths, bases }
}

inline fn shift_for(rank: u16) -> u8 {
  claim not (1 <= rank < 2 * states) or result == width_for(rank)

  u8.wrap((u32.wrap(u32(rank).leading_zeros()) -% 23) & 15)
}

inline fn base_for(rank: u16) -> u8 {
  claim not (1 <= rank < 2 * states) or result == (Int(rank) << width_for(rank)) % states

  u8.wrap(u32(rank) <<% (u32(shift_for(rank)) & 15))
}

// Returns each state's class and rank.
inline fn owners_and_ranks(classes: [Class], state_of: [u8; states]) -> (Plane, [u16; states]) {
  proved require are_possible(classes), are_distinct(state_of)
  claim are_owned(classes, classes.size, states, state_of, result.0, result.1)

  var owners = Plane {}, ranks = [u16(0); states], at = 0
  for number, class in classes {
    invariant at == first_of(classes, number)
      and at <= states
      and are_owned(classes, number, at, state_of, owners, ranks)

    prove at + class.weight == first_of(classes, number + 1) <= states
    for j in 0..class.weight {
      invariant are_owned(classes, number, at, state_of, owners, ranks)
      invariant every k in 0..j {
        owners.get(state_of[at + k]) == number and ranks[state_of[at + k]] == class.weight + k
      }

      owners.set(state_of[at + j], u8(number))
      ranks[state_of[at + j]] = u16(class.weight + j)
    }

    at += class.weight
  }

  (owners, ranks)
}

// Whether the first `count` classes, whose ranks are all before `end`, have been given their
// states.
spec fn are_owned(
  classes: [Class],
  count: Int,
  end: Int,
  state_of: [u8; states],
  owners: Plane,
  ranks: [u16; states],
) -> Bool {
  count <= classes.size and end <= states and every number in 0..count {
    every j in 0..classes[number].weight {
      at = first_of(classes, number) + j
      0 <= at < end
        and owners.get(state_of[at]) == number
        and ranks[state_of[at]] == classes[number].weight + j
    }
  }
}

// To encode a class, a coder sheds the low bits of 256 + its state until what's left is one of the
// class's ranks. That takes `most_bits`, or one fewer for a state below the threshold. Adding the
// class's start to the rank, modulo 256, gives the place of the next state.
pub type Encoder {
  pub readonly most_bits: Plane,
  pub readonly thresholds: Plane,
  pub readonly starts: Plane,
  pub readonly next_states: Plane,
}

// How many bits a coder sheds.
pub spec fn Encoder.width(self, state: u8, class: u8) -> u8 {
  @most_bits.get(class) -% u8(state < @thresholds.get(class))
}

pub spec fn Encoder.next(self, state: u8, class: u8) -> u8 {
  @next_states.get(
    @starts.get(class) +% u8.wrap((states + Int(state)) >> (@width(state, class) & 15))
  )
}

// Whether the decoder gets the class and the earlier state back from each step for this class.
pub spec fn Encoder.is_undone_by(self, decoder: Decoder, class: u8) -> Bool {
  every state: u8 { @is_step_undone(decoder, state, class) }
}

pub spec fn Encoder.is_step_undone(self, decoder: Decoder, state: u8, class: u8) -> Bool {
  (next, width) = (@next(state, class), @width(state, class))
  width <= 8
    and decoder.classes.get(next) == class
    and decoder.widths.get(next) == width
    and decoder.bases.get(next) + lowest(state, width) == state
}

pub fn Encoder.new(classes: [Class]) -> Encoder {
  require are_possible(classes)
  claim every class in 0..classes.size { result.is_undone_by(Decoder(classes), u8(class)) }

  var most_bits = Plane {}, thresholds = Plane {}, starts = Plane {}, total = 0
  for number, class in classes {
    invariant total == first_of(classes, number)
    invariant every k in 0..number {
      has_class(
        most_bits.get(k),
        thresholds.get(k),
        starts.get(k),
        classes[k].weight,
        first_of(classes, k),
      )
    }

    bits = 9 - u64(class.weight).bit_width()
    most_bits.set(number, u8(bits))
    thresholds.set(number, u8((class.weight << bits) - states))
    starts.set(number, u8.wrap(total - class.weight))
    total += class.weight
  }

  state_of = spread(classes)
  var next_states = Plane {}
  for i, state in state_of { next_states.set(i, state) }

  encoder = Encoder { most_bits, thresholds, starts, next_states }
  prove every class in 0..classes.size {
    every state: u8 { encoder.is_step_undone(Decoder(classes), state, u8(class)) }
  } by {
    step_is_undone(
      encoder,
      Decoder(classes),
      state_of,
      state,
      u8(class),
      classes[class].weight,
      first_of(classes, class),
    )
  }

  encoder
}

spec fn has_class(most_bits: u8, threshold: u8, start: u8, weight: Int, first: Int) -> Bool {
  most_bits == width_for(weight)
    and threshold == (weight << width_for(weight)) - states
    and start == (first - weight + states) % states
}
