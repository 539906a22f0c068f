// Describes for proofs how the entropy decoder takes its turns.

import ./fields { max_loan }
import ./series
import ./steps { Decoder }
import ./unread as model { Unread }

// The states of all 256 coders, and the stream that they read.
pub spec data Coders { states: List<u8>, unread: Unread }

// Those that aren't used are in state 0.
pub spec fn Coders.starting(first_states: [u8], unread: Unread) -> Coders {
  Coders { states: range_list(0, max_loan).map(i => first_states.get(i) else 0), unread }
}

pub spec fn Coders.state(self, lane: Int) -> u8 { @states.get(lane) else 0 }

// The widths of the fields that the first `active` coders read next.
pub spec fn Coders.widths(self, decoder: Decoder, active: Int) -> List<u8> {
  range_list(0, active).map(lane => decoder.widths.get(@state(lane)))
}

pub spec fn Coders.classes(self, decoder: Decoder, active: Int) -> List<u8> {
  range_list(0, active).map(lane => decoder.classes.get(@state(lane)))
}

pub spec fn Coders.next_state(self, decoder: Decoder, active: Int, lane: Int) -> u8 {
  if lane >= active { return @state(lane) }
  decoder.bases.get(@state(lane))
    +% u8.wrap(series.field_at(@unread, @widths(decoder, active), 1, lane))
}

pub spec fn Coders.turn(self, decoder: Decoder, active: Int) -> Coders {
  opaque

  Coders {
    states: range_list(0, max_loan).map(lane => @next_state(decoder, active, lane)),
    unread: series.after(@unread, @widths(decoder, active), 1),
  }
}

// The next `count` symbols. The last turn only has those that are left.
pub spec fn Coders.symbols(self, decoder: Decoder, lanes: Int, count: Int) -> List<u8> {
  decreases count

  if count <= 0 or lanes <= 0 { return [] }
  active = min(lanes, count)
  @classes(decoder, active) + @turn(decoder, active).symbols(decoder, lanes, count - active)
}

// The coders once they've read those.
pub spec fn Coders.after(self, decoder: Decoder, lanes: Int, count: Int) -> Coders {
  decreases count

  if count <= 0 or lanes <= 0 { return self }
  @turn(decoder, min(lanes, count)).after(decoder, lanes, count - min(lanes, count))
}

// The stream once the first `lanes` coders have given back the bytes that they carried.
pub spec fn Coders.repaid(self, lanes: Int) -> Unread {
  @unread.followed_by(range_list(0, lanes).map(lane => @state(lane)))
}

// Reading whole turns and then some more is the same as reading them all at once.
pub proof fn turns_join(coders: Coders, decoder: Decoder, lanes: Int, turns: Int, more: Int) {
  require lanes > 0, turns >= 0, more >= 0

  spec middle = coders.after(decoder, lanes, turns * lanes)
  claim coders.after(decoder, lanes, turns * lanes + more) == middle.after(decoder, lanes, more)
  claim coders.symbols(decoder, lanes, turns * lanes + more)
    == coders.symbols(decoder, lanes, turns * lanes) + middle.symbols(decoder, lanes, more)

  decreases turns

  if turns > 0 {
    turns_join(coders.turn(decoder, lanes), decoder, lanes, turns - 1, more)
  }
}

pub proof fn one_turn(coders: Coders, decoder: Decoder, lanes: Int, active: Int) {
  require 0 < active <= lanes

  claim coders.after(decoder, lanes, active) == coders.turn(decoder, active)
  claim coders.symbols(decoder, lanes, active) == coders.classes(decoder, active)
}
