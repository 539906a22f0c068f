// Lemmas about the coders' turns.

part of ans

proof fn shed_bits_fit(state: Vector, widths: Vector, shed: Vector, given: [u8], row: Int) {
  require every k in 0..vector_size {
    widths.at8(k) == width_at(given, row * vector_size + k) and widths.at8(k) <= 8
  }

  require every k in 0..vector_size {
    shed.lane(k, 1) == lowest(state.lane(k, 1), widths.lane(k, 1))
  }

  claim widths == row_of(given, row, 1)
    and fit(shed, widths, 1)
    and has_shed(shed, state, given, row)

  same_lanes(widths, row_of(given, row, 1), 1)
  prove every k in 0..vector_size {
    lowest(shed.lane(k, 1), widths.lane(k, 1)) == shed.lane(k, 1)
  }
}

proof fn turn_is_undone(
  encoder: Encoder,
  symbols: [u8],
  lanes: Lanes,
  given: [u8],
  last: Coders,
  now: Coders,
) {
  require encoder.can_code(symbols, lanes), last.states.size == max_lanes, given.size == lanes
  require every lane in 0..lanes {
    given[lane] == encoder.steps.width(last.state(lane), symbols[lane])
      and now.state(lane) == encoder.steps.next(last.state(lane), symbols[lane])
      and series.field_at(now.unread, given, 1, lane) == lowest(last.state(lane), given[lane])
  }

  require every lane in lanes..max_lanes { now.state(lane) == last.state(lane) }
  require series.after(now.unread, given, 1) == last.unread

  claim now.classes(encoder.inverse, lanes) == symbols[..lanes]
    and now.turn(encoder.inverse, lanes) == last

  prove every lane in 0..lanes {
    encoder.steps.is_step_undone(encoder.inverse, last.state(lane), symbols[lane])
  }

  prove now.widths(encoder.inverse, lanes) == given
  prove every lane in 0..max_lanes {
    now.next_state(encoder.inverse, lanes, lane) == last.state(lane)
  }

  prove now.turn(encoder.inverse, lanes).states == last.states
}
