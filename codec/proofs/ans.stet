// Lemmas about the coders' turns.

part of ans

proof fn turn_is_undone(
  encoder: Encoder,
  symbols: [u8],
  lanes: Lanes,
  given: [u8],
  last: Coders,
  now: Coders,
) {
  require encoder.can_code(symbols, lanes), last.states.size == max_lanes, given.size == lanes
  require every lane in 0..lanes {
    given[lane] == encoder.steps.width(last.state(lane), symbols[lane])
      and now.state(lane) == encoder.steps.next(last.state(lane), symbols[lane])
      and series.field_at(now.unread, given, 1, lane) == lowest(last.state(lane), given[lane])
  }

  require every lane in lanes..max_lanes { now.state(lane) == last.state(lane) }
  require series.after(now.unread, given, 1) == last.unread

  claim now.classes(encoder.inverse, lanes) == symbols[..lanes]
    and now.turn(encoder.inverse, lanes) == last

  prove every lane in 0..lanes {
    encoder.steps.is_step_undone(encoder.inverse, last.state(lane), symbols[lane])
  }

  prove now.widths(encoder.inverse, lanes) == given
}
