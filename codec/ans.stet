// Entropy-codes classes by tabled asymmetric numeral systems (tANS). FORMAT.md has the details.
//
// Up to 256 coders run side by side, each in one byte of a vector. The encoder's first states could
// be anything, so they carry bytes that it borrows from the stream, and the coders cost no space.

part proofs/ans

import ./classes { Class, are_possible, max_classes, states }
import ./fields { Position, Stream, Writer, far_place, max_loan }
import ./packing { fit }
import ./ranges { Count }
import ./series { row_of, width_at }
import ./steps
import ./turns as turns_model { Coders }
import ./vectors { Vector, lowest, of8, right8, same_lanes, vector_size }

pub const max_lanes = max_loan
const rows = max_lanes / vector_size

pub type Lanes = Int where 1 <= it <= max_lanes

// `inverse` is the decoder for the same classes.
pub type Encoder {
  steps: steps.Encoder,
  pub readonly class_count: Size,
  pub readonly inverse: ProofOnly<steps.Decoder>,
}
  claim @class_count <= max_classes
  claim every class: u8 {
    class >= @class_count or @steps.is_undone_by(@inverse, class)
  }

pub fn Encoder.new(classes: [Class]) -> Encoder {
  require are_possible(classes)
  claim result.class_count == classes.size and result.inverse == steps.Decoder(classes)

  Encoder {
    steps: steps.Encoder(classes),
    class_count: classes.size,
    inverse: proof_only(steps.Decoder(classes)),
  }
}

// Whether the first `count` symbols are all classes.
pub spec fn Encoder.can_code(self, symbols: [u8], count: Int) -> Bool {
  0 <= count <= symbols.size and every i in 0..count { symbols[i] < @class_count }
}

// Whether decoding from `now` gives these symbols, and leads to `later`.
spec fn Encoder.leads(self, now: Coders, lanes: Int, symbols: [u8], later: Coders) -> Bool {
  now.symbols(@inverse, lanes, symbols.size) == symbols
    and now.after(@inverse, lanes, symbols.size) == later
}

// Writes the first `count` symbols, and returns the decoder's first states. There have to be
// max_lanes more symbols after those, which are ignored.
pub fn Encoder.write(
  self,
  symbols: [u8],
  count: Size,
  lanes: Lanes,
  edit writer: Writer,
) -> List<u8> {
  require symbols.size >= count + max_lanes

  // A reader gets the symbols. It's then left with what had been written before them, and with
  // zeros for any of the loan that there weren't bytes for.
  spec before = (old writer).unread()
  claim result.size == lanes
  claim if (old writer).can_write() and @can_code(symbols, count) {
    first = Coders.starting(result, writer.unread())
    writer.can_write()
      and first.symbols(@inverse, lanes, count) == symbols[..count]
      and first.after(@inverse, lanes, count).repaid(lanes)
        == before.padded(lanes - before.rest.size)
  }

  spec is_fair = (old writer).can_write() and @can_code(symbols, count)
  var now = writer.lend(lanes)
  spec last = Coders { states: now, unread: writer.unread() }
  prove if is_fair {
    last.repaid(lanes) == before.padded(lanes - before.rest.size)
  }

  var turns = count / lanes
  rest = count - turns * lanes
  if rest > 0 {
    @take_turns(symbols[count - rest..], 1, rest, edit now, edit writer)
    proof turns_model.one_turn(
      Coders { states: now, unread: writer.unread() },
      @inverse,
      lanes,
      rest,
    )
    proof turns_model.one_turn(
      Coders { states: now, unread: writer.unread() },
      @inverse,
      rest,
      rest,
    )
  }

  // Room is made for the worst case, so the turns go in groups.
  while turns > 0 {
    invariant 0 <= turns
      and turns * lanes <= count
      and every lane in lanes..max_lanes { now[lane] == 0 }
    invariant if is_fair {
      writer.can_write()
        and @leads(
          Coders { states: now, unread: writer.unread() },
          lanes,
          symbols[turns * lanes..count],
          last,
        )
    }

    decreases turns

    group = min(turns, 32)
    spec end = turns * lanes
    turns -= group
    @take_turns(symbols[turns * lanes..], group, lanes, edit now, edit writer)
    proof turns_model.turns_join(
      Coders { states: now, unread: writer.unread() },
      @inverse,
      lanes,
      group,
      count - end,
    )
  }

  prove Coders.starting(now[..lanes], writer.unread())
    == Coders { states: now, unread: writer.unread() }
  now[..lanes]
}

simd fn Encoder.take_turns(
  self,
  symbols: [u8],
  turns: Size,
  lanes: Lanes,
  edit now: [u8; max_lanes],
  edit writer: Writer,
) {
  spec is_fair = (old writer).can_write() and @can_code(symbols, turns * lanes)
  spec last = Coders { states: old now, unread: (old writer).unread() }
  claim every lane in lanes..max_lanes { now[lane] == (old now)[lane] }
  claim if is_fair {
    writer.can_write()
      and @leads(
        Coders { states: now, unread: writer.unread() },
        lanes,
        symbols[..turns * lanes],
        last,
      )
  }

  writer.make_room(8 * turns * lanes)
  var place = writer.position.detached(), current = load_rows(now)
  edit bytes = writer.bytes[..]
  active = active_rows(lanes)
  for turn in reverse 0..turns {
    invariant every lane in lanes..max_lanes { lanes_of(current)[lane] == now[lane] }
    invariant if is_fair {
      place.can_write(bytes)
        and @leads(coders(current, place, bytes), lanes, symbols[turn * lanes..turns * lanes], last)
    }

    prove 0 <= turn * lanes and turn * lanes + lanes == (turn + 1) * lanes <= turns * lanes
    window = symbols[turn * lanes..turn * lanes + max_lanes]
    @take_turn(window, lanes, active, edit current, edit place, edit bytes)
    prove if is_fair {
      window[..lanes] + symbols[(turn + 1) * lanes..turns * lanes]
        == symbols[turn * lanes..turns * lanes]
    }
  }

  writer.position = place.detached()
  store_rows(current, edit now)
}

inline fn Encoder.take_turn(
  self,
  symbols: [u8],
  lanes: Lanes,
  active: [Vector; rows],
  edit current: [Vector; rows],
  edit place: Position,
  edit bytes: [u8],
) {
  proved require are_active(active, lanes)

  spec is_fair = (old place).can_write(old bytes) and @can_code(symbols, lanes)
  spec last = coders(old current, old place, old bytes)
  claim every lane in lanes..max_lanes { lanes_of(current)[lane] == last.state(lane) }
  claim if is_fair {
    now = coders(current, place, bytes)
    place.can_write(bytes)
      and now.classes(@inverse, lanes) == symbols[..lanes]
      and now.turn(@inverse, lanes) == last
  }

  spec used = (lanes + vector_size - 1) / vector_size
  spec given =
    range_list(0, lanes).map(lane => @steps.width(last.state(lane), symbols.get(lane) else 0))
  for row in reverse 0..rows {
    invariant every r in 0..rows {
      if r < row or r >= used {
        current[r] == (old current)[r]
      } else {
        @has_moved((old current)[r], current[r], symbols, lanes, r)
      }
    }

    invariant if is_fair {
      place.can_write(bytes)
        and series.skip(place.unread(bytes), given, 1, row, used) == last.unread
        and every r in row..used {
          has_shed(
            series.fields_of(place.unread(bytes), given, 1, row, r),
            (old current)[r],
            given,
            r,
          )
        }
    }

    if row * vector_size >= lanes { continue }
    prove every k in 0..vector_size { current[row].at8(k) == last.state(row * vector_size + k) }
    current[row] = @write_row(
      current[row],
      symbols,
      lanes,
      row,
      active[row],
      edit place,
      edit bytes,
      proof_only(given),
    )
    prove every r in row + 1..=used {
      series.skip(place.unread(bytes), given, 1, row, r)
        == series.skip(place.unread(bytes).after(row_of(given, row, 1), 1), given, 1, row + 1, r)
    } by {
      series.skips_first_row(place.unread(bytes), given, 1, row, r)
    }
  }

  spec now = coders(current, place, bytes)
  prove every lane in 0..max_lanes {
    if lane < lanes {
      not is_fair or now.state(lane) == @steps.next(last.state(lane), symbols[lane])
    } else {
      now.state(lane) == last.state(lane)
    }
  }

  prove every lane in 0..lanes {
    if is_fair {
      series.field_at(now.unread, given, 1, lane) == lowest(last.state(lane), given[lane])
    }
  } by {
    spec row = lane / vector_size
    prove has_shed(series.fields_of(now.unread, given, 1, 0, row), (old current)[row], given, row)
    prove last.state(lane) == (old current)[row].at8(lane % vector_size)
    prove width_at(given, row * vector_size + lane % vector_size) == given[lane]
  }

  prove if is_fair {
    now.classes(@inverse, lanes) == symbols[..lanes] and now.turn(@inverse, lanes) == last
  } by {
    turn_is_undone(self, symbols, lanes, given, last, now)
  }
}

// Writes the bits that a row's coders shed, and returns their next states.
inline fn Encoder.write_row(
  self,
  state: Vector,
  symbols: [u8],
  lanes: Lanes,
  row: Int,
  active: Vector,
  edit place: Position,
  edit bytes: [u8],
  given: ProofOnly<List<u8>>,
) -> Vector {
  proved require row >= 0, is_active(active, row, lanes)

  // This isn't a `proved require`, since a project that imports the package would have to prove
  // that, and can't see what the caller's `given` is.
  spec is_fair = @can_code(symbols, lanes)
    and given.size == lanes
    and every lane in row * vector_size..min((row + 1) * vector_size, lanes) {
      given[lane] == @steps.width(state.at8(lane - row * vector_size), symbols.get(lane) else 0)
    }

  claim @has_moved(state, result, symbols, lanes, row)
  claim if (old place).can_write(old bytes) and is_fair {
    place.can_write(bytes)
      and has_shed(place.unread(bytes).fields(row_of(given, row, 1), 1), state, given, row)
      and place.unread(bytes).after(row_of(given, row, 1), 1) == (old place).unread(old bytes)
  }

  class = Vector.load(symbols, row * vector_size)
  (widths, next) = @step(state, class, active)
  prove every k in 0..vector_size {
    if is_fair {
      widths.at8(k) == width_at(given, row * vector_size + k) and widths.at8(k) <= 8
    }
  }

  shed = state.low_bits(widths, 1)
  prove if is_fair {
    widths == row_of(given, row, 1) and fit(shed, widths, 1) and has_shed(shed, state, given, row)
  }

  place.write<1>(edit bytes, shed, widths)
  next
}

// Whether the fields are the low bits of a row's states.
spec fn has_shed(fields: Vector, state: Vector, widths: [u8], row: Int) -> Bool {
  every k in 0..vector_size {
    fields.lane(k, 1) == lowest(state.at8(k), width_at(widths, row * vector_size + k))
  }
}

// Whether a row's active coders have each taken a step for their symbols.
spec fn Encoder.has_moved(
  self,
  before: Vector,
  after: Vector,
  symbols: [u8],
  lanes: Int,
  row: Int,
) -> Bool {
  every k in 0..vector_size {
    lane = row * vector_size + k
    if lane < lanes {
      not @can_code(symbols, lanes)
        or after.at8(k) == @steps.next(before.at8(k), symbols.get(lane) else 0)
    } else {
      after.at8(k) == before.at8(k)
    }
  }
}

// Returns how many bits each of a row's coders sheds, and their next states.
inline fn Encoder.step(self, state: Vector, class: Vector, active: Vector) -> (Vector, Vector) {
  claim every k in 0..vector_size {
    active.at8(k) != 255
      or class.at8(k) >= @class_count
      or result.0.at8(k) == @steps.width(state.at8(k), class.at8(k))
        and result.1.at8(k) == @steps.next(state.at8(k), class.at8(k))
  }

  claim every k in 0..vector_size {
    active.at8(k) != 0 or result.0.at8(k) == 0 and result.1.at8(k) == state.at8(k)
  }

  (most, threshold) = (@steps.most_bits.look_up<1>(class), @steps.thresholds.look_up<1>(class))
  widths = of8(k => (most.at8(k) -% u8(state.at8(k) < threshold.at8(k))) & active.at8(k))

  start = @steps.starts.look_up<1>(class)
  next = @steps.next_states.look_up<4>(next_places(start, state, widths))
  (widths, choose(active, next, state))
}

inline fn next_places(start: Vector, state: Vector, widths: Vector) -> Vector {
  claim every k in 0..vector_size {
    widths.at8(k) > 8
      or result.at8(k)
        == start.at8(k) +% u8.wrap((states + Int(state.at8(k))) >> (widths.at8(k) & 15))
  }

  of8(k => start.at8(k) +% shifted_rank(state.at8(k), widths.at8(k)))
}

inline fn shifted_rank(state: u8, width: u8) -> u8 {
  claim width > 8 or result == u8.wrap((states + Int(state)) >> (width & 15))

  top_bits[width & 15] +% right8(state, width)
}

// 256 >> n, modulo 256.
const top_bits: [u8; 16] = [0, 128, 64, 32, 16, 8, 4, 2, 1, 0, 0, 0, 0, 0, 0, 0]

pub type Decoder { pub readonly steps: steps.Decoder }

pub fn Decoder.new(classes: [Class]) -> Decoder {
  require are_possible(classes)
  claim never panics
  claim result.steps == steps.Decoder(classes)

  Decoder { steps: steps.Decoder(classes) }
}

// Undoes Encoder.write, and repays its loan. It also writes up to max_lanes symbols past `count`.
pub fn Decoder.read(
  self,
  first_states: [u8],
  count: Count,
  edit stream: Stream,
  edit position: Position,
  edit symbols: [u8],
) {
  require 1 <= first_states.size <= max_lanes, symbols.size >= count + max_lanes
  require position.at == 0, stream.loan_size == 0

  claim never panics
  claim position.at <= max_lanes * count

  spec first = Coders.starting(first_states, (old position).unread((old stream).bytes()))
  spec repaid = first.after(@steps, first_states.size, count).repaid(first_states.size)
  claim symbols[..count] == first.symbols(@steps, first_states.size, count)
  claim repaid.has_overrun
    or position.unread(stream.bytes()) == repaid and stream.loan_size == first_states.size

  lanes = Lanes(first_states.size)
  var now = [u8(0); max_lanes]
  now[..lanes].copy_from(first_states)
  prove first == Coders { states: now, unread: position.unread(stream.bytes()) }
  (turns, rest) = (count / lanes, count % lanes)
  position = @take_turns(turns, lanes, stream, position, edit now, edit symbols)
  spec middle = first.after(@steps, lanes, turns * lanes)
  proof turns_model.turns_join(first, @steps, lanes, turns, rest)
  if rest > 0 {
    position = @take_turns(1, rest, stream, position, edit now, edit symbols[count - rest..])
    proof turns_model.one_turn(middle, @steps, lanes, rest)
    proof turns_model.one_turn(middle, @steps, rest, rest)
  }

  prove range_list(0, lanes).map(lane => first.after(@steps, lanes, count).state(lane))
    == now[..lanes]
  stream.repay(position, now[..lanes])
}

simd fn Decoder.take_turns(
  self,
  turns: Size,
  lanes: Lanes,
  stream: Stream,
  start: Position,
  edit now: [u8; max_lanes],
  edit symbols: [u8],
) -> Position {
  require (turns - 1) * lanes + max_lanes <= symbols.size, start.at + max_lanes * turns <= far_place
  claim never panics
  claim result.at <= start.at + max_lanes * turns

  spec first = Coders { states: old now, unread: start.unread(stream.bytes()) }
  claim symbols[..turns * lanes] == first.symbols(@steps, lanes, turns * lanes)
  claim first.after(@steps, lanes, turns * lanes)
    == Coders { states: now, unread: result.unread(stream.bytes()) }

  var place = start.detached(), current = load_rows(now)
  active = active_rows(lanes)
  for turn in 0..turns {
    invariant place.at <= start.at + max_lanes * turn and 0 <= turn * lanes <= symbols.size
    invariant symbols[..turn * lanes] == first.symbols(@steps, lanes, turn * lanes)
    invariant coders(current, place, stream.bytes()) == first.after(@steps, lanes, turn * lanes)

    proof turns_model.turns_join(first, @steps, lanes, turn, lanes)
    proof turns_model.one_turn(coders(current, place, stream.bytes()), @steps, lanes, lanes)
    @take_turn(
      lanes,
      active,
      stream,
      edit current,
      edit place,
      edit symbols[turn * lanes..turn * lanes + max_lanes],
    )
  }

  store_rows(current, edit now)
  place.detached()
}

inline fn Decoder.take_turn(
  self,
  lanes: Lanes,
  active: [Vector; rows],
  stream: Stream,
  edit current: [Vector; rows],
  edit place: Position,
  edit symbols: [u8],
) {
  proved require are_active(active, lanes), symbols.size == max_lanes

  spec first = coders(old current, old place, stream.bytes())
  claim place.at <= old place.at + max_lanes
  claim symbols[..lanes] == first.classes(@steps, lanes)
  claim coders(current, place, stream.bytes()) == first.turn(@steps, lanes)

  spec used = (lanes + vector_size - 1) / vector_size
  spec given = first.widths(@steps, lanes)
  for row in 0..rows {
    invariant place.at <= old place.at + vector_size * row
    invariant place.unread(stream.bytes()) == series.skip(first.unread, given, 1, 0, min(row, used))
    invariant every lane in 0..min(row * vector_size, lanes) {
      symbols[lane] == @steps.classes.get(first.state(lane))
    }

    invariant every r in 0..rows {
      every k in 0..vector_size {
        current[r].at8(k)
          == if r < row {
            first.next_state(@steps, lanes, r * vector_size + k)
          } else {
            first.state(r * vector_size + k)
          }
      }
    }

    if row * vector_size >= lanes { continue }
    state = current[row]
    widths = choose(active[row], @steps.widths.look_up<4>(state), Vector {})
    proof same_lanes(widths, row_of(given, row, 1), 1)
    fields = place.read<1>(stream, widths)
    prove every k in 0..vector_size {
      fields.at8(k) == series.field_at(first.unread, given, 1, row * vector_size + k)
    }

    next = @steps.bases.look_up<4>(state).plus<1>(fields)
    prove every k in 0..vector_size {
      next.at8(k) == @steps.bases.get(state.at8(k)) +% fields.at8(k)
    } by {
      prove next.lane(k, 1) == next.at8(k)
    }

    @steps.classes.look_up<4>(state).store(edit symbols, row * vector_size)
    current[row] = choose(active[row], next, state)
  }

  prove every lane in 0..max_lanes {
    lanes_of(current)[lane] == first.next_state(@steps, lanes, lane)
  } by {
    (row, k) = (lane / vector_size, lane % vector_size)
    prove current[row].at8(k) == first.next_state(@steps, lanes, row * vector_size + k)
  }

  prove lanes_of(current) == first.turn(@steps, lanes).states
}

spec fn lanes_of(current: [Vector; rows]) -> List<u8> {
  range_list(0, max_lanes).map(lane => if 0 <= lane < max_lanes {
    current[lane / vector_size].at8(lane % vector_size)
  } else {
    0
  })
}

spec fn coders(current: [Vector; rows], place: Position, bytes: [u8]) -> Coders {
  Coders { states: lanes_of(current), unread: place.unread(bytes) }
}

inline fn load_rows(bytes: [u8; max_lanes]) -> [Vector; rows] {
  claim lanes_of(result) == bytes

  var loaded = [Vector {}; rows]
  for row in 0..rows { loaded[row] = Vector.load(bytes, row * vector_size) }
  loaded
}

inline fn store_rows(current: [Vector; rows], edit bytes: [u8; max_lanes]) {
  claim lanes_of(current) == bytes

  for row in 0..rows { current[row].store(edit bytes, row * vector_size) }
}

spec fn are_active(active: [Vector; rows], lanes: Int) -> Bool {
  every row in 0..rows { is_active(active[row], row, lanes) }
}

spec fn is_active(mask: Vector, row: Int, lanes: Int) -> Bool {
  every k in 0..vector_size {
    mask.at8(k) == if row * vector_size + k < lanes { 255 } else { 0 }
  }
}

// Has all ones in the first `lanes` bytes, and zeros in the rest.
inline fn active_rows(lanes: Lanes) -> [Vector; rows] {
  claim are_active(result, lanes)

  var active = [Vector {}; rows]
  last = u8(lanes - 1)
  for row in 0..rows {
    active[row] = of8(k => if u8(row * vector_size + k) <= last { 255 } else { 0 })
  }

  active
}

inline fn choose(mask: Vector, ones: Vector, zeros: Vector) -> Vector {
  claim every k in 0..vector_size { mask.at8(k) != 255 or result.at8(k) == ones.at8(k) }
  claim every k in 0..vector_size { mask.at8(k) != 0 or result.at8(k) == zeros.at8(k) }

  of8(k => (ones.at8(k) & mask.at8(k)) | (zeros.at8(k) & ~mask.at8(k)))
}
