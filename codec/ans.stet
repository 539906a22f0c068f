// Entropy-codes classes by tabled asymmetric numeral systems (tANS). FORMAT.md has the details.
//
// Up to 256 coders run side by side, each in one byte of a vector. The encoder's first states could
// be anything, so they carry bytes that it borrows from the stream, and the coders cost no space.

import ./classes { Class, are_possible }
import ./fields { Position, Stream, Writer, far_place, max_loan }
import ./ranges { Count }
import ./steps
import ./vectors { Vector, of8, right8, vector_size }

pub const max_lanes = max_loan
const rows = max_lanes / vector_size

pub type Lanes = Int where 1 <= it <= max_lanes

pub type Encoder { steps: steps.Encoder }

pub fn Encoder.new(classes: [Class]) -> Encoder { Encoder { steps: steps.Encoder(classes) } }

// Writes the first `count` symbols, and returns the decoder's first states. There have to be
// max_lanes more symbols after those, which are ignored.
pub fn Encoder.write(
  self,
  symbols: [u8],
  count: Size,
  lanes: Lanes,
  edit writer: Writer,
) -> List<u8> {
  require symbols.size >= count + max_lanes

  var now = writer.lend(lanes)
  (turns, rest) = (count / lanes, count % lanes)
  if rest > 0 {
    @take_turns(symbols[count - rest..], 1, rest, edit now, edit writer)
  }

  // Room is made for the worst case, so the turns go in groups.
  for group in reverse 0..turns.ceil_div(32) {
    @take_turns(
      symbols[32 * group * lanes..],
      min(32, turns - 32 * group),
      lanes,
      edit now,
      edit writer,
    )
  }

  now[..lanes]
}

simd fn Encoder.take_turns(
  self,
  symbols: [u8],
  turns: Size,
  lanes: Lanes,
  edit now: [u8; max_lanes],
  edit writer: Writer,
) {
  writer.make_room(8 * turns * lanes)
  var place = writer.position.detached(), current = load_rows(now)
  edit bytes = writer.bytes[..]
  active = active_rows(lanes)
  for turn in reverse 0..turns {
    window = symbols[turn * lanes..turn * lanes + max_lanes]
    for row in reverse 0..rows {
      if row * vector_size >= lanes { continue }
      (state, class) = (current[row], Vector.load(window, row * vector_size))
      (most, threshold) = (@steps.most_bits.look_up<1>(class), @steps.thresholds.look_up<1>(class))
      widths = of8(k => (most.at8(k) -% u8(state.at8(k) < threshold.at8(k))) & active[row].at8(k))
      place.write<1>(edit bytes, state.low_bits(widths, 1), widths)

      start = @steps.starts.look_up<1>(class)
      next = @steps.next_states.look_up<4>(of8(k => {
        shifted_top = top_bits[widths.at8(k) & 15]
        start.at8(k) +% shifted_top +% right8(state.at8(k), widths.at8(k))
      }))

      current[row] = choose(active[row], next, state)
    }
  }

  writer.position = place.detached()
  for row in 0..rows { current[row].store(edit now, row * vector_size) }
}

// 256 >> n, modulo 256.
const top_bits: [u8; 16] = [0, 128, 64, 32, 16, 8, 4, 2, 1, 0, 0, 0, 0, 0, 0, 0]

pub type Decoder { steps: steps.Decoder }

pub fn Decoder.new(classes: [Class]) -> Decoder {
  require are_possible(classes)
  claim never panics

  Decoder { steps: steps.Decoder(classes) }
}

// Undoes Encoder.write, and repays its loan. It also writes up to max_lanes symbols past `count`.
pub fn Decoder.read(
  self,
  first_states: [u8],
  count: Count,
  edit stream: Stream,
  edit position: Position,
  edit symbols: [u8],
) {
  require 1 <= first_states.size <= max_lanes, symbols.size >= count + max_lanes
  require position.at == 0, stream.loan_size == 0

  claim never panics
  claim position.at <= max_lanes * count

  lanes = Lanes(first_states.size)
  var now = [u8(0); max_lanes]
  now[..lanes].copy_from(first_states)
  (turns, rest) = (count / lanes, count % lanes)
  position = @take_turns(turns, lanes, stream, position, edit now, edit symbols)
  if rest > 0 {
    position = @take_turns(1, rest, stream, position, edit now, edit symbols[count - rest..])
  }

  stream.repay(position, now[..lanes])
}

simd fn Decoder.take_turns(
  self,
  turns: Size,
  lanes: Lanes,
  stream: Stream,
  start: Position,
  edit now: [u8; max_lanes],
  edit symbols: [u8],
) -> Position {
  require (turns - 1) * lanes + max_lanes <= symbols.size, start.at + max_lanes * turns <= far_place
  claim never panics
  claim result.at <= start.at + max_lanes * turns

  var place = start.detached(), current = load_rows(now)
  active = active_rows(lanes)
  for turn in 0..turns {
    invariant place.at <= start.at + max_lanes * turn

    edit window = symbols[turn * lanes..turn * lanes + max_lanes]
    for row in 0..rows {
      invariant place.at <= start.at + max_lanes * turn + vector_size * row

      if row * vector_size >= lanes { break }
      state = current[row]
      widths = choose(active[row], @steps.widths.look_up<4>(state), Vector {})
      next = @steps.bases.look_up<4>(state).plus<1>(place.read<1>(stream, widths))
      @steps.classes.look_up<4>(state).store(edit window, row * vector_size)
      current[row] = choose(active[row], next, state)
    }
  }

  for row in 0..rows { current[row].store(edit now, row * vector_size) }
  place.detached()
}

inline fn load_rows(bytes: [u8; max_lanes]) -> [Vector; rows] {
  var loaded = [Vector {}; rows]
  for row in 0..rows { loaded[row] = Vector.load(bytes, row * vector_size) }
  loaded
}

// Has all ones in the first `lanes` bytes, and zeros in the rest.
inline fn active_rows(lanes: Lanes) -> [Vector; rows] {
  var active = [Vector {}; rows]
  last = u8(lanes - 1)
  for row in 0..rows {
    active[row] = of8(k => if u8(row * vector_size + k) <= last { 255 } else { 0 })
  }

  active
}

inline fn choose(mask: Vector, ones: Vector, zeros: Vector) -> Vector {
  of8(k => (ones.at8(k) & mask.at8(k)) | (zeros.at8(k) & ~mask.at8(k)))
}
