// Writes numbers as offsets from the starts of their bins, in as many bits as each bin's span
// needs.

import ./cost { Width }
import ./fields { Position, Stream, Writer, far_place }
import ./keys { KeySize, largest }
import ./packing { fit }
import ./ranges { Range, max_ranges }
import ./series { row_of, width_at }
import ./tables { Table, index_size }
import ./unread as model { Unread }
import ./vectors {
  Vector, number_at, of16, of32, of64, of8, same_lanes, same_numbers, sum_in, vector_size,
}

// Numbers are coded this many at a time, so that they stay in the nearest cache between the passes.
pub const batch_size = 1024

// What the format keeps of a bin.
pub data Bin { low: u64, width: Width }

pub fn Bin.of_range(range: Range) -> Bin {
  Bin { low: range.low, width: (range.high - range.low).bit_width() }
}

pub spec fn widths_of(chosen: [Bin]) -> List<u8> { chosen.map(bin => u8(bin.width)) }

// The number at this index, if the next series has an offset for each of the chosen bins.
pub spec fn number_in(unread: Unread, chosen: [Bin], size: KeySize, index: Int) -> u64 {
  low = if 0 <= index < chosen.size { chosen[index].low & largest(size) } else { 0 }
  sum_in(low, series.field_at(unread, widths_of(chosen), size, index), size)
}

// Whether that series gives these packed numbers.
pub spec fn gives(unread: Unread, chosen: [Bin], size: KeySize, numbers: [u8]) -> Bool {
  every i in 0..chosen.size {
    number_at(numbers, i, size) == number_in(unread, chosen, size, i)
  }
}

// Bins that have one number each give it without reading anything.
proof fn needs_no_offsets(unread: Unread, chosen: [Bin], size: KeySize) {
  require (every bin in chosen { bin.width == 0 }), every k in 0..8 { unread.counts.at64(k) < 64 }

  claim series.after(unread, widths_of(chosen), size) == unread
  claim every i, bin in chosen {
    number_in(unread, chosen, size, i) == bin.low & largest(size)
  }

  series.reads_nothing(
    unread,
    widths_of(chosen),
    size,
    (chosen.size + vector_size - 1) / vector_size * size,
  )
  prove every i, bin in chosen {
    number_in(unread, chosen, size, i) == bin.low & largest(size)
  } by {
    series.reads_nothing(unread, widths_of(chosen), size, i / (vector_size / size))
    prove sum_in(bin.low & largest(size), 0, size) == bin.low & largest(size)
  }
}

// A set of bins, for numbers that are packed in `size` bytes each.
pub type Bins {
  pub readonly size: KeySize,
  pub readonly widest: Width,
  pub readonly all: ProofOnly<List<Bin>>,
  lows: Table,
  widths: Table,
}
  claim @lows.entry_size == @size and @widths.entry_size == 1
  claim @lows.count == @all.size and @widths.count == @all.size
  claim every i, bin in @all {
    @lows.entry(i) == bin.low & largest(@size)
      and @widths.entry(i) == bin.width
      and bin.width <= @widest
  }

// How many bytes each of their labels takes.
pub fn Bins.label_size(self) -> Int {
  claim result == index_size(@all.size)

  index_size(@lows.count)
}

// Whether each of the first `count` labels names a bin.
pub spec fn Bins.are_named_by(self, labels: [u8], count: Int) -> Bool {
  every i in 0..count { number_at(labels, i, index_size(@all.size)) < @all.size }
}

// The bins that they name.
pub spec fn Bins.named_by(self, labels: [u8], count: Size) -> List<Bin> {
  range_list(0, count)
    .map(i => @all.get(Int(number_at(labels, i, index_size(@all.size))))
      else Bin { low: 0, width: 0 })
}

pub fn Bins.new(bins: [Bin], size: KeySize) -> Bins {
  require bins.size <= max_ranges
  claim never panics
  claim result.size == size and result.all == bins
  claim result.widest == 0 or any bin in bins { bin.width == result.widest }

  var widest: Width = 0
  for bin in bins { widest = max(widest, bin.width) }
  lows = Table(bins.map(bin => bin.low), size)
  Bins {
    size,
    widest,
    all: proof_only(bins),
    lows,
    widths: Table(bins.map(bin => u64(bin.width)), 1),
  }
}

// Writes the offsets of the first `count` numbers, whose bins are named by the labels. Both slices
// have to reach a multiple of 64 items, and the labels' padding has to name bins too.
pub fn Bins.write(
  self,
  labels: [u8],
  numbers: [u8],
  count: Size,
  edit room: Room,
  edit writer: Writer,
) {
  require count <= batch_size, @widest <= 8 * @size

  // A reader gets the numbers, and is then left with what had been written before them.
  spec chosen = @named_by(labels, count)
  claim if (old writer).can_write() and @are_named_by(labels, count) {
    writer.can_write()
      and gives(writer.unread(), chosen, @size, numbers)
      and series.after(writer.unread(), widths_of(chosen), @size) == (old writer).unread()
  }

  writer.make_room(count * @widest)
  padded = count.round_up(vector_size)
  @lows.look_up(labels, padded, edit room.lows)
  @look_up_widths(labels, count, edit room.widths)
  room.lows[count * @size..padded * @size].copy_from(numbers[count * @size..padded * @size])

  (used, lows, widths) =
    (numbers[..padded * @size], room.lows[..padded * @size], room.widths[..padded])
  proof same_numbers(used, 0, numbers, 0, padded, @size)
  spec given = widths_of(chosen)
  did_fit = match @size {
    1 => write_offsets<1>(
      used,
      lows,
      widths,
      edit writer.bytes,
      edit writer.position,
      proof_only(given),
    )
    2 => write_offsets<2>(
      used,
      lows,
      widths,
      edit writer.bytes,
      edit writer.position,
      proof_only(given),
    )
    4 => write_offsets<4>(
      used,
      lows,
      widths,
      edit writer.bytes,
      edit writer.position,
      proof_only(given),
    )
    else => write_offsets<8>(
      used,
      lows,
      widths,
      edit writer.bytes,
      edit writer.position,
      proof_only(given),
    )
  }

  if not did_fit { panic("a number is in the bin that it's labeled with") }
  prove if @are_named_by(labels, count) { is_padded(widths, given, @size) }
  prove every i in 0..count {
    if @are_named_by(labels, count) { number_at(lows, i, @size) == chosen[i].low & largest(@size) }
  }
}

// Undoes `write`. The padding becomes the lows of its bins.
pub fn Bins.read(
  self,
  labels: [u8],
  count: Size,
  stream: Stream,
  edit position: Position,
  edit room: Room,
  edit numbers: [u8],
) {
  require count <= batch_size
  require labels.size >= count.round_up(vector_size) * @label_size()
  require numbers.size >= count.round_up(vector_size) * @size, position.at <= far_place

  claim never panics
  claim position.at <= old position.at + 8 * batch_size

  spec chosen = @named_by(labels, count)
  spec before = (old position).unread(stream.bytes())
  claim if @are_named_by(labels, count) and @widest <= 8 * @size {
    gives(before, chosen, @size, numbers)
      and position.unread(stream.bytes()) == series.after(before, widths_of(chosen), @size)
  }

  padded = count.round_up(vector_size)
  @lows.look_up(labels, padded, edit numbers)
  spec given = widths_of(chosen)
  spec lows = numbers
  prove every i in 0..count {
    if @are_named_by(labels, count) { number_at(lows, i, @size) == chosen[i].low & largest(@size) }
  }

  if @widest == 0 {
    proof needs_no_offsets(before, chosen, @size)
    return
  }

  @look_up_widths(labels, count, edit room.widths)
  widths = room.widths[..padded]
  edit used = numbers[..padded * @size]
  proof same_numbers(used, 0, lows, 0, padded, @size)
  position = match @size {
    1 => add_offsets<1>(edit used, widths, stream, position, proof_only(given))
    2 => add_offsets<2>(edit used, widths, stream, position, proof_only(given))
    4 => add_offsets<4>(edit used, widths, stream, position, proof_only(given))
    else => add_offsets<8>(edit used, widths, stream, position, proof_only(given))
  }

  proof same_numbers(numbers[..padded * @size], 0, numbers, 0, padded, @size)
  prove if @are_named_by(labels, count) and @widest <= 8 * @size { is_padded(widths, given, @size) }
}

// Scratch space for a batch.
pub type Room { lows: List<u8>, widths: [u8; batch_size] }

pub fn Room.new(low_bytes: Size) -> Room {
  Room { lows: List.filled(low_bytes, 0), widths: [0; batch_size] }
}

fn Bins.look_up_widths(self, labels: [u8], count: Size, edit widths: [u8; batch_size]) {
  claim count <= batch_size and every i in 0..count.round_up(vector_size) {
    if @are_named_by(labels, count) {
      widths[i] == width_at(widths_of(@named_by(labels, count)), i) and widths[i] <= @widest
    }
  }

  padded = count.round_up(vector_size)
  @widths.look_up(labels, padded, edit widths)
  prove every i in 0..count {
    if @are_named_by(labels, count) { number_at(widths, i, 1) == @named_by(labels, count)[i].width }
  }

  widths[count..padded].fill(0)
}

// Whether the widths are those that were given, then zeros up to a multiple of 64, and fit a lane.
spec fn is_padded(widths: [u8], given: [u8], size: Int) -> Bool {
  widths.size == (given.size + vector_size - 1) / vector_size * vector_size
    and every i, width in widths { width == width_at(given, i) and width <= 8 * size }
}

// Returns false if an offset was too wide for its bin.
simd fn write_offsets<size>(
  numbers: [u8],
  lows: [u8],
  widths: [u8],
  edit bytes: [u8],
  edit position: Position,
  given: ProofOnly<List<u8>>,
) -> Bool {
  require lows.size == numbers.size, size * widths.size == numbers.size

  spec is_fair = (old position).can_write(old bytes) and is_padded(widths, given, size)
  spec before = (old position).unread(old bytes)
  claim if result and is_fair {
    position.can_write(bytes)
      and series.after(position.unread(bytes), given, size) == before
      and every i in 0..widths.size {
        number_at(numbers, i, size) == sum_in(
          number_at(lows, i, size),
          series.field_at(position.unread(bytes), given, size, i),
          size,
        )
      }
  }

  rows = numbers.size / vector_size
  var place = position.detached(), excess = Vector {}
  for row in reverse 0..rows {
    invariant if is_fair and is_zero(excess) {
      place.can_write(bytes)
        and series.skip(place.unread(bytes), given, size, row, rows) == before
        and every r in row..rows {
          adds_up(
            numbers,
            lows,
            series.fields_of(place.unread(bytes), given, size, row, r),
            r,
            size,
          )
        }
    }

    offsets = offsets_in<size>(numbers, lows, row)
    row_widths = widen<size>(widths, row, given)
    excess = with_excess(excess, offsets, row_widths, size)
    place.write<size>(edit bytes, offsets, row_widths)
    prove every r in row + 1..=rows {
      series.skip(place.unread(bytes), given, size, row, r) == series.skip(
        place.unread(bytes).after(row_of(given, row, size), size),
        given,
        size,
        row + 1,
        r,
      )
    } by {
      series.skips_first_row(place.unread(bytes), given, size, row, r)
    }
  }

  position = place.detached()
  prove every i in 0..widths.size {
    if is_fair and is_zero(excess) {
      number_at(numbers, i, size) == sum_in(
        number_at(lows, i, size),
        series.field_at(position.unread(bytes), given, size, i),
        size,
      )
    }
  } by {
    spec r = i / (vector_size / size)
    prove adds_up(
      numbers,
      lows,
      series.fields_of(position.unread(bytes), given, size, 0, r),
      r,
      size,
    )
  }

  excess == Vector {}
}

spec fn is_zero(words: Vector) -> Bool {
  every k in 0..8 { words.at64(k) == 0 }
}

// Whether a row of the numbers is its lows plus these offsets.
spec fn adds_up(numbers: [u8], lows: [u8], offsets: Vector, row: Int, size: KeySize) -> Bool {
  lanes = vector_size / size
  every i in row * lanes..(row + 1) * lanes {
    number_at(numbers, i, size)
      == sum_in(number_at(lows, i, size), offsets.lane(i - row * lanes, size), size)
  }
}

inline fn offsets_in<size>(numbers: [u8], lows: [u8], row: Int) -> Vector {
  claim adds_up(numbers, lows, result, row, size)

  (number, low) = (Vector.load(numbers, row * vector_size), Vector.load(lows, row * vector_size))
  number.minus<size>(low)
}

// Adds any bits of the offsets that are beyond their widths.
inline fn with_excess(excess: Vector, offsets: Vector, widths: Vector, size: KeySize) -> Vector {
  claim if is_zero(result) {
    is_zero(excess)
      and if every k in 0..vector_size / size { widths.lane(k, size) <= 8 * size } {
        fit(offsets, widths, size)
      }
  }

  kept = offsets.low_bits(widths, size)
  more = of64(k => excess.at64(k) | (offsets.at64(k) ^ kept.at64(k)))
  prove every k in 0..8 {
    more.at64(k) == excess.at64(k) | (offsets.at64(k) ^ kept.at64(k))
  }

  prove if is_zero(more) { offsets == kept } by { same_lanes(offsets, kept, 8) }
  more
}

simd fn add_offsets<size>(
  edit numbers: [u8],
  widths: [u8],
  stream: Stream,
  start: Position,
  given: ProofOnly<List<u8>>,
) -> Position {
  require size * widths.size == numbers.size

  spec before = start.unread(stream.bytes())
  claim result.at <= start.at + numbers.size
  claim if is_padded(widths, given, size) {
    result.unread(stream.bytes()) == series.after(before, given, size)
      and every i in 0..widths.size {
        number_at(numbers, i, size)
          == sum_in(number_at(old numbers, i, size), series.field_at(before, given, size, i), size)
      }
  }

  spec lanes = vector_size / size
  var place = start.detached()
  for row in 0..numbers.size / vector_size {
    invariant place.at <= start.at + row * vector_size
    invariant every i in row * vector_size..numbers.size { numbers[i] == (old numbers)[i] }
    invariant if is_padded(widths, given, size) {
      place.unread(stream.bytes()) == series.skip(before, given, size, 0, row)
        and every i in 0..row * lanes {
          number_at(numbers, i, size) == sum_in(
            number_at(old numbers, i, size),
            series.field_at(before, given, size, i),
            size,
          )
        }
    }

    offsets = place.read<size>(stream, widen<size>(widths, row, given))
    prove if is_padded(widths, given, size) {
      offsets == series.fields_of(before, given, size, 0, row)
    }

    // The format says that this sum wraps, though an encoder's never does.
    spec earlier = numbers
    lows = Vector.load(numbers, row * vector_size)
    sums = lows.plus<size>(offsets)
    sums.store(edit numbers, row * vector_size)
    proof same_numbers(numbers, 0, earlier, 0, row * lanes, size)
    proof same_numbers(old numbers, row * lanes, lows.bytes, 0, lanes, size)
    proof same_numbers(numbers, row * lanes, sums.bytes, 0, lanes, size)
  }

  place.detached()
}

// Puts each of a row's widths in a lane.
inline fn widen<size>(widths: [u8], row: Int, given: ProofOnly<List<u8>>) -> Vector {
  claim if is_padded(widths, given, size) {
    result == row_of(given, row, size)
      and every k in 0..vector_size / size { result.lane(k, size) <= 8 * size }
  }

  bytes = widths.chunk(row, vector_size / size)
  wide = if size == 1 {
    of8(k => bytes[k])
  } else if size == 2 {
    of16(k => bytes[k])
  } else if size == 4 {
    of32(k => bytes[k])
  } else {
    of64(k => bytes[k])
  }

  prove every k in 0..vector_size / size {
    wide.lane(k, size) == widths[row * (vector_size / size) + k]
  }

  prove if is_padded(widths, given, size) { wide == row_of(given, row, size) } by {
    same_lanes(wide, row_of(given, row, size), size)
  }

  wide
}
