// Writes numbers as offsets from the starts of their bins, in as many bits as each bin's span
// needs.

import ./cost { Width }
import ./fields { Position, Stream, Writer, far_place }
import ./keys { KeySize }
import ./ranges { Range, max_ranges }
import ./tables { Table, index_size }
import ./vectors { Vector, of16, of32, of64, of8, left16, left32, left64, vector_size }

// Numbers are coded this many at a time, so that they stay in the nearest cache between the passes.
pub const batch_size = 1024

// What the format keeps of a bin.
pub data Bin { low: u64, width: Width }

pub fn Bin.of_range(range: Range) -> Bin {
  Bin { low: range.low, width: (range.high - range.low).bit_width() }
}

// A set of bins, for numbers that are packed in `size` bytes each.
pub type Bins { pub readonly size: KeySize, pub readonly widest: Width, lows: Table, widths: Table }
  claim @lows.entry_size == @size and @widths.entry_size == 1 and @widths.count == @lows.count

// How many bytes each of their labels takes.
pub fn Bins.label_size(self) -> Int { index_size(@lows.count) }

pub fn Bins.new(bins: [Bin], size: KeySize) -> Bins {
  require bins.size <= max_ranges
  claim never panics
  claim result.size == size and result.label_size() == index_size(bins.size)

  var widest: Width = 0
  for bin in bins { widest = max(widest, bin.width) }
  lows = Table(bins.map(bin => bin.low), size)
  Bins { size, widest, lows, widths: Table(bins.map(bin => u64(bin.width)), 1) }
}

// Writes the offsets of the first `count` numbers, whose bins are named by the labels. Both slices
// have to reach a multiple of 64 items, and the labels' padding has to name bins too.
pub fn Bins.write(
  self,
  labels: [u8],
  numbers: [u8],
  count: Size,
  edit room: Room,
  edit writer: Writer,
) {
  require count <= batch_size

  writer.make_room(count * @widest)
  padded = count.round_up(vector_size)
  @lows.look_up(labels, padded, edit room.lows)
  @look_up_widths(labels, count, edit room)
  room.lows[count * @size..padded * @size].copy_from(numbers[count * @size..padded * @size])

  (used, lows, widths) =
    (numbers[..padded * @size], room.lows[..padded * @size], room.widths[..padded])
  did_fit = match @size {
    1 => write_offsets<1>(used, lows, widths, edit writer.bytes, edit writer.position)
    2 => write_offsets<2>(used, lows, widths, edit writer.bytes, edit writer.position)
    4 => write_offsets<4>(used, lows, widths, edit writer.bytes, edit writer.position)
    else => write_offsets<8>(used, lows, widths, edit writer.bytes, edit writer.position)
  }

  if not did_fit { panic("a number is in the bin that it's labeled with") }
}

// Undoes `write`. The padding becomes the lows of its bins.
pub fn Bins.read(
  self,
  labels: [u8],
  count: Size,
  stream: Stream,
  edit position: Position,
  edit room: Room,
  edit numbers: [u8],
) {
  require count <= batch_size
  require labels.size >= count.round_up(vector_size) * @label_size()
  require numbers.size >= count.round_up(vector_size) * @size, position.at <= far_place

  claim never panics
  claim position.at <= old position.at + 8 * batch_size

  padded = count.round_up(vector_size)
  @lows.look_up(labels, padded, edit numbers)
  if @widest == 0 { return }

  @look_up_widths(labels, count, edit room)
  edit used = numbers[..padded * @size]
  position = match @size {
    1 => add_offsets<1>(edit used, room.widths[..padded], stream, position)
    2 => add_offsets<2>(edit used, room.widths[..padded], stream, position)
    4 => add_offsets<4>(edit used, room.widths[..padded], stream, position)
    else => add_offsets<8>(edit used, room.widths[..padded], stream, position)
  }
}

// Scratch space for a batch.
pub type Room { lows: List<u8>, widths: [u8; batch_size] }

pub fn Room.new(low_bytes: Size) -> Room {
  Room { lows: List.filled(low_bytes, 0), widths: [0; batch_size] }
}

fn Bins.look_up_widths(self, labels: [u8], count: Size, edit room: Room) {
  padded = count.round_up(vector_size)
  @widths.look_up(labels, padded, edit room.widths)
  room.widths[count..padded].fill(0)
}

// Returns false if an offset was too wide for its bin.
simd fn write_offsets<size>(
  numbers: [u8],
  lows: [u8],
  widths: [u8],
  edit bytes: [u8],
  edit position: Position,
) -> Bool {
  require lows.size == numbers.size, size * widths.size == numbers.size

  var place = position.detached(), excess = Vector {}
  for row in reverse 0..numbers.size / vector_size {
    (number, low) = (Vector.load(numbers, row * vector_size), Vector.load(lows, row * vector_size))
    offsets = number.minus<size>(low)
    row_widths = widen<size>(widths.chunk(row, vector_size / size))
    kept = offsets.low_bits(row_widths, size)
    excess = of64(k => excess.at64(k) | (offsets.at64(k) ^ kept.at64(k)))
    place.write<size>(edit bytes, offsets, row_widths)
  }

  position = place.detached()
  excess == Vector {}
}

simd fn add_offsets<size>(
  edit numbers: [u8],
  widths: [u8],
  stream: Stream,
  start: Position,
) -> Position {
  require size * widths.size == numbers.size
  claim result.at <= start.at + numbers.size

  var place = start.detached()
  for row in 0..numbers.size / vector_size {
    invariant place.at <= start.at + row * vector_size

    offsets = place.read<size>(stream, widen<size>(widths.chunk(row, vector_size / size)))

    // The format says that this sum wraps, though an encoder's never does.
    Vector.load(numbers, row * vector_size).plus<size>(offsets)
      .store(edit numbers, row * vector_size)
  }

  place.detached()
}

inline fn widen<size>(bytes: [u8]) -> Vector {
  if size == 1 {
    of8(k => bytes[k])
  } else if size == 2 {
    of16(k => bytes[k])
  } else if size == 4 {
    of32(k => bytes[k])
  } else {
    of64(k => bytes[k])
  }
}
