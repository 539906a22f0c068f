// Decodes a chunk in version 1 of the format, which is no longer written. FORMAT.md has the layout.

import cursor { Cursor }
import ../chunk { Malformed }
import ../columns
import ../cost { Width }
import ../keys { Kind }
import ../output { Output }
import ../ranges { Count }
import ./ans
import ./offsets { Bin }
import ./weights { Weights, max_states_per_value }

// A bin's entry has its lowest key, a byte for its width and two for its weight.
inline fn entry_size(kind: Kind) -> Int { kind.size + 3 }

// A chunk whose parts have been found, but not decoded.
pub type Chunk {
  at: Size,
  pub readonly kind: Kind,
  pub readonly count: Count,
  entries: [u8],
  label_stream: [u8],
  offset_stream: [u8],
}

pub fn Chunk.read(edit input: Cursor, kind: Kind) -> Chunk fails Malformed {
  claim never panics
  claim if succeeds {
    result.kind == kind and result.count > 0 and input.remaining() < (old input).remaining()
  }

  at = input.position()
  chunk = {
    count = Count.of(input.le32()) else fail Malformed { at }
    entries = input.bytes(Int(input.le16()) * entry_size(kind))
    label_stream = input.bytes(input.le32())
    offset_stream = input.bytes(input.le32())
    Chunk { at, kind, count, entries, label_stream, offset_stream }
  } catch cursor.Error(_) {
    fail Malformed { at }
  }

  if chunk.count == 0 { fail Malformed { at } }
  chunk
}

pub fn Chunk.bin_count(self) -> Size { @entries.size / entry_size(@kind) }

// Returns the key of one of the chunk's numbers.
pub fn Chunk.any_key(self) -> u64 fails Malformed {
  claim never panics

  var reader = @open(), labels = [u16(0); ans.lanes], first = [u64(0); 1]
  reader.read(edit labels, edit first)
  first[0] & keys.all_ones(@kind)
}

// Keys are decoded this many at a time, so that they stay in the nearest cache between the passes.
const batch_size = 512

// Fills `out` with the chunk's numbers. If this fails, what's in `out` means nothing.
pub fn Chunk.decode<O: Output>(self, to: O, edit out: [O.Item]) fails Malformed {
  require to.key_size() == @kind.size, out.size == @count * to.stride()
  claim never panics

  var reader = @open(), labels = [u16(0); batch_size], batch = [u64(0); batch_size]
  var packed = [u8(0); 8 * batch_size]
  for start in 0..@count by batch_size {
    invariant reader.labels.position <= 64 + 16 * start and reader.offsets.position <= 64 * start

    size = min(batch_size, @count - start)
    reader.read(edit labels[..size.round_up(ans.lanes)], edit batch[..size])
    columns.pack(batch[..size], @kind.size, edit packed[..size * @kind.size])
    to.put_at(start, packed[..size * @kind.size], edit out)
  }

  if not reader.is_finished() { fail Malformed { at: @at } }
}

// A chunk's two streams, and how far each has been read.
type Reader {
  label_stream: [u8],
  offset_stream: [u8],
  labels: ans.Decoder,
  offsets: offsets.Reader,
}
  claim @labels.symbol_count == @offsets.bins.size

inline fn Chunk.open(self) -> Reader fails Malformed {
  (bins, weights) = @read_entries() else fail Malformed { at: @at }
  Reader {
    label_stream: @label_stream,
    offset_stream: @offset_stream,
    labels: ans.Decoder(weights, @label_stream),
    offsets: offsets.Reader(bins),
  }
}

// Fills `found` with the next keys. `labels` is room for theirs, in whole turns of the lanes.
inline fn Reader.read(edit self, edit labels: [u16], edit found: [u64]) {
  @labels.read(@label_stream, edit labels)
  @offsets.read(@offset_stream, labels[..found.size], edit found)
}

inline fn Reader.is_finished(self) -> Bool {
  @labels.is_finished(@label_stream) and @offsets.is_finished(@offset_stream)
}

fn Chunk.read_entries(self) -> (List<Bin>, Weights)? {
  claim never panics
  claim if result is some((bins, weights)) { bins.size == weights.of_symbol.size }

  key_size = @kind.size
  var bins = List<Bin>(), of_symbol = List<u16>()
  for i in 0..@bin_count() {
    entry = @entries.chunk(i, entry_size(@kind))
    width = entry[key_size]
    if width > 8 * key_size { return none }
    bins.push(Bin(entry[..key_size].load_le64_padded(), Width(width)))
    of_symbol.push(entry.load_le16(key_size + 1))
  }

  weights = try Weights.checked(of_symbol)
  if 1 << weights.state_bits > max_states_per_value * @count { return none }
  (bins, weights)
}
