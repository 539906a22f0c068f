// Decodes a chunk in version 1 of the format, which is no longer written. FORMAT.md has the layout.

import cursor { Cursor }
import ../chunk { Malformed }
import ../cost { Width }
import ../keys { KeySize, Kind }
import ../output { Output }
import ../ranges { Count }
import ./ans
import ./offsets { Bin }
import ./weights { Weights, max_states_per_value }

// A bin's entry has its lowest key, a byte for its width and two for its weight.
inline fn entry_size(kind: Kind) -> Int { kind.size + 3 }

// A chunk whose parts have been found, but not decoded.
pub type Chunk {
  at: Size,
  pub readonly kind: Kind,
  pub readonly count: Count,
  entries: [u8],
  label_stream: [u8],
  offset_stream: [u8],
}

pub fn Chunk.read(edit input: Cursor, kind: Kind) -> Chunk fails Malformed {
  claim never panics
  claim if succeeds {
    result.kind == kind and result.count > 0 and input.remaining() < (old input).remaining()
  }

  at = input.position()
  chunk = {
    count = Count.of(input.le32()) else fail Malformed { at }
    entries = input.bytes(Int(input.le16()) * entry_size(kind))
    label_stream = input.bytes(input.le32())
    offset_stream = input.bytes(input.le32())
    Chunk { at, kind, count, entries, label_stream, offset_stream }
  } catch cursor.Error(_) {
    fail Malformed { at }
  }

  if chunk.count == 0 { fail Malformed { at } }
  chunk
}

pub fn Chunk.bin_count(self) -> Size { @entries.size / entry_size(@kind) }

// Returns the key of one of the chunk's numbers.
pub fn Chunk.any_key(self) -> u64 fails Malformed {
  claim never panics

  (bins, weights) = @read_entries() else fail Malformed { at: @at }
  var decoder = ans.Decoder(weights, @label_stream), reader = offsets.Reader(bins)
  var labels = [u16(0); ans.lanes], first = [u64(0); 1]
  decoder.read(@label_stream, edit labels)
  reader.read(@offset_stream, labels[..1], edit first)
  first[0] & keys.all_ones(@kind)
}

// Keys are decoded this many at a time, so that they stay in the nearest cache between the passes.
const batch_size = 512

// Fills `out` with the chunk's numbers. If this fails, what's in `out` means nothing.
pub fn Chunk.decode<O: Output>(self, to: O, edit out: [O.Item]) fails Malformed {
  require to.key_size() == @kind.size, out.size == @count * to.stride()
  claim never panics

  (bins, weights) = @read_entries() else fail Malformed { at: @at }
  var decoder = ans.Decoder(weights, @label_stream), reader = offsets.Reader(bins)
  var labels = [u16(0); batch_size], batch = [u64(0); batch_size]
  var packed = [u8(0); 8 * batch_size]
  for start in 0..@count by batch_size {
    invariant decoder.position <= 64 + 16 * start and reader.position <= 64 * start
    invariant decoder.symbol_count == reader.bins.size

    size = min(batch_size, @count - start)
    decoder.read(@label_stream, edit labels[..size.round_up(ans.lanes)])
    reader.read(@offset_stream, labels[..size], edit batch[..size])
    pack(batch[..size], @kind.size, edit packed)
    to.put_at(start, packed[..size * @kind.size], edit out)
  }

  if not decoder.is_finished(@label_stream) or not reader.is_finished(@offset_stream) {
    fail Malformed { at: @at }
  }
}

// Only as many of a key's low bits count as its kind has.
simd fn pack(batch: [u64], key_size: KeySize, edit packed: [u8]) {
  require key_size * batch.size <= packed.size
  claim never panics

  match key_size {
    1 => for i, key in batch { packed[i] = u8.wrap(key) }
    2 => for i, key in batch { packed.store_le16(2 * i, u16.wrap(key)) }
    4 => for i, key in batch { packed.store_le32(4 * i, u32.wrap(key)) }
    else => for i, key in batch { packed.store_le64(8 * i, key) }
  }
}

fn Chunk.read_entries(self) -> (List<Bin>, Weights)? {
  claim never panics
  claim if result is some((bins, weights)) { bins.size == weights.of_symbol.size }

  key_size = @kind.size
  var bins = List<Bin>(), of_symbol = List<u16>()
  for i in 0..@bin_count() {
    entry = @entries.chunk(i, entry_size(@kind))
    width = entry[key_size]
    if width > 8 * key_size { return none }
    bins.push(Bin(entry[..key_size].load_le64_padded(), Width(width)))
    of_symbol.push(entry.load_le16(key_size + 1))
  }

  weights = try Weights.checked(of_symbol)
  if 1 << weights.state_bits > max_states_per_value * @count { return none }
  (bins, weights)
}
