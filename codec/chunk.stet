// Encodes and decodes one chunk: a run of keys with its own bins. FORMAT.md has the layout.

import cursor { Cursor }
import ./version1/ans
import ./cost { Prices, Width }
import ./keys { Kind }
import ./merging
import ./version1/offsets { Bin }
import ./ranges { Count, Partition, max_keys }
import ./sampling
import ./version1/weights { Weights }

// The chunk that starts at this byte of the input isn't one that an encoder could have written.
pub data Malformed { at: Size }

// A bin's entry has its lowest key, a byte for its width and two for its weight.
inline fn entry_size(kind: Kind) -> Int { kind.size + 3 }

// Learns the keys' bins.
fn choose_bins(keys: [u64], kind: Kind) -> Partition {
  require 1 <= keys.size <= max_keys

  // Each key is in the bin that it's labeled with, and in no other, whatever the sample missed.
  claim result.labels.size == keys.size
  claim every i, key in keys {
    result.labels[i] < result.ranges.size and every at, bin in result.ranges {
      (bin.low <= key <= bin.high) == (at == result.labels[i])
    }
  }

  claim merging.is_cheapest_merging(
    result.ranges,
    starting_ranges(keys).ranges,
    prices_for(keys.size, kind),
  )

  merging.merge(starting_ranges(keys), prices_for(keys.size, kind))
}

fn starting_ranges(keys: [u64]) -> Partition { ranges.partition(keys, sampling.propose_cuts(keys)) }

fn prices_for(count: Count, kind: Kind) -> Prices { Prices(u8(8 * entry_size(kind)), count) }

pub fn write(keys: [u64], kind: Kind, edit out: List<u8>) {
  require 1 <= keys.size <= max_keys

  chosen = choose_bins(keys, kind)
  bins = chosen.ranges.map(range => Bin.of_range(range))
  weights = Weights.fit(chosen.ranges.map(range => range.count))
  label_stream = ans.encode(chosen.labels, weights)

  out.put_le32(u32(keys.size))
  out.put_le16(u16(bins.size))
  for i, bin in bins {
    out.extend(bin.low.le_bytes()[..kind.size])
    out.push(u8(bin.width))
    out.put_le16(weights.of_symbol[i])
  }

  out.put_le32(u32(label_stream.size))
  out.extend(label_stream)

  size_at = out.size
  out.put_le32(0)
  offsets.write(keys, chosen.labels, bins, edit out)
  out.store_le32(size_at, u32(out.size - size_at - 4))
}

// A chunk whose parts have been found, but not decoded.
pub type Chunk {
  at: Size,
  kind: Kind,
  pub readonly count: Count,
  entries: [u8],
  label_stream: [u8],
  offset_stream: [u8],
}

pub fn Chunk.read(edit input: Cursor, kind: Kind) -> Chunk fails Malformed {
  at = input.position()
  chunk = {
    count = Count.of(input.le32()) else fail Malformed { at }
    entries = input.bytes(Int(input.le16()) * entry_size(kind))
    label_stream = input.bytes(input.le32())
    offset_stream = input.bytes(input.le32())
    Chunk { at, kind, count, entries, label_stream, offset_stream }
  } catch cursor.Error(_) {
    fail Malformed { at }
  }

  if chunk.count == 0 { fail Malformed { at } }
  chunk
}

pub fn Chunk.bin_count(self) -> Size { @entries.size / entry_size(@kind) }

// Keys are decoded this many at a time, so that they stay in the nearest cache between the passes.
const batch_size = 512

// Passes the keys to `emit`, a batch at a time. Only as many of a key's low bits count as its kind
// has. If this fails, the batches that it emitted mean nothing.
pub fn Chunk.decode(self, emit: fn([u64])) fails Malformed {
  (bins, weights) = @read_entries() else fail Malformed { at: @at }
  var decoder = ans.Decoder(weights, @label_stream), reader = offsets.Reader(bins)
  var labels = [u16(0); batch_size], batch = [u64(0); batch_size]
  for start in 0..@count by batch_size {
    size = min(batch_size, @count - start)
    decoder.read(@label_stream, edit labels[..size.round_up(ans.lanes)])
    reader.read(@offset_stream, labels[..size], edit batch[..size])
    emit(batch[..size])
  }

  if not decoder.is_finished(@label_stream) or not reader.is_finished(@offset_stream) {
    fail Malformed { at: @at }
  }
}

fn Chunk.read_entries(self) -> (List<Bin>, Weights)? {
  key_size = @kind.size
  var bins = List<Bin>(), of_symbol = List<u16>()
  for i in 0..@bin_count() {
    entry = @entries.chunk(i, entry_size(@kind))
    width = entry[key_size]
    if width > 8 * key_size { return none }
    bins.push(Bin(entry[..key_size].load_le64_padded(), Width(width)))
    of_symbol.push(entry.load_le16(key_size + 1))
  }

  (bins, try Weights.checked(of_symbol))
}
