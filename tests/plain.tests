// A slow decoder that follows FORMAT.md a bit at a time, and shares no code with the package. A
// round trip alone would pass if the encoder and the decoder shared a mistake.

import bins { Kind }
import random
import ./reading { Bits, lumpy_array, read_array }

fn read_wide_varint(edit input: Bits) -> i128 {
  byte = input.read(8)
  if byte < 128 { byte } else { byte - 128 + 128 * read_wide_varint(edit input) }
}

fn read_varint(edit input: Bits) -> Int { Int(read_wide_varint(edit input)) }

// Each strand is a number, and how many bits of it are left.
type Stream { words: Deque<u8>, strands: List<(i128, Int)> }

fn Stream.new(bytes: [u8]) -> Stream {
  var input = Bits { bytes }, words = Deque<u8>()
  strands = List.filled_by(8, _ => {
    count = Int(input.read(6))
    (input.read(count), count)
  })

  for byte in bytes[input.position.ceil_div(8)..] { words.push_back(byte) }
  Stream { words, strands }
}

fn Stream.read_series(edit self, size: Int, widths: [Int]) -> List<i128> {
  List.filled_by(widths.size, i => {
    strand = i * size / 8 % 8
    var (bits, count) = @strands[strand]
    if count < widths[i] {
      for _ in 0..8 {
        bits += i128(@words.pop_front() else panic("the stream is long enough")) << count
        count += 8
      }
    }

    @strands[strand] = (bits >> widths[i], count - widths[i])
    bits % (i128(1) << widths[i])
  })
}

data Class { weight: Int, index_bits: Int }
data Bin { low: i128, width: Int }

fn read_classes(
  edit stream: Stream,
  edit coders: List<Int>,
  table: [Class],
  count: Int,
) -> List<Int> {
  var states = List<(Int, Int, Int)>()
  for number, class in table {
    for j in 0..class.weight {
      states.push(((2 * j + 1) * ((1 << 23) / class.weight) / (1 << 16), number, class.weight + j))
    }
  }

  states.sort()
  var found = List<Int>()
  while found.size < count {
    turn = coders.first_items(count - found.size).map(state => states[state])
    widths = turn.map(((_, _, rank)) => 9 - u64(rank).bit_width())
    for i, field in stream.read_series(1, widths) {
      found.push(turn[i].1)
      coders[i] = (turn[i].2 << widths[i]) - 256 + Int(field)
    }
  }

  found
}

fn read_block(block: [u8], count: Int, table: [Class], entries: [Bin], bits: Int) -> List<i128> {
  var coders = if table.size == 1 {
    []
  } else {
    block[1..2 + Int(block[0])].map(state => Int(state))
  }

  var stream = Stream(if table.size == 1 { block } else { block[1 + coders.size..] })
  found = if table.size == 1 {
    List.filled(count, 0)
  } else {
    read_classes(edit stream, edit coders, table, count)
  }

  for state in coders { stream.words.push_back(u8(state)) }

  firsts = List.filled_by(table.size, c => table[..c].sum(class => 1 << class.index_bits))
  var keys = List<i128>()
  for batch in found.chunks(1024) {
    indexes = stream.read_series(
      if entries.size > 256 { 2 } else { 1 },
      batch.map(c => table[c].index_bits),
    )
    chosen = List.filled_by(batch.size, i => entries[firsts[batch[i]] + Int(indexes[i])])
    for i, offset in stream.read_series(bits / 8, chosen.map(bin => bin.width)) {
      keys.push(chosen[i].low + offset)
    }
  }

  expect stream.strands.all(((_, left)) => left == 0)
  expect stream.words.size <= coders.size and stream.words.all(byte => byte == 0)
  keys
}

fn read_body(edit input: Bits, count: Int, bits: Int) -> List<i128> {
  block_size = 1 << Int(input.read(8))
  table = List.filled_by(Int(input.read(8)), _ => {
    Class { weight: Int(input.read(8)) + 1, index_bits: Int(input.read(8)) }
  })

  expect table.sum(class => class.weight) == 256
  entries = List.filled_by(table.sum(class => 1 << class.index_bits), _ => {
    Bin { low: input.read(bits), width: Int(input.read(8)) }
  })

  var keys = List<i128>()
  for size in List.filled_by(count.ceil_div(block_size), _ => read_varint(edit input)) {
    keys.append(
      read_block(input.read_bytes(size), min(block_size, count - keys.size), table, entries, bits)
    )
  }

  keys
}

fn read_run_length(edit input: Bits, divisor: Int) -> Int {
  var quotient = 0, bits = 0
  while input.read(1) == 0 { quotient += 1 }
  while 2 << bits <= divisor { bits += 1 }
  cutoff = (2 << bits) - divisor
  first = Int(input.read(bits))
  quotient * divisor + if first < cutoff { first } else { 2 * first + Int(input.read(1)) - cutoff }
}

fn read_chunk(edit input: Bits, bits: Int) -> List<i128> {
  (count, repeats) = (read_varint(edit input), read_varint(edit input))
  if repeats == 0 { return read_body(edit input, count, bits) }

  common = input.read(bits)
  var keys = List<i128>()
  if repeats < count {
    divisor = read_varint(edit input)
    bytes = input.read_bytes(read_varint(edit input))
    var lengths = Bits { bytes }
    for other in read_body(edit input, count - repeats, bits) {
      keys.grow_by(read_run_length(edit lengths, divisor), common)
      keys.push(other)
    }

    expect lengths.position.ceil_div(8) == bytes.size and keys.size <= count
  }

  keys.grow_to(count, common)
  keys
}

fn float_key(pattern: u64, bits: Int) -> i128 {
  half = i128(1) << (bits - 1)
  if pattern < half { half + pattern } else { 2 * half - 1 - pattern }
}

fn key_of_point(point: u64, scale: Int, places: Int, bits: Int) -> i128 {
  low = u32.wrap(point)
  decimal = F64(Int.wrap(point)) / F64(10.pow(places))
  match scale {
    0 => i128(point) % (i128(1) << bits)
    1 => float_key(
      F64(F32.from_bits(if low >= 1 << 31 { low - (1 << 31) } else { ~low })).bits(),
      64,
    )
    2 => float_key(decimal.bits(), 64)
    3 => float_key(F32(decimal).bits(), 32)
    else => float_key(F64(F32(decimal)).bits(), 64)
  }
}

fn read_any_chunk(edit input: Bits, bits: Int) -> List<i128> {
  if input.bytes[input.position / 8] != 0 { return read_chunk(edit input, bits) }

  scale = Int(input.read_bytes(2)[1])
  places = if scale >= 2 { Int(input.read(8)) } else { 0 }
  doubled = read_wide_varint(edit input)
  origin = u64.wrap(if doubled % 2 == 0 { doubled / 2 } else { -(doubled + 1) / 2 })
  step = u64(read_wide_varint(edit input))
  (tick_size, has_strays) = (Int(input.read(8)), input.read(8) == 1)
  on_grid = read_chunk(edit input, 8 * tick_size)
    .map(tick => key_of_point(origin +% step *% u64(tick), scale, places, bits))
  if not has_strays { return on_grid }

  marks = read_chunk(edit input, 8)
  var left = [on_grid.reversed(), read_chunk(edit input, bits).reversed()]
  keys = marks.map(mark => left[Int(mark)].pop() else panic("each mark has a value"))
  expect left[0].is_empty() and left[1].is_empty()
  keys
}

// Returns the size with grids, and without.
fn expect_both_read(bytes: [u8], kind: Kind) -> (Int, Int) {
  plain = bins.encode_raw(bytes, kind, :little, use_grids: false)
  expect read_array(plain, 2, read_chunk) == bytes and bins.decode_raw(plain, :little) == bytes

  encoded = bins.encode_raw(bytes, kind, :little)
  if encoded != plain {
    expect encoded.size < plain.size and read_array(encoded, 3, read_any_chunk) == bytes
    expect bins.decode_raw(encoded, :little) == bytes
  }

  (encoded.size, plain.size)
}

test "the plain decoder reads any array" (bytes: List<u8>, kind: Kind) {
  _ = expect_both_read(bytes[..bytes.size - bytes.size % kind.size], kind)
}

test "the plain decoder reads lumpy arrays" (seed: u32, kind: Kind) {
  _ = expect_both_read(lumpy_array(seed, kind), kind)
}

test "the plain decoder reads an array of several batches and over 256 bins" {
  values = List.filled_by(6000, i => u64((((i % 500) * (i % 7 + 1) / 7) << 50) + i % 11))
  _ = expect_both_read(values.flat_map(value => value.le_bytes().list()), :uint64)
}

test "the plain decoder reads nearly constant arrays" (seed: u32, kind: Kind) {
  var rng = random.new(seed), bytes = List<u8>()
  (common, longest_run) = (rng.next(), 1 + rng.below(60))
  for other in lumpy_array(seed, kind, most_values: 100).chunks(kind.size) {
    bytes.extend(other)
    for _ in 0..rng.below(longest_run) { bytes.extend(common.le_bytes()[..kind.size]) }
  }

  _ = expect_both_read(bytes, kind)
}

test "the plain decoder reads each kind of grid" (seed: u32, kind: Kind) {
  var rng = random.new(seed), bytes = List<u8>()
  (form, step, power) = (rng.below(3), 3 + rng.below(4), F64(10.pow(rng.below(13))))
  (marker, missing, strays) = (rng.next(), 0.3 * F64(rng.below(3)), 0.01 * F64(rng.below(2)))
  for _ in 0..400 {
    digits = step * rng.between(-20, 20) + 1
    pattern = match kind {
      :float32 => u64(F32(F64(digits) / power).bits())
      :float64 =>
        [F64(digits) / power, F64(F32(F64(digits) / power)), F64(F32(rng.normal()))][form].bits()
      else => u64.wrap(digits)
    }

    number = if rng.chance(strays) {
      rng.next()
    } else if rng.chance(missing) {
      marker
    } else {
      pattern
    }

    bytes.extend(number.le_bytes()[..kind.size])
  }

  (size, plain_size) = expect_both_read(bytes, kind)
  expect size < plain_size or kind.family is not :float
}

test "the plain decoder reads a joined array" {
  decimals = bins.encode(List.filled_by(300, i => F64(i * 37 % 200) / 100.0))
  lumpy = bins.encode_raw(lumpy_array(1, :float64), :float64, :little, use_grids: false)
  (a, b) = (bins.decode_raw(decimals, :little), bins.decode_raw(lumpy, :little))
  expect read_array(bins.join([lumpy, lumpy]), 2, read_chunk) == b + b
  expect read_array(bins.join([lumpy, decimals, lumpy]), 3, read_any_chunk) == b + a + b
}
