// A slow decoder that follows FORMAT.md a bit at a time, and shares no code with the package. A
// round trip alone would pass if the encoder and the decoder shared a mistake.

import bins { Kind }
import random
import ./reading { Bits, lumpy_array, read_array }

fn read_varint(edit input: Bits) -> Int {
  byte = Int(input.read(8))
  if byte < 128 { byte } else { byte - 128 + 128 * read_varint(edit input) }
}

// Each strand is a number, and how many bits of it are left.
type Stream { words: Deque<u8>, strands: List<(i128, Int)> }

fn Stream.new(bytes: [u8]) -> Stream {
  var input = Bits { bytes }, words = Deque<u8>()
  strands = List.filled_by(8, _ => {
    count = Int(input.read(6))
    (input.read(count), count)
  })

  for byte in bytes[input.position.ceil_div(8)..] { words.push_back(byte) }
  Stream { words, strands }
}

fn Stream.read_series(edit self, size: Int, widths: [Int]) -> List<i128> {
  List.filled_by(widths.size, i => {
    strand = i * size / 8 % 8
    var (bits, count) = @strands[strand]
    if count < widths[i] {
      for _ in 0..8 {
        bits += i128(@words.pop_front() else panic("the stream is long enough")) << count
        count += 8
      }
    }

    @strands[strand] = (bits >> widths[i], count - widths[i])
    bits % (i128(1) << widths[i])
  })
}

data Class { weight: Int, index_bits: Int }
data Bin { low: i128, width: Int }

fn read_classes(
  edit stream: Stream,
  edit coders: List<Int>,
  table: [Class],
  count: Int,
) -> List<Int> {
  var states = List<(Int, Int, Int)>()
  for number, class in table {
    for j in 0..class.weight {
      states.push(((2 * j + 1) * ((1 << 23) / class.weight) / (1 << 16), number, class.weight + j))
    }
  }

  states.sort()
  var found = List<Int>()
  while found.size < count {
    turn = coders.first_items(count - found.size).map(state => states[state])
    widths = turn.map(((_, _, rank)) => 9 - u64(rank).bit_width())
    for i, field in stream.read_series(1, widths) {
      found.push(turn[i].1)
      coders[i] = (turn[i].2 << widths[i]) - 256 + Int(field)
    }
  }

  found
}

fn read_block(block: [u8], count: Int, table: [Class], entries: [Bin], bits: Int) -> List<i128> {
  var coders = if table.size == 1 {
    []
  } else {
    block[1..2 + Int(block[0])].map(state => Int(state))
  }

  var stream = Stream(if table.size == 1 { block } else { block[1 + coders.size..] })
  found = if table.size == 1 {
    List.filled(count, 0)
  } else {
    read_classes(edit stream, edit coders, table, count)
  }

  for state in coders { stream.words.push_back(u8(state)) }

  firsts = List.filled_by(table.size, c => table[..c].sum(class => 1 << class.index_bits))
  var keys = List<i128>()
  for batch in found.chunks(1024) {
    indexes = stream.read_series(
      if entries.size > 256 { 2 } else { 1 },
      batch.map(c => table[c].index_bits),
    )
    chosen = List.filled_by(batch.size, i => entries[firsts[batch[i]] + Int(indexes[i])])
    for i, offset in stream.read_series(bits / 8, chosen.map(bin => bin.width)) {
      keys.push(chosen[i].low + offset)
    }
  }

  expect stream.strands.all(((_, left)) => left == 0)
  expect stream.words.size <= coders.size and stream.words.all(byte => byte == 0)
  keys
}

fn read_body(edit input: Bits, count: Int, bits: Int) -> List<i128> {
  block_size = 1 << Int(input.read(8))
  table = List.filled_by(Int(input.read(8)), _ => {
    Class { weight: Int(input.read(8)) + 1, index_bits: Int(input.read(8)) }
  })

  expect table.sum(class => class.weight) == 256
  entries = List.filled_by(table.sum(class => 1 << class.index_bits), _ => {
    Bin { low: input.read(bits), width: Int(input.read(8)) }
  })

  var keys = List<i128>()
  for size in List.filled_by(count.ceil_div(block_size), _ => read_varint(edit input)) {
    keys.append(
      read_block(input.read_bytes(size), min(block_size, count - keys.size), table, entries, bits)
    )
  }

  keys
}

fn read_run_length(edit input: Bits, divisor: Int) -> Int {
  var quotient = 0, bits = 0
  while input.read(1) == 0 { quotient += 1 }
  while 2 << bits <= divisor { bits += 1 }
  cutoff = (2 << bits) - divisor
  first = Int(input.read(bits))
  quotient * divisor + if first < cutoff { first } else { 2 * first + Int(input.read(1)) - cutoff }
}

fn read_chunk(edit input: Bits, bits: Int) -> List<i128> {
  (count, repeats) = (read_varint(edit input), read_varint(edit input))
  if repeats == 0 { return read_body(edit input, count, bits) }

  common = input.read(bits)
  var keys = List<i128>()
  if repeats < count {
    divisor = read_varint(edit input)
    bytes = input.read_bytes(read_varint(edit input))
    var lengths = Bits { bytes }
    for other in read_body(edit input, count - repeats, bits) {
      keys.grow_by(read_run_length(edit lengths, divisor), common)
      keys.push(other)
    }

    expect lengths.position.ceil_div(8) == bytes.size and keys.size <= count
  }

  keys.grow_to(count, common)
  keys
}

fn expect_both_read(bytes: [u8], kind: Kind) {
  encoded = bins.encode_raw(bytes, kind, :little)
  expect read_array(encoded, 2, read_chunk) == bytes and bins.decode_raw(encoded, :little) == bytes
}

test "the plain decoder reads any array" (bytes: List<u8>, kind: Kind) {
  expect_both_read(bytes[..bytes.size - bytes.size % kind.size], kind)
}

test "the plain decoder reads lumpy arrays" (seed: u32, kind: Kind) {
  expect_both_read(lumpy_array(seed, kind), kind)
}

test "the plain decoder reads an array of several batches and over 256 bins" {
  values = List.filled_by(6000, i => u64((((i % 500) * (i % 7 + 1) / 7) << 50) + i % 11))
  expect_both_read(values.flat_map(value => value.le_bytes().list()), :uint64)
}

test "the plain decoder reads nearly constant arrays" (seed: u32, kind: Kind) {
  var rng = random.new(seed), bytes = List<u8>()
  (common, longest_run) = (rng.next(), 1 + rng.below(60))
  for other in lumpy_array(seed, kind, most_values: 100).chunks(kind.size) {
    bytes.extend(other)
    for _ in 0..rng.below(longest_run) { bytes.extend(common.le_bytes()[..kind.size]) }
  }

  expect_both_read(bytes, kind)
}
