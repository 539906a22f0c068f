// Encodes and decodes one chunk: a run of keys with its own bins. FORMAT.md has the layout.

import cursor { Cursor }
import leb128
import parallel
import sorted/numbers
import ./binning { Binned }
import ./blocks { Code }
import ./classes { Class, IndexBits, are_possible, bin_count }
import ./columns { Column }
import ./cost { Width }
import ./fields { Writer }
import ./keys { KeySize, Kind }
import ./offsets { Bin }
import ./output { Output }
import ./ranges { Count, Range, max_keys, max_ranges }
import ./runs { Divisor, Split }
import ./sampling { Proposal, ShortGaps }

// The chunk that starts at this byte of the input isn't one that an encoder could have written.
pub data Malformed { at: Size }

// A block has 2^block_bits keys. Smaller ones would suit more cores, but each takes some bytes.
type BlockBits = Int where 10 <= it <= 22
const usual_block_bits = 17

// A chunk's bytes, which are left in pieces so that they're only copied once.
pub type Written { head: List<u8>, blocks: List<(List<u8>, Writer)>, pub readonly survey: Survey }

// What encoding learned about the `count` keys that are in a chunk's bins. `sample` and `bins` are
// in order.
pub data Survey { count: Count = 0, sample: List<u64> = [], bins: List<Range> = [] }

pub fn Written.pieces(self) -> List<[u8]> {
  var pieces: List<[u8]> = [@head]
  for (head, writer) in @blocks { pieces.extend([head[..], writer.written()]) }
  pieces
}

pub fn Written.size(self) -> Int {
  @head.size + @blocks.sum(((head, writer)) => head.size + writer.written().size)
}

pub fn write<C: Column>(
  column: C,
  block_bits: BlockBits = usual_block_bits,
  short_gaps: ShortGaps = :cut,
) -> Written {
  require 1 <= column.count() <= max_keys

  var head = List<u8>()
  leb128.put(edit head, u64(column.count()))
  if runs.split(column) is some(split) {
    others = columns.of_keys(split.others, column.kind().size)
    Proposal { cuts, sample } = sampling.propose(others, short_gaps)
    if binning.choose_beside(others, cuts, split.key, split.count) is some(binned) {
      (divisor, lengths) = split.encode()
      leb128.put(edit head, u64(split.count))
      head.extend(split.key.le_bytes()[..column.kind().size])
      if split.places.is_empty() { return Written { head, blocks: [], survey: Survey {} } }
      leb128.put(edit head, u64(divisor))
      cursor.put_length_prefixed(edit head, lengths)
      return write_blocks(others, binned, sample, block_bits, head)
    }
  }

  head.push(0)
  Proposal { cuts, sample } = sampling.propose(column, short_gaps)
  write_blocks(column, binning.choose(column, cuts), sample, block_bits, head)
}

fn write_blocks<C: Column>(
  column: C,
  take binned: Binned,
  take sample: List<u64>,
  block_bits: BlockBits,
  take head: List<u8>,
) -> Written {
  count = column.count()
  (code, encoder) = plan(binned, column.kind())
  encoded = parallel.filled_by(count.ceil_div(1 << block_bits), i => {
    start = i << block_bits
    encoder.write(column.part(start, min(1 << block_bits, count - start)), binned.slots_from(start))
  })

  head.push(u8(block_bits))
  write_table(code, edit head)
  for (block_head, writer) in encoded {
    leb128.put(edit head, u64(block_head.size + writer.written().size))
  }

  Written { head, blocks: encoded, survey: Survey { count, sample, bins: take binned.bins } }
}

// Labels the bins, commonest first, and groups them into classes.
fn plan(binned: Binned, kind: Kind) -> (Code, blocks.Encoder) {
  var order =
    List.filled_by(binned.bins.size, i => u64((max_keys - binned.bins[i].count) * max_ranges + i))
  numbers.sort_u64s(edit order)

  var bins = List<Bin>(), counts = List<Count>(), label_of_bin = List.filled(order.size, u64(0))
  for label, place in order {
    number = Int(place % max_ranges)
    bins.push(Bin.of_range(binned.bins[number]))
    counts.push(binned.bins[number].count)
    label_of_bin[number] = u64(label)
  }

  groups = classes.fit(counts, entry_bits(kind.size), spare_bits: offset_bits(binned.bins) / 768)
  bins.grow_to(bin_count(groups), Bin { low: 0, width: 0 })
  code = Code { key_size: kind.size, classes: groups, bins }
  (code, blocks.Encoder(code, binned.bin_of_slot.map(bin => label_of_bin[bin]), counts))
}

// A bin's entry in the table has its lowest key, and a byte for its width.
pub inline fn entry_bits(key_size: KeySize) -> Int { 8 * (key_size + 1) }

pub fn offset_bits(bins: [Range]) -> Int { bins.sum(bin => bin.count * Bin.of_range(bin).width) }

fn write_table(code: Code, edit out: List<u8>) {
  out.push(u8(code.classes.size))
  for class in code.classes { out.extend([u8(class.weight - 1), u8(class.index_bits)]) }

  var at = out.size
  out.grow_by(code.bins.size * (code.key_size + 1), 0)
  for bin in code.bins {
    columns.store(edit out[at..], 0, code.key_size, bin.low)
    out[at + code.key_size] = u8(bin.width)
    at += code.key_size + 1
  }
}

// A chunk whose parts have been found, but not decoded. Its body has all but the common key's
// values.
pub type Chunk {
  at: Size,
  pub readonly key_size: KeySize,
  pub readonly count: Count,
  common: Common?,
  body: Body?,
}
  claim if @common is some(common) {
    common.count <= @count and common.key <= u64.max_value() >> (64 - 8 * @key_size)
  }
  claim if @body is some(body) {
    body.key_size == @key_size and body.count == @count - (@common?.count else 0)
  }

data Common { key: u64, count: Count, divisor: Divisor, lengths: [u8] }

type Body {
  key_size: KeySize,
  count: Count,
  block_bits: BlockBits,
  classes: List<Class>,
  entries: [u8],
  blocks: List<[u8]>,
}
  claim are_possible(@classes) and @entries.size == bin_count(@classes) * (@key_size + 1)
  claim @blocks.size == @count.ceil_div(1 << @block_bits)

pub fn Chunk.read(edit input: Cursor, kind: Kind) -> Chunk fails Malformed {
  claim never panics
  claim if succeeds {
    result.key_size == kind.size
      and result.count > 0
      and input.remaining() < (old input).remaining()
  }

  at = input.position()
  found = Chunk.find(edit input, at, kind.size) catch cursor.Error(_) { none }
  found else fail Malformed { at }
}

fn Chunk.find(edit input: Cursor, at: Size, key_size: KeySize) -> Chunk? {
  count = try Count.of(input.varint_size())
  repeats = try Count.of(input.varint_size())
  if count == 0 or repeats > count { return none }

  var common: Common? = none, body: Body? = none
  if repeats > 0 {
    key = columns.load(input.bytes(key_size), 0, key_size)
    divisor: Divisor = if repeats < count { try Divisor.of(input.varint_size()) } else { 1 }
    lengths = if repeats < count { input.length_prefixed() } else { input.bytes(0) }
    common = Common { key, count: repeats, divisor, lengths }
  }

  if repeats < count { body = try Body.find(edit input, count - repeats, key_size) }
  Chunk { at, key_size, count, common, body }
}

fn Body.find(edit input: Cursor, count: Count, key_size: KeySize) -> Body? {
  claim never panics
  claim if succeeds and result is some(body) { body.key_size == key_size and body.count == count }
  claim input.remaining() <= (old input).remaining()

  block_bits = try BlockBits.of(input.u8())
  pairs = input.bytes(2 * Int(input.u8()))
  var groups = List.filled(pairs.size / 2, Class { weight: 1, index_bits: 0 })
  for i, edit class in groups {
    class = Class { weight: Int(pairs[2 * i]) + 1, index_bits: try IndexBits.of(pairs[2 * i + 1]) }
  }

  if not are_possible(groups) { return none }
  entries = input.bytes(bin_count(groups) * (key_size + 1))
  sizes = List.filled_by(count.ceil_div(1 << block_bits), _ => input.varint_size())
  var parts = List<[u8]>()
  for size in sizes { parts.push(input.bytes(size)) }
  Body { key_size, count, block_bits, classes: groups, entries, blocks: parts }
}

// Returns the key of one of the chunk's numbers.
pub fn Chunk.any_key(self) -> u64 fails Malformed {
  claim never panics

  if @common is some(common) { return common.key }
  @body?.first_key() else fail Malformed { at: @at }
}

fn Body.first_key(self) -> u64? {
  decoder = blocks.Decoder(try @read_table())
  decoder.first_key(try @blocks.first(), min(@count, 1 << @block_bits))
}

// Fills `out` with the chunk's numbers. If this fails, what's in `out` means nothing.
pub fn Chunk.decode<O: Output>(self, to: O, edit out: [O.Item]) fails Malformed {
  require to.key_size() == @key_size, out.size == @count * to.stride()
  claim never panics

  problem = Malformed { at: @at }
  if @common is some(common) {
    places =
      runs.decode(common.lengths, common.divisor, @count - common.count, @count) else fail problem
    var others = List.filled(places.size * @key_size, u8(0))
    if @body is some(body) { body.decode(output.of_keys(@key_size), edit others, problem) }

    split = Split { key: common.key, count: common.count, others, places }
    split.join(@key_size, (start, packed) => to.put_at(start, packed, edit out))
  } else if @body is some(body) {
    body.decode(to, edit out, problem)
  }
}

fn Body.decode<O: Output>(self, to: O, edit out: [O.Item], problem: Malformed) fails Malformed {
  require to.key_size() == @key_size, out.size == @count * to.stride()
  claim never panics

  decoder = blocks.Decoder(@read_table() else fail problem)
  block_items = to.stride() << @block_bits
  out.parallel_chunks(block_items, (first, edit items) => {
    if not read_block(decoder, @blocks[first / block_items], to, edit items) { fail problem }
  })
}

// Returns false if the block is malformed.
fn read_block<O: Output>(
  decoder: blocks.Decoder,
  block: [u8],
  to: O,
  edit items: [O.Item],
) -> Bool {
  require to.key_size() == decoder.key_size(), items.size / to.stride() <= max_keys
  claim never panics

  decoder.read(
    block,
    items.size / to.stride(),
    (start, packed) => to.put_at(start, packed, edit items),
  )
}

fn Body.read_table(self) -> Code? {
  claim never panics
  claim if result is some(code) { code.key_size == @key_size and code.has_fair_widths() }

  var bins = List.filled(@entries.size / (@key_size + 1), Bin { low: 0, width: 0 })
  for i, edit bin in bins {
    entry = @entries.chunk(i, @key_size + 1)
    if entry[@key_size] > 8 * @key_size { return none }
    bin = Bin { low: columns.load(entry, 0, @key_size), width: Width(entry[@key_size]) }
  }

  Code { key_size: @key_size, classes: @classes, bins }
}
