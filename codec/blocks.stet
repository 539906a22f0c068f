// Encodes and decodes one block: a run of a chunk's keys with its own stream, which one core can
// work on alone. FORMAT.md has the layout.
//
// A key is an offset in its bin. In the same way, a bin's label is an offset in its class, and only
// the class is entropy-coded.

part proofs/blocks

import ./ans { Lanes, max_lanes }
import ./classes { Class, are_possible, bin_count, max_classes }
import ./columns { Column }
import ./fields { Position, Stream, Writer }
import ./keys { KeySize }
import ./layout { Classes, Found, Layout, chosen, found_in, opened, widened }
import ./offsets { Bin, Bins, Room, batch_size }
import ./ranges { Count }
import ./series
import ./steps
import ./tables { Table, index_size }
import ./unread as model { Unread }
import ./vectors { number_at, same_numbers, vector_size }

// What a chunk's table says. The bins are in the order of their labels.
pub data Code { key_size: KeySize, classes: List<Class>, bins: List<Bin> }
  where are_possible(classes) and bins.size == bin_count(classes)

// Whether no bin's offsets are wider than a key.
pub spec fn Code.has_fair_widths(self) -> Bool {
  every bin in @bins { bin.width <= 8 * @key_size }
}

pub spec fn Code.layout(self) -> Layout {
  Layout {
    key_size: @key_size,
    bins: @bins,
    spans: if @classes.size == @bins.size { none } else { spans_of(@classes) },
    coder: if @classes.size > 1 { steps.Decoder(@classes) } else { none },
  }
}

spec fn spans_of(classes: [Class]) -> List<Bin> {
  range_list(0, classes.size).map(i => Bin {
    low: u64.wrap(labels_before(classes, i)),
    width: classes.get(i)?.index_bits else 0,
  })
}

spec fn labels_before(classes: [Class], end: Int) -> Int {
  if 0 <= end <= classes.size { classes[..end].sum(class => 1 << class.index_bits) } else { 0 }
}

// The classes, as bins of labels. If each has one bin, a class is its own label, and this is none.
fn Code.label_bins(self) -> Bins? {
  claim never panics
  claim (result is none) == (@classes.size == @bins.size)
  claim if result is some(labels) {
    labels.size == index_size(@bins.size)
      and labels.all == spans_of(@classes)
      and labels.widest <= 8 * labels.size
  }

  if @classes.size == @bins.size { return none }

  var spans = List<Bin>(), next = u64(0)
  spans.reserve(@classes.size)
  for number, class in @classes {
    invariant next == labels_before(@classes, number) and spans == spans_of(@classes)[..number]

    spans.push(Bin { low: next, width: class.index_bits })
    next += u64(1) << class.index_bits
  }

  Bins(spans, index_size(@bins.size))
}

// Whether these are the bins that the layout has.
spec fn has_bins(layout: Layout, key_bins: Bins, label_bins: Bins?) -> Bool {
  key_bins.size == layout.key_size
    and key_bins.all == layout.bins
    and if label_bins is some(labels) {
      layout.spans == labels.all
        and labels.all.size <= max_classes
        and labels.size == index_size(layout.bins.size)
        and labels.widest <= 8 * labels.size
    } else {
      layout.spans is none and layout.bins.size <= max_classes
    }
}

pub type Encoder {
  pub readonly layout: ProofOnly<Layout>,
  key_bins: Bins,
  label_bins: Bins?,
  label_of_slot: Table,
  class_of_label: Table,
  coder: ans.Encoder?,

  // What an average key is likely to take.
  class_bits: F64,
  plain_bits: F64,
}
  claim has_bins(@layout, @key_bins, @label_bins)
  claim @label_of_slot.entry_size == index_size(@layout.bins.size)
  claim @class_of_label.entry_size == 1 and @class_of_label.count == @layout.bins.size
  claim if @coder is some(coder) { @layout.coder == coder.inverse } else { @layout.coder is none }
  claim every label in 0..@layout.bins.size {
    class = @class_of_label.entry(label)
    class < (@coder?.class_count else 1)
      and if @layout.spans is some(spans) { class < spans.size } else { class == label }
  }

// Whether each of the first `count` slots has a label, and that's a bin's.
pub spec fn Encoder.has_labels(self, slots: [u8], count: Int) -> Bool {
  every i in 0..count {
    slot = Int(number_at(slots, i, index_size(@label_of_slot.count)))
    slot < @label_of_slot.count and @label_of_slot.entry(slot) < @layout.bins.size
  }
}

// A key is given to `write` with its slot, which is any number that tells its bin. `counts` says
// how many keys each bin has, apart from any empty ones at the end.
pub fn Encoder.new(code: Code, label_of_slot: [u64], counts: [Count]) -> Encoder {
  claim result.layout == code.layout()
  claim every slots: List<u8> {
    every count: Size {
      if are_labeled(slots, count, label_of_slot, code.bins.size) {
        result.has_labels(slots, count)
      }
    }
  }

  owners = owners_of(code.classes)
  var class_bits = 0.0, plain_bits = 0
  for class in code.classes {
    share = F64(class.weight) / F64(classes.states)
    class_bits -= share * share.log2()
  }

  for label, count in counts {
    plain_bits += count * (code.bins[label].width + code.classes[Int(owners[label])].index_bits)
  }

  Encoder {
    layout: proof_only(code.layout()),
    key_bins: Bins(code.bins, code.key_size),
    label_bins: code.label_bins(),
    label_of_slot: Table(label_of_slot, index_size(code.bins.size)),
    class_of_label: Table(owners, 1),
    coder: if code.classes.size > 1 { ans.Encoder(code.classes) } else { none },
    class_bits,
    plain_bits: F64(plain_bits) / F64(counts.sum()),
  }
}

// Whether each of the first `count` slots has a label, and that's below `bins`.
pub spec fn are_labeled(slots: [u8], count: Int, label_of_slot: [u64], bins: Int) -> Bool {
  every i in 0..count {
    label_of_slot.get(
      Int(number_at(slots, i, if label_of_slot.size <= tables.max_short { 1 } else { 2 }))
    ) is some(label) and label < bins
  }
}

// Returns the class of each label.
fn owners_of(table: [Class]) -> List<u64> {
  claim result.size == labels_before(table, table.size)
    and every owner in result { owner < table.size }
  claim result.size > table.size or every label, owner in result { owner == label }

  var owners = List<u64>()
  for number, class in table { owners.grow_by(1 << class.index_bits, u64(number)) }

  owners
}

// Returns the block in two parts. The keys' slots are packed as indexes of a table, and padded to a
// multiple of 64.
pub fn Encoder.write<C: Column>(self, column: C, slots: [u8]) -> (List<u8>, Writer) {
  require column.kind().size == @key_bins.size

  // The block holds just the column's keys.
  spec keys = column.all_keys()
  claim if @has_labels(slots, column.count()) {
    every block: List<u8> {
      if block == result.0 + result.1.written() { @layout.keys_in(block, column.count()) == keys }
    }
  }

  (count, key_size) = (column.count(), @key_bins.size)
  most = min(count, batch_size).round_up(vector_size)
  var symbols = List.filled(count + max_lanes, u8(0)), labels = [u8(0); 2 * batch_size]
  var packed = List.filled(most * key_size, u8(0)), room = Room(most * max(key_size, 2))

  // Each step makes room for its worst case, so this allows for the last steps'.
  spare_bits = 8 * max(most * (key_size + 2), min(count, 32 * max_lanes)) + 1024
  var writer = Writer(bits_for(count, 1.02 * (@class_bits + @plain_bits)) + spare_bits)

  spec empty = writer.unread()
  for batch in reverse 0..count.ceil_div(batch_size) {
    spec done = min(batch * batch_size, count)

    invariant if @has_labels(slots, count) {
      writer.can_write()
        and (every i in done..count { symbols[i] < (@coder?.class_count else 1) })
        and @layout.batches(writer.unread(), symbols[..count], done)
          == Found { numbers: keys[done..], unread: empty, is_sound: true }
    }

    start = batch * batch_size
    size = min(batch_size, count - start)
    spec earlier = symbols
    spec later = writer.unread()
    @find_labels(slots, start, size, edit labels, edit symbols)
    column.read_keys(start, edit packed[..size * key_size])
    @write_batch(
      symbols[start..],
      labels,
      packed,
      size,
      edit room,
      edit writer,
      proof_only(keys[start..start + size]),
    )
    prove if @has_labels(slots, count) {
      @layout.batches(writer.unread(), symbols[..count], start)
        == Found { numbers: keys[start..], unread: empty, is_sound: true }
    } by {
      later_batches_are_kept(@layout, later, earlier[..count], symbols[..count], start + size)
      prove symbols[start..][..size] == symbols[..count][start..start + size]
    }
  }

  spec offsets = writer.unread()
  prove if @has_labels(slots, count) {
    @layout.batches(offsets, symbols[..count], 0)
      == Found { numbers: keys, unread: empty, is_sound: true }
  }

  head = @finish(symbols, count, edit writer)
  prove every block: List<u8> {
    if @has_labels(slots, count) and block == head + writer.written() {
      @layout.keys_in(block, count) == keys
    }
  } by {
    block_has_keys(
      @layout,
      block,
      count,
      symbols[..count],
      offsets,
      max(head.size - 1, 0),
      keys,
      empty,
    )
  }

  (head, writer)
}

// Whether the first `count` labels are bins', and the classes are theirs.
spec fn Encoder.are_classes(self, classes: [u8], labels: [u8], count: Int) -> Bool {
  count <= classes.size and every i in 0..count {
    label = Int(number_at(labels, i, index_size(@layout.bins.size)))
    label < @layout.bins.size and classes[i] == @class_of_label.entry(label)
  }
}

// Looks up a batch's labels, and puts their classes in their places among the block's.
inline fn Encoder.find_labels(
  self,
  slots: [u8],
  start: Size,
  size: Size,
  edit labels: [u8],
  edit classes: [u8],
) {
  claim if @has_labels(slots, start + size) { @are_classes(classes[start..], labels, size) }
  claim every i in start + size.round_up(vector_size)..classes.size {
    classes[i] == (old classes)[i]
  }

  (padded, slot_size) = (size.round_up(vector_size), index_size(@label_of_slot.count))
  @label_of_slot.look_up(slots[start * slot_size..], padded, edit labels)
  proof same_numbers(slots[start * slot_size..], 0, slots, start, size, slot_size)
  @class_of_label.look_up(labels, padded, edit classes[start..])
}

inline fn Encoder.write_batch(
  self,
  classes: [u8],
  labels: [u8],
  packed: [u8],
  size: Size,
  edit room: Room,
  edit writer: Writer,
  keys: ProofOnly<List<u64>>,
) {
  proved require keys.size == size,
    every i, key in keys { number_at(packed, i, @key_bins.size) == key }

  claim if (old writer).can_write() and @are_classes(classes, labels, size) {
    writer.can_write()
      and @layout.batch(writer.unread(), classes[..size])
        == Found { numbers: keys, unread: (old writer).unread(), is_sound: true }
  }

  spec is_fair = (old writer).can_write() and @are_classes(classes, labels, size)
  spec named = unpacked(labels, size, index_size(@layout.bins.size))
  @key_bins.write(labels, packed, size, edit room, edit writer)
  spec middle = writer.unread()
  prove if is_fair {
    found_in(middle, @layout.bins, named, @layout.key_size)
      == Found { numbers: keys, unread: (old writer).unread(), is_sound: true }
  } by {
    finds_what_is_given(@key_bins, labels, size, middle, packed)
    prove unpacked(packed, size, @layout.key_size) == keys
  }

  if @label_bins is some(label_bins) {
    label_bins.write(classes, labels, size, edit room, edit writer)
    prove if is_fair { label_bins.are_named_by(classes, size) }
    prove if is_fair {
      @layout.labels(writer.unread(), classes[..size])
        == Found { numbers: named, unread: middle, is_sound: true }
    } by {
      prove unpacked(classes, size, 1) == widened(classes[..size])
      finds_what_is_given(label_bins, classes, size, writer.unread(), labels)
    }
  } else {
    prove if is_fair { named == widened(classes[..size]) }
  }
}

pub spec fn unpacked(packed: [u8], count: Int, size: Int) -> List<u64> {
  range_list(0, count).map(i => number_at(packed, i, size))
}

// Puts the classes before the batches, and returns the part of the block that's before its stream.
fn Encoder.finish(self, classes: [u8], count: Size, edit writer: Writer) -> List<u8> {
  require count <= classes.size

  spec before = (old writer).unread()
  spec loan_size = max(result.size - 1, 0)
  claim every block: List<u8> {
    if (old writer).can_write()
        and block == result + writer.written()
        and every i in 0..count { classes[i] < (@coder?.class_count else 1) } {
      @layout.classes(block, count) == Classes {
        all: classes[..count],
        unread: before.padded(loan_size - before.rest.size),
        loan_size,
      }
    }
  }

  var head = List<u8>()
  if @coder is some(coder) {
    first_states = coder.write(classes, count, @lanes_for(count, writer), edit writer)
    head.push(u8(first_states.size - 1))
    head.extend(first_states)
  }

  writer.finish()

  head
}

fn bits_for(count: Size, each: F64) -> Size { (F64(count) * each).to_int_clamped(0, 1 << 40) }

// More lanes are faster, but each takes a byte unless it can borrow one. So beyond the first few,
// those that can't are kept to under 1% of the classes' size.
fn Encoder.lanes_for(self, count: Size, writer: Writer) -> Lanes {
  unpaid = 8 + bits_for(count, @class_bits) / 1024
  min(min(count, max_lanes), writer.written().size + unpaid)
}

pub type Decoder {
  pub readonly layout: ProofOnly<Layout>,
  key_bins: Bins,
  label_bins: Bins?,
  coder: ans.Decoder?,
}
  claim has_bins(@layout, @key_bins, @label_bins) and @key_bins.widest <= 8 * @key_bins.size
  claim if @coder is some(coder) { @layout.coder == coder.steps } else { @layout.coder is none }

pub fn Decoder.key_size(self) -> KeySize { @key_bins.size }

pub fn Decoder.new(code: Code) -> Decoder {
  proved require code.has_fair_widths()

  claim never panics
  claim result.key_size() == code.key_size and result.layout == code.layout()

  Decoder {
    layout: proof_only(code.layout()),
    key_bins: Bins(code.bins, code.key_size),
    label_bins: code.label_bins(),
    coder: if code.classes.size > 1 { ans.Decoder(code.classes) } else { none },
  }
}

// Passes each batch of packed keys to `emit`, with the index of its first. Returns false if the
// block is malformed, and then what it emitted means nothing.
pub inline fn Decoder.read(self, block: [u8], count: Count, emit: fn(Int, [u8])) -> Bool {
  spec keys = @layout.keys_in(block, count)
  claim keys is none or result

  var (stream, position, symbols) = @open(block, count) else return false
  spec whole = @layout.batches(position.unread(stream.bytes()), symbols[..count], 0)
  key_size = @key_bins.size
  var packed = List.filled(min(count, batch_size).round_up(vector_size) * key_size, u8(0))
  var labels = [u8(0); 2 * batch_size], room = Room(0), start = 0
  while start < count {
    invariant 0 <= start <= count and (start == count or start % batch_size == 0)
    invariant position.at <= max_lanes * count + 16 * start.round_up(batch_size)
    invariant if whole.is_sound {
      @layout.batches(position.unread(stream.bytes()), symbols[..count], start)
        == Found { ..whole, numbers: whole.numbers[start..] }
    }

    decreases count - start

    size = min(batch_size, count - start)
    spec first = @layout.batch(position.unread(stream.bytes()), symbols[start..start + size])
    prove symbols[start..][..size]
      == symbols[start..start + size]
      == symbols[..count][start..start + size]
    @read_batch(symbols[start..], size, stream, edit position, edit room, edit labels, edit packed)
    spec rest = @layout.batches(first.unread, symbols[..count], start + size)
    prove if whole.is_sound {
      first.is_sound and first.numbers + rest.numbers == whole.numbers[start..]
    }

    prove if whole.is_sound {
      rest.numbers == whole.numbers[start + size..]
        and first.numbers == whole.numbers[start..start + size]
    }

    batch = packed[..size * key_size]
    proof same_numbers(batch, 0, packed, 0, size, key_size)
    prove if keys is some(all) { unpacked(batch, size, key_size) == all[start..start + size] }
    emit(start, batch)
    start += size
  }

  stream.is_end(position)
}

// Reads only the first batch. Returns none if the block is malformed so far.
pub fn Decoder.first_key(self, block: [u8], count: Count) -> u64? {
  claim never panics

  var (stream, position, symbols) = try @open(block, count)
  var packed = [u8(0); 8 * batch_size], labels = [u8(0); 2 * batch_size], room = Room(0)
  size = min(count, batch_size)
  @read_batch(symbols, size, stream, edit position, edit room, edit labels, edit packed)
  columns.load(packed, 0, @key_bins.size)
}

// Returns a block's stream, the position of its first batch, and its keys' classes.
inline fn Decoder.open(self, block: [u8], count: Count) -> (Stream, Position, List<u8>)? {
  claim if result is some((_, position, symbols)) {
    symbols.size == count + max_lanes and position.at <= max_lanes * count
  }

  claim if @layout.keys_in(block, count) is not none {
    result is some((stream, position, symbols))
      and @layout.classes(block, count) == Classes {
        all: symbols[..count],
        unread: position.unread(stream.bytes()),
        loan_size: stream.loan_size,
      }
  }

  head_size = if @coder is none { 0 } else { 2 + Int(try block.first()) }
  if head_size > block.size { return none }
  var (stream, position) = try Stream.open(block[head_size..])
  var symbols = List.filled(count + max_lanes, u8(0))
  if @coder is some(coder) {
    coder.read(block[1..head_size], count, edit stream, edit position, edit symbols)
  }

  (stream, position, symbols)
}

inline fn Decoder.read_batch(
  self,
  classes: [u8],
  size: Size,
  stream: Stream,
  edit position: Position,
  edit room: Room,
  edit labels: [u8],
  edit packed: [u8],
) {
  proved require size <= classes.size

  spec before = (old position).unread(stream.bytes())
  spec found = @layout.batch(before, classes[..size])
  claim position.at <= old position.at + 16 * batch_size
  claim if found.is_sound {
    position.unread(stream.bytes()) == found.unread
      and unpacked(packed, size, @key_bins.size) == found.numbers
  }

  prove unpacked(classes, size, 1) == widened(classes[..size])
  if @label_bins is some(label_bins) {
    label_bins.read(classes, size, stream, edit position, edit room, edit labels)
    proof finds_what_is_given(label_bins, classes, size, before, labels)
    spec middle = position.unread(stream.bytes())
    @key_bins.read(labels, size, stream, edit position, edit room, edit packed)
    proof finds_what_is_given(@key_bins, labels, size, middle, packed)
  } else {
    @key_bins.read(classes, size, stream, edit position, edit room, edit packed)
    proof finds_what_is_given(@key_bins, classes, size, before, packed)
  }
}
