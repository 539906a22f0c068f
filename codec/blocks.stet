// Encodes and decodes one block: a run of a chunk's keys with its own stream, which one core can
// work on alone. FORMAT.md has the layout.
//
// A key is an offset in its bin. In the same way, a bin's label is an offset in its class, and only
// the class is entropy-coded.

import ./ans { Lanes, max_lanes }
import ./classes { Class, are_possible, bin_count }
import ./columns { Column }
import ./fields { Stream, Writer }
import ./keys { KeySize }
import ./offsets { Bin, Bins, Room, batch_size }
import ./ranges { Count }
import ./tables { Table, index_size }
import ./vectors { vector_size }

// What a chunk's table says. The bins are in the order of their labels.
pub data Code { key_size: KeySize, classes: List<Class>, bins: List<Bin> }
  where are_possible(classes) and bins.size == bin_count(classes)

// The classes, as bins of labels. If each has one bin, a class is its own label, and this is none.
fn Code.label_bins(self) -> Bins? {
  claim never panics
  claim if result is some(labels) {
    labels.size == index_size(@bins.size) and labels.label_size() == 1
  } else {
    index_size(@bins.size) == 1
  }

  if @classes.size == @bins.size { return none }

  var next = u64(0)
  spans = @classes.map(class => {
    low = next
    next += u64(1) << class.index_bits
    Bin { low, width: class.index_bits }
  })

  Bins(spans, index_size(@bins.size))
}

pub type Encoder {
  key_bins: Bins,
  label_bins: Bins?,
  label_of_slot: Table,
  class_of_label: Table,
  coder: ans.Encoder?,

  // What an average key is likely to take.
  class_bits: F64,
  plain_bits: F64,
}

// A key is given to `write` with its slot, which is any number that tells its bin. `counts` says
// how many keys each bin has, apart from any empty ones at the end.
pub fn Encoder.new(code: Code, label_of_slot: [u64], counts: [Count]) -> Encoder {
  var owners = List<u64>(), class_bits = 0.0, plain_bits = 0
  for number, class in code.classes {
    owners.grow_by(1 << class.index_bits, u64(number))
    share = F64(class.weight) / F64(classes.states)
    class_bits -= share * share.log2()
  }

  for label, count in counts {
    plain_bits += count * (code.bins[label].width + code.classes[Int(owners[label])].index_bits)
  }

  Encoder {
    key_bins: Bins(code.bins, code.key_size),
    label_bins: code.label_bins(),
    label_of_slot: Table(label_of_slot, index_size(code.bins.size)),
    class_of_label: Table(owners, 1),
    coder: if code.classes.size > 1 { ans.Encoder(code.classes) } else { none },
    class_bits,
    plain_bits: F64(plain_bits) / F64(counts.sum()),
  }
}

// Returns the block in two parts. The keys' slots are packed as indexes of a table, and padded to a
// multiple of 64.
pub fn Encoder.write<C: Column>(self, column: C, slots: [u8]) -> (List<u8>, Writer) {
  (count, key_size) = (column.count(), @key_bins.size)
  most = min(count, batch_size).round_up(vector_size)
  var symbols = List.filled(count + max_lanes, u8(0)), labels = [u8(0); 2 * batch_size]
  var packed = List.filled(most * key_size, u8(0)), room = Room(most * max(key_size, 2))

  // Each step makes room for its worst case, so this allows for the last steps'.
  spare_bits = 8 * max(most * (key_size + 2), min(count, 32 * max_lanes)) + 1024
  var writer = Writer(bits_for(count, 1.02 * (@class_bits + @plain_bits)) + spare_bits)

  for batch in reverse 0..count.ceil_div(batch_size) {
    start = batch * batch_size
    size = min(batch_size, count - start)
    padded = size.round_up(vector_size)
    @label_of_slot.look_up(slots[start * index_size(@label_of_slot.count)..], padded, edit labels)
    @class_of_label.look_up(labels, padded, edit symbols[start..])
    column.read_keys(start, edit packed[..size * key_size])
    @key_bins.write(labels, packed, size, edit room, edit writer)
    if @label_bins is some(label_bins) {
      label_bins.write(symbols[start..], labels, size, edit room, edit writer)
    }
  }

  var head = List<u8>()
  if @coder is some(coder) {
    first_states = coder.write(symbols, count, @lanes_for(count, writer), edit writer)
    head.push(u8(first_states.size - 1))
    head.extend(first_states)
  }

  writer.finish()
  (head, writer)
}

fn bits_for(count: Size, each: F64) -> Size { (F64(count) * each).to_int_clamped(0, 1 << 40) }

// More lanes are faster, but each takes a byte unless it can borrow one. So beyond the first few,
// those that can't are kept to under 1% of the classes' size.
fn Encoder.lanes_for(self, count: Size, writer: Writer) -> Lanes {
  unpaid = 8 + bits_for(count, @class_bits) / 1024
  min(min(count, max_lanes), writer.written().size + unpaid)
}

pub type Decoder { key_bins: Bins, label_bins: Bins?, coder: ans.Decoder? }
  claim if @label_bins is some(labels) {
    labels.size == @key_bins.label_size() and labels.label_size() == 1
  } else {
    @key_bins.label_size() == 1
  }

pub fn Decoder.key_size(self) -> KeySize { @key_bins.size }

pub fn Decoder.new(code: Code) -> Decoder {
  claim never panics
  claim result.key_size() == code.key_size

  Decoder {
    key_bins: Bins(code.bins, code.key_size),
    label_bins: code.label_bins(),
    coder: if code.classes.size > 1 { ans.Decoder(code.classes) } else { none },
  }
}

// Passes each batch of packed keys to `emit`, with the index of its first. Returns false if the
// block is malformed, and then what it emitted means nothing.
pub inline fn Decoder.read(self, block: [u8], count: Count, emit: fn(Size, [u8])) -> Bool {
  head_size = if @coder is none { 0 } else { 2 + Int(block.first() else return false) }
  if head_size > block.size { return false }
  var (stream, position) = Stream.open(block[head_size..]) else return false
  var symbols = List.filled(count + max_lanes, u8(0))
  if @coder is some(coder) {
    coder.read(block[1..head_size], count, edit stream, edit position, edit symbols)
  }

  key_size = @key_bins.size
  var packed = List.filled(min(count, batch_size).round_up(vector_size) * key_size, u8(0))
  var labels = [u8(0); 2 * batch_size], room = Room(0)
  for start in 0..count by batch_size {
    invariant position.at <= max_lanes * count + 16 * start

    size = min(batch_size, count - start)
    if @label_bins is some(label_bins) {
      label_bins.read(symbols[start..], size, stream, edit position, edit room, edit labels)
      @key_bins.read(labels, size, stream, edit position, edit room, edit packed)
    } else {
      @key_bins.read(symbols[start..], size, stream, edit position, edit room, edit packed)
    }

    emit(start, packed[..size * key_size])
  }

  stream.is_end(position)
}
