// Describes for proofs which keys a block holds. The encoder and the decoder in blocks.stet each
// make their claims in these terms.

import ./fields { Stream }
import ./keys { KeySize }
import ./offsets { Bin, batch_size, number_in, widths_of }
import ./series
import ./steps
import ./tables
import ./turns { Coders }
import ./unread as model { Unread }

// `spans` has each class's labels, unless a class is its own label.
pub spec data Layout {
  key_size: KeySize,
  bins: List<Bin>,
  spans: List<Bin>?,
  coder: steps.Decoder?,
}

// Some numbers, and what's left after them. They're sound if each was in a bin.
pub spec data Found { numbers: List<u64>, unread: Unread, is_sound: Bool }

pub spec fn chosen(bins: [Bin], labels: [u64]) -> List<Bin> {
  labels.map(label => bins.get(Int(label)) else Bin { low: 0, width: 0 })
}

// The numbers that the next series gives, with the bins that the labels name.
pub spec fn found_in(unread: Unread, bins: [Bin], labels: [u64], size: KeySize) -> Found {
  Found {
    numbers: range_list(0, labels.size).map(i => number_in(unread, chosen(bins, labels), size, i)),
    unread: series.after(unread, widths_of(chosen(bins, labels)), size),
    is_sound: every label in labels { label < bins.size },
  }
}

pub spec fn widened(classes: [u8]) -> List<u64> { classes.map(class => u64(class)) }

pub spec fn Layout.labels(self, unread: Unread, classes: [u8]) -> Found {
  spans = @spans else return Found { numbers: widened(classes), unread, is_sound: true }
  found_in(unread, spans, widened(classes), if @bins.size <= tables.max_short { 1 } else { 2 })
}

// The keys of one batch, which has these classes.
pub spec fn Layout.batch(self, unread: Unread, classes: [u8]) -> Found {
  opaque

  claim result.numbers.size == classes.size

  labels = @labels(unread, classes)
  keys = found_in(labels.unread, @bins, labels.numbers, @key_size)
  Found { ..keys, is_sound: labels.is_sound and keys.is_sound }
}

// The keys of all the batches from `start` on.
pub spec fn Layout.batches(self, unread: Unread, classes: [u8], start: Int) -> Found {
  claim if 0 <= start <= classes.size { result.numbers.size == classes.size - start }
  decreases classes.size - start

  if not (0 <= start < classes.size) { return Found { numbers: [], unread, is_sound: true } }
  end = min(start + batch_size, classes.size)
  first = @batch(unread, classes[start..end])
  rest = @batches(first.unread, classes, end)
  Found {
    numbers: first.numbers + rest.numbers,
    unread: rest.unread,
    is_sound: first.is_sound and rest.is_sound,
  }
}

// A block's classes, the stream that follows them, and how many bytes their coders repaid.
pub spec data Classes { all: List<u8>, unread: Unread, loan_size: Int }

pub spec fn Layout.classes(self, block: [u8], count: Size) -> Classes? {
  if block.size > 1 << 48 { return none }
  coder = @coder
    else return Classes { all: repeated_byte(0, count), unread: try opened(block), loan_size: 0 }

  lanes = 1 + Int(try block.first())
  if 1 + lanes > block.size { return none }
  first = Coders.starting(block[1..1 + lanes], try opened(block[1 + lanes..]))
  unread = first.after(coder, lanes, count).repaid(lanes)
  if unread.has_overrun { return none }
  Classes { all: first.symbols(coder, lanes, count), unread, loan_size: lanes }
}

pub spec fn opened(bytes: [u8]) -> Unread? {
  if bytes.size > 1 << 48 { return none }
  (stream, position) = try Stream.open(bytes)
  position.unread(stream.bytes())
}

// The block's keys, or none if it's malformed.
pub spec fn Layout.keys_in(self, block: [u8], count: Size) -> List<u64>? {
  classes = try @classes(block, count)
  keys = @batches(classes.unread, classes.all, 0)
  if keys.is_sound and keys.unread.is_end(classes.loan_size) { keys.numbers } else { none }
}

// Zeros at the end of a stream change nothing for a reader that doesn't reach them.
pub proof fn batches_ignore_padding(
  layout: Layout,
  unread: Unread,
  classes: [u8],
  start: Int,
  zeros: Int,
) {
  spec found = layout.batches(unread, classes, start)

  require not found.unread.has_overrun

  claim not unread.has_overrun
  claim layout.batches(unread.padded(zeros), classes, start)
    == Found { ..found, unread: found.unread.padded(zeros) }

  decreases classes.size - start

  if 0 <= start < classes.size {
    end = min(start + batch_size, classes.size)
    batches_ignore_padding(
      layout,
      layout.batch(unread, classes[start..end]).unread,
      classes,
      end,
      zeros,
    )
    batch_ignores_padding(layout, unread, classes[start..end], zeros)
  }
}

proof fn batch_ignores_padding(layout: Layout, unread: Unread, classes: [u8], zeros: Int) {
  spec found = layout.batch(unread, classes)

  require not found.unread.has_overrun

  claim not unread.has_overrun
  claim layout.batch(unread.padded(zeros), classes)
    == Found { ..found, unread: found.unread.padded(zeros) }

  labels = layout.labels(unread, classes)
  series_ignores_padding(labels.unread, layout.bins, labels.numbers, layout.key_size, zeros)
  if layout.spans is some(spans) {
    series_ignores_padding(
      unread,
      spans,
      widened(classes),
      if layout.bins.size <= tables.max_short { 1 } else { 2 },
      zeros,
    )
  }
}

proof fn series_ignores_padding(
  unread: Unread,
  bins: [Bin],
  labels: [u64],
  size: KeySize,
  zeros: Int,
) {
  spec found = found_in(unread, bins, labels, size)

  require not found.unread.has_overrun

  claim not unread.has_overrun
  claim found_in(unread.padded(zeros), bins, labels, size)
    == Found { ..found, unread: found.unread.padded(zeros) }

  widths = widths_of(chosen(bins, labels))
  series.rows_ignore_padding(unread, widths, size, (widths.size + 63) / 64 * size, zeros)
}
