// Lemmas about the batches of a block.

part of blocks

proof fn block_has_keys(
  shape: Layout,
  block: [u8],
  count: Size,
  all: [u8],
  offsets: Unread,
  loan_size: Int,
  keys: [u64],
  empty: Unread,
) {
  require shape.classes(block, count)
    == Classes { all, unread: offsets.padded(loan_size - offsets.rest.size), loan_size }
  require shape.batches(offsets, all, 0) == Found { numbers: keys, unread: empty, is_sound: true }
  require empty.is_empty(), loan_size >= 0

  claim shape.keys_in(block, count) == keys

  layout.batches_ignore_padding(shape, offsets, all, 0, loan_size - offsets.rest.size)
}

proof fn later_batches_are_kept(layout: Layout, unread: Unread, a: [u8], b: [u8], start: Int) {
  require a.size == b.size, 0 <= start, every i in start..a.size { a[i] == b[i] }
  claim layout.batches(unread, a, start) == layout.batches(unread, b, start)
  decreases a.size - start

  if start < a.size {
    end = min(start + batch_size, a.size)
    later_batches_are_kept(layout, layout.batch(unread, a[start..end]).unread, a, b, end)
  }
}

// Says what Bins claims of packed labels and numbers, in the layout's terms.
proof fn finds_what_is_given(bins: Bins, labels: [u8], count: Size, unread: Unread, numbers: [u8]) {
  spec named = unpacked(labels, count, index_size(bins.all.size))
  spec found = found_in(unread, bins.all, named, bins.size)
  claim found.is_sound == bins.are_named_by(labels, count)
  claim found.unread
    == series.after(unread, offsets.widths_of(bins.named_by(labels, count)), bins.size)
  claim if offsets.gives(unread, bins.named_by(labels, count), bins.size, numbers) {
    found.numbers == unpacked(numbers, count, bins.size)
  }

  prove chosen(bins.all, named) == bins.named_by(labels, count)
}
