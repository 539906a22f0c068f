// Describes for proofs how a series of fields is read, a vector at a time.

import ./keys { KeySize }
import ./unread as model { Unread, empty_fields_take_nothing }
import ./vectors { Vector, of16, of32, of64, of8, vector_size }

// One vector's worth of a series' widths. Any past its end are 0.
pub spec fn row_of(widths: [u8], row: Int, size: KeySize) -> Vector {
  opaque

  claim every k in 0..vector_size / size {
    result.lane(k, size) == width_at(widths, row * (vector_size / size) + k)
  }

  match size {
    1 => of8(k => width_at(widths, 64 * row + k))
    2 => of16(k => width_at(widths, 32 * row + k))
    4 => of32(k => width_at(widths, 16 * row + k))
    else => of64(k => width_at(widths, 8 * row + k))
  }
}

pub spec fn width_at(widths: [u8], index: Int) -> u8 { widths.get(index) else 0 }

// What's left after the rows from `first` to just before `end`.
pub spec fn skip(unread: Unread, widths: [u8], size: KeySize, first: Int, end: Int) -> Unread {
  decreases end - first

  if end <= first { return unread }
  skip(unread, widths, size, first, end - 1).after(row_of(widths, end - 1, size), size)
}

// The fields of a row, if the stream is at the row `first`.
pub spec fn fields_of(unread: Unread, widths: [u8], size: KeySize, first: Int, row: Int) -> Vector {
  skip(unread, widths, size, first, row).fields(row_of(widths, row, size), size)
}

// One of the fields of the series that comes next.
pub spec fn field_at(unread: Unread, widths: [u8], size: KeySize, index: Int) -> u64 {
  lanes = vector_size / size
  fields_of(unread, widths, size, 0, index / lanes).lane(index % lanes, size)
}

// What's left after the whole series, which is padded to a multiple of 64 fields.
pub spec fn after(unread: Unread, widths: [u8], size: KeySize) -> Unread {
  skip(unread, widths, size, 0, (widths.size + vector_size - 1) / vector_size * size)
}

pub proof fn skips_first_row(unread: Unread, widths: [u8], size: KeySize, first: Int, end: Int) {
  require first < end
  claim skip(unread, widths, size, first, end)
    == skip(unread.after(row_of(widths, first, size), size), widths, size, first + 1, end)
  decreases end - first

  if first + 1 < end { skips_first_row(unread, widths, size, first, end - 1) }
}

// Fields that have no bits are 0, and take nothing from the stream.
pub proof fn reads_nothing(unread: Unread, widths: [u8], size: KeySize, row: Int) {
  require (every width in widths { width == 0 }), every k in 0..8 { unread.counts.at64(k) < 64 }

  claim skip(unread, widths, size, 0, row) == unread
  claim every k in 0..vector_size / size {
    fields_of(unread, widths, size, 0, row).lane(k, size) == 0
  }

  decreases row

  if row > 0 {
    reads_nothing(unread, widths, size, row - 1)
    vectors.same_lanes(row_of(widths, row - 1, size), Vector {}, size)
  }

  vectors.same_lanes(row_of(widths, row, size), Vector {}, size)
  empty_fields_take_nothing(unread, size)
}

pub proof fn rows_ignore_padding(
  unread: Unread,
  widths: [u8],
  size: KeySize,
  end: Int,
  zeros: Int,
) {
  require not skip(unread, widths, size, 0, end).has_overrun

  claim not unread.has_overrun
  claim skip(unread.padded(zeros), widths, size, 0, end)
    == skip(unread, widths, size, 0, end).padded(zeros)
  claim every row in 0..end {
    fields_of(unread.padded(zeros), widths, size, 0, row) == fields_of(unread, widths, size, 0, row)
  }

  decreases end

  if end > 0 {
    model.padding_is_ignored(
      skip(unread, widths, size, 0, end - 1),
      zeros,
      row_of(widths, end - 1, size),
      size,
    )
    rows_ignore_padding(unread, widths, size, end - 1, zeros)
  }
}
