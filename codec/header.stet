// The header before an array's chunks, and the checksum after them. FORMAT.md has the layout.

import cursor { Cursor }
import ./checksum
import ./errors { Error }
import ./keys { Kind }

const magic = "BINS"
pub const header_size = 6
pub const checksum_size = 4

pub table Version | number: u8 {
  original        | 1  // It has its own kind of chunk, and is only read.
  plain           | 2
  with_grids      | 3
}

pub const latest_version = Version.with_grids.number

// What the header says.
pub data Format { version: Version, kind: Kind }

// An array is written in the earliest version that can hold it, so that more releases can read it.
pub fn Format.to_write(kind: Kind, has_grid: Bool) -> Format {
  Format { version: if has_grid { :with_grids } else { :plain }, kind }
}

// Fills in the header and the checksum, around chunks that are already in place.
pub fn seal(edit array: [u8], format: Format) {
  size = array.size - checksum_size
  array[..4].copy_from(magic)
  (array[4], array[5]) = (format.version.number, u8(Int(format.kind)))
  array.store_le32(size, checksum.crc32c(array[..size]))
}

// Checks the header and the checksum. Returns the format, and the input from the first chunk on.
pub inline fn open(array: [u8]) -> (Format, Cursor) fails Error {
  claim never panics
  claim terminates

  if not array.starts_with(magic) { fail :not_this_format }
  if array.size < header_size + checksum_size { fail :bad_checksum }

  // A later version may have another checksum.
  version =
    Version.all.first_where(known => has_version(array, known)) else fail :unknown_version(array[4])
  body = array[..array.size - checksum_size]
  if checksum.crc32c(body) != array.load_le32(body.size) { fail :bad_checksum }
  kind = Kind.all.get(body[5]) else fail :unknown_kind(body[5])

  var input = cursor.new(body)
  _ = input.bytes(header_size) catch _ { panic("the header's size was checked") }
  (Format { version, kind }, input)
}

pub fn has_version(array: [u8], version: Version) -> Bool { array[4] == version.number }
