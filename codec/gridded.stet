// Encodes and decodes a chunk that has a grid. Its marks, ticks and strays are each a plain chunk,
// with its own bins. FORMAT.md has the layout.

import cursor { Cursor }
import leb128
import ./chunk { Malformed }
import ./columns { Column }
import ./deciding
import ./grids { Grid, Places, Scale, Step }
import ./keys { KeySize, Kind }
import ./output { Output }
import ./parting { Parted }
import ./ranges { Count, max_keys }

// A plain chunk starts with its count, which is never 0.
pub const first_byte: u8 = 0

// A chunk's bytes. If it has no grid, it has no head, and one part.
pub type Written { head: List<u8>, parts: List<chunk.Written> }

pub fn Written.pieces(self) -> List<[u8]> {
  var pieces: List<[u8]> = [@head]
  for part in @parts { pieces.append(part.pieces()) }
  pieces
}

pub fn Written.size(self) -> Int { @head.size + @parts.sum(part => part.size()) }

pub fn Written.has_grid(self) -> Bool { not @head.is_empty() }

// The plain chunk is always written, since only its real size shows that a grid is no larger.
pub fn write<C: Column>(column: C, use_grids: Bool) -> Written {
  require 1 <= column.count() <= max_keys

  plain = chunk.write(column)
  grid = if use_grids { deciding.grid_to_try(plain, column.kind(), column.count()) } else { none }
  smaller(plain, if grid is some(found) { write_on(column, found) } else { none })
}

// A tie goes to the plain chunk, which older releases can read.
fn smaller(take plain: chunk.Written, take on_grid: Written?) -> Written {
  claim result.size() <= (old plain).size()
  claim if result.size() == (old plain).size() {
    not result.has_grid() and identical(result.parts, [old plain])
  }

  if on_grid is some(written) and written.size() < plain.size() { return written }
  Written { head: [], parts: [plain] }
}

// Returns none if no number is on the grid.
fn write_on<C: Column>(column: C, grid: Grid) -> Written? {
  require column.count() <= max_keys

  Parted { marks, ticks, strays, .. } = parting.split(column, grid)
  if ticks.is_empty() { return none }

  var head: List<u8> = [first_byte, u8(Int(grid.scale))]
  if grid.scale.is_decimal { head.push(u8(grid.places)) }
  leb128.put_zigzag(edit head, Int.wrap(grid.origin))
  leb128.put(edit head, grid.step)
  head.extend([u8(grid.tick_size), u8(not strays.is_empty())])

  var parts = [chunk.write(columns.of_keys(ticks, grid.tick_size), short_gaps: :ignore)].list()
  if not strays.is_empty() {
    parts.push(chunk.write(columns.of_keys(marks, 1)))
    parts.push(chunk.write(columns.of_keys(strays, grid.key_size)))
  }

  Written { head, parts }
}

// A chunk whose parts have been found, but not decoded.
pub type Chunk {
  at: Size,
  pub readonly grid: Grid,
  pub readonly count: Count,
  ticks: chunk.Chunk,
  strays: Strays?,
}
  claim if @strays is some(found) { found.marks.count == @count and found.marks.key_size == 1 }

data Strays { marks: chunk.Chunk, keys: chunk.Chunk }

pub fn Chunk.read(edit input: Cursor, kind: Kind) -> Chunk fails Malformed {
  claim never panics
  claim if succeeds {
    result.grid.key_size == kind.size
      and result.count > 0
      and input.remaining() < (old input).remaining()
  }

  at = input.position()
  found = Chunk.find(edit input, at, kind) catch _ { none }
  found else fail Malformed { at }
}

fn Chunk.find(edit input: Cursor, at: Size, kind: Kind) -> Chunk? {
  grid = try read_grid(edit input, kind)
  has_strays = input.u8()
  if has_strays > 1 { return none }
  ticks = chunk.Chunk.read(edit input, keys.unsigned_kind(grid.tick_size))
  if has_strays == 0 {
    return Chunk { at, grid, count: ticks.count, ticks, strays: none }
  }

  marks = chunk.Chunk.read(edit input, :uint8)
  strays = Strays { marks, keys: chunk.Chunk.read(edit input, kind) }
  if strays.marks.count != ticks.count + strays.keys.count { return none }
  Chunk { at, grid, count: strays.marks.count, ticks, strays }
}

fn read_grid(edit input: Cursor, kind: Kind) -> Grid? {
  if input.u8() != first_byte { return none }
  scale = try Scale.all.get(input.u8())
  places: Places = if scale.is_decimal { try Places.of(input.u8()) } else { 0 }
  origin = u64.wrap(input.zigzag_varint())
  step = try Step.of(input.varint())
  tick_size = try KeySize.of(input.u8())

  // Wider ticks would take more memory than the caller's limit allows for.
  if not scale.suits(kind) or tick_size > kind.size { return none }
  Grid { scale, places, origin, step, key_size: kind.size, tick_size }
}

// Returns the key of one of the chunk's numbers.
pub fn Chunk.any_key(self) -> u64 fails Malformed {
  claim never panics

  @grid.key_at(@ticks.any_key() catch _ { fail Malformed { at: @at } })
}

// Fills `out` with the chunk's numbers. If this fails, what's in `out` means nothing.
pub fn Chunk.decode<O: Output>(self, to: O, edit out: [O.Item]) fails Malformed {
  require to.key_size() == @grid.key_size, out.size == @count * to.stride()
  claim never panics

  problem = Malformed { at: @at }
  parted = @parts() catch _ { fail problem }
  if not parted.is_whole() { fail problem }
  parted.join((start, packed) => to.put_at(start, packed, edit out))
}

fn Chunk.parts(self) -> Parted fails Malformed {
  claim never panics
  claim if succeeds { result.grid == @grid and result.marks.size == @count }

  (marks, strays) = match @strays {
    some(found) => (packed_keys(found.marks), packed_keys(found.keys))
    none => (List.filled(@count, u8(0)), List<u8>())
  }

  Parted { grid: @grid, marks, ticks: packed_keys(@ticks), strays }
}

fn packed_keys(part: chunk.Chunk) -> List<u8> fails Malformed {
  claim never panics
  claim if succeeds { result.size == part.count * part.key_size }

  var packed = List.filled(part.count * part.key_size, u8(0))
  part.decode(output.of_keys(part.key_size), edit packed)
  packed
}
