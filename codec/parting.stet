// Parts a column into the ticks of the numbers that are on a grid and the keys of the strays, which
// aren't, and joins them again.

import ./columns { Column }
import ./grids { Grid }
import ./keys { KeySize }
import ./offsets { batch_size }

// Each number has a mark, which is 0 unless it's a stray. The ticks and the strays are packed.
pub data Parted { grid: Grid, marks: List<u8>, ticks: List<u8>, strays: List<u8> }

pub fn split<C: Column>(column: C, grid: Grid) -> Parted {
  require column.kind().size == grid.key_size

  count = column.count()
  var marks = List.filled(count, u8(0)), ticks = List<u8>(), strays = List<u8>()
  ticks.reserve(count * grid.tick_size)

  var packed = [u8(0); 8 * batch_size]
  var numbers = [u64(0); batch_size], found = [u64(0); batch_size]
  for start in 0..count by batch_size {
    size = min(batch_size, count - start)
    column.read_keys(start, edit packed[..size * grid.key_size])
    unpack(packed, 0, grid.key_size, edit numbers[..size])
    edit batch = marks[start..start + size]
    grid.locate(numbers[..size], edit found[..size], edit batch)

    off = count_strays(batch)
    if off > 0 {
      keep_marked(edit found[..size], batch, 0)
      keep_marked(edit numbers[..size], batch, 1)
    }

    append(found[..size - off], grid.tick_size, edit ticks)
    append(numbers[..off], grid.key_size, edit strays)
  }

  Parted { grid, marks, ticks, strays }
}

// How many of these marks are for strays.
pub spec fn strays_in(marks: [u8]) -> Int { marks.count(mark => mark != 0) }

simd fn count_strays(marks: [u8]) -> Size {
  claim result == strays_in(marks)

  marks.count(mark => mark != 0)
}

// Moves the numbers that have this mark to the front. It has no branch, since a marker for missing
// data can't be predicted.
fn keep_marked(edit numbers: [u64], marks: [u8], wanted: u8) {
  require numbers.size == marks.size

  var kept = 0
  for i, mark in marks {
    numbers[kept] = numbers[i]
    kept += Int(mark == wanted)
  }
}

fn append(numbers: [u64], size: KeySize, edit packed: List<u8>) {
  at = packed.size
  packed.grow_by(numbers.size * size, 0)
  pack(numbers, size, edit packed[at..])
}

// Whether there's a tick or a stray for each mark, and no more.
pub fn Parted.is_whole(self) -> Bool {
  off = count_strays(@marks)
  @strays.size == off * @grid.key_size and @ticks.size == (@marks.size - off) * @grid.tick_size
}

// Undoes `split`. It passes each batch of packed keys to `emit`, with the index of its first.
pub inline fn Parted.join(self, emit: fn(Int, [u8])) {
  proved require @is_whole()

  var packed = [u8(0); 8 * batch_size], numbers = [u64(0); batch_size]
  var found = [u64(0); batch_size], earlier_strays = 0, start = 0
  while start < @marks.size {
    invariant 0 <= start <= @marks.size and earlier_strays == strays_in(@marks[..start])
    decreases @marks.size - start

    marks = @marks[start..min(start + batch_size, @marks.size)]
    (size, off) = (marks.size, count_strays(marks))
    unpack(@ticks, start - earlier_strays, @grid.tick_size, edit numbers[..size - off])
    @grid.keys_at(numbers[..size - off], edit found[..size - off])

    batch_bytes = size * @grid.key_size
    if off == 0 {
      pack(found[..size], @grid.key_size, edit packed[..batch_bytes])
    } else {
      unpack(@strays, earlier_strays, @grid.key_size, edit found[size - off..size])
      interleave(found[..size], marks, edit numbers[..size])
      pack(numbers[..size], @grid.key_size, edit packed[..batch_bytes])
    }

    emit(start, packed[..batch_bytes])
    (start, earlier_strays) = (start + size, earlier_strays + off)
  }
}

// Puts keys in the order of their marks. In `sorted`, the strays come after all the others.
fn interleave(sorted: [u64], marks: [u8], edit numbers: [u64]) {
  require sorted.size == marks.size, numbers.size == marks.size
  claim never panics

  first_stray = marks.size - count_strays(marks)
  var off = 0
  for i, mark in marks {
    invariant off == strays_in(marks[..i])

    is_stray = Int(mark != 0)
    numbers[i] = sorted[is_stray * (first_stray + off) + (1 - is_stray) * (i - off)]
    off += is_stray
  }
}

// Reads the packed numbers from the one at `first` on.
simd fn unpack(packed: [u8], first: Size, size: KeySize, edit numbers: [u64]) {
  require (first + numbers.size) * size <= packed.size
  claim never panics

  match size {
    1 => unpack_as<1>(packed, first, edit numbers)
    2 => unpack_as<2>(packed, first, edit numbers)
    4 => unpack_as<4>(packed, first, edit numbers)
    else => unpack_as<8>(packed, first, edit numbers)
  }
}

inline fn unpack_as<size>(packed: [u8], first: Size, edit numbers: [u64]) {
  require (first + numbers.size) * size <= packed.size

  for i, edit number in numbers { number = columns.load(packed, first + i, size) }
}

simd fn pack(numbers: [u64], size: KeySize, edit packed: [u8]) {
  require packed.size == numbers.size * size
  claim never panics

  match size {
    1 => pack_as<1>(numbers, edit packed)
    2 => pack_as<2>(numbers, edit packed)
    4 => pack_as<4>(numbers, edit packed)
    else => pack_as<8>(numbers, edit packed)
  }
}

inline fn pack_as<size>(numbers: [u64], edit packed: [u8]) {
  require packed.size == numbers.size * size

  for i, number in numbers { columns.store(edit packed, i, size, number) }
}
