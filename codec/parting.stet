// Parts a column into the ticks of the numbers that are on a grid and the keys of the strays, which
// aren't, and joins them again.

import ./columns { Column }
import ./grids { Grid }
import ./keys { KeySize, largest }
import ./offsets { batch_size }
import ./vectors { number_at }

// Each number has a mark, which is 0 unless it's a stray. The ticks and the strays are packed.
pub data Parted { grid: Grid, marks: List<u8>, ticks: List<u8>, strays: List<u8> }

// How many of the numbers before this one are in the same part as it is.
spec fn rank(marks: [u8], at: Int) -> Int {
  if not (0 <= at < marks.size) { return 0 }
  if marks[at] == 0 { at - strays_in(marks[..at]) } else { strays_in(marks[..at]) }
}

// A number's rank is its rank in its batch, plus those of its part that came before the batch.
proof fn ranks_add_up(marks: [u8], start: Int, size: Int, at: Int) {
  require 0 <= start, start + size <= marks.size, 0 <= at < size

  spec batch = marks[start..start + size]
  spec before = strays_in(marks[..start])
  claim rank(marks, start + at)
    == rank(batch, at) + if batch[at] == 0 { start - before } else { before }
  claim 0
    <= rank(batch, at)
    < if batch[at] == 0 { size - strays_in(batch) } else { strays_in(batch) }
}

pub spec fn Parted.key(self, at: Int) -> u64 {
  if @marks.get(at) == 0 {
    @grid.key(number_at(@ticks, rank(@marks, at), @grid.tick_size))
  } else {
    number_at(@strays, rank(@marks, at), @grid.key_size)
  }
}

// Whether the parts have the first of these keys, one for each mark.
pub spec fn Parted.starts(self, keys: [u64]) -> Bool {
  @marks.size <= keys.size and every i in 0..@marks.size { @key(i) == keys[i] }
}

// Space to work on one batch.
data Room { keys: [u64; batch_size] = [0; batch_size], ticks: [u64; batch_size] = [0; batch_size] }

pub fn split<C: Column>(column: C, grid: Grid) -> Parted {
  require column.kind().size == grid.key_size

  spec keys = column.all_keys()
  claim result.grid == grid and result.is_whole()
  claim result.marks.size == keys.size and result.starts(keys)

  count = column.count()
  var parted = Parted { grid, marks: [], ticks: [], strays: [] }
  parted.marks.reserve(count)
  parted.ticks.reserve(count * grid.tick_size)

  var packed = [u8(0); 8 * batch_size], room = Room {}
  while parted.marks.size < count {
    // The parts so far have just the keys so far.
    invariant parted.grid == grid and parted.is_whole() and parted.starts(keys)
    decreases count - parted.marks.size

    batch_bytes = min(batch_size, count - parted.marks.size) * grid.key_size
    column.read_keys(parted.marks.size, edit packed[..batch_bytes])
    parted.add(packed[..batch_bytes], edit room, proof_only(keys))
  }

  parted
}

// Adds the next batch of keys.
fn Parted.add(edit self, packed: [u8], edit room: Room, keys: ProofOnly<List<u64>>) {
  spec added = packed.size / (old @grid).key_size
  proved require @is_whole() and @starts(keys), @marks.size + added <= keys.size
  proved require every i in 0..added {
    number_at(packed, i, @grid.key_size) == keys[@marks.size + i]
  }

  claim @grid == old @grid and @marks.size == old @marks.size + added
  claim @is_whole() and @starts(keys)

  spec earlier = self
  (start, size) = (@marks.size, packed.size / @grid.key_size)
  columns.unpack(packed, 0, @grid.key_size, edit room.keys[..size])
  var marks = [u8(0); batch_size]
  @grid.locate(room.keys[..size], edit room.ticks[..size], edit marks[..size])

  spec located = room
  batch = marks[..size]
  off = count_strays(batch)
  if off > 0 {
    keep_marked(edit room.ticks[..size], batch, 0)
    keep_marked(edit room.keys[..size], batch, 1)
  }

  spec before = strays_in(@marks)
  @marks.extend(batch)
  append(room.ticks[..size - off], @grid.tick_size, edit @ticks, proof_only(start - before))
  append(room.keys[..off], @grid.key_size, edit @strays, proof_only(before))

  prove @marks[..start] == earlier.marks and @marks[start..start + size] == batch
  prove every i in 0..start { @key(i) == keys[i] } by {
    ranks_add_up(@marks, 0, start, i)
    prove rank(@marks, i) == rank(earlier.marks, i)
    prove @key(i) == earlier.key(i)
  }

  prove every i in start..start + size { @key(i) == keys[i] } by {
    ranks_add_up(@marks, start, size, i - start)
    spec place = rank(batch, i - start)
    if @marks[i] == 0 {
      prove room.ticks[place] == located.ticks[i - start]
        and @grid.gives(room.ticks[place], keys[i])
      prove number_at(@ticks, rank(@marks, i), @grid.tick_size) == room.ticks[place]
    } else {
      prove room.keys[place] == keys[i]
      prove number_at(@strays, rank(@marks, i), @grid.key_size) == keys[i]
    }
  }
}

// How many of these marks are for strays.
pub spec fn strays_in(marks: [u8]) -> Int { marks.count(mark => mark != 0) }

simd fn count_strays(marks: [u8]) -> Size {
  claim result == strays_in(marks)

  marks.count(mark => mark != 0)
}

// Moves the numbers that have this mark to the front. It has no branch, since a marker for missing
// data can't be predicted.
fn keep_marked(edit numbers: [u64], marks: [u8], wanted: u8) {
  require numbers.size == marks.size
  proved require wanted <= 1, every mark in marks { mark <= 1 }
  claim every i, mark in marks {
    mark != wanted or numbers[rank(marks, i)] == (old numbers)[i]
  }

  var kept = 0
  for i, mark in marks {
    invariant kept == if wanted == 0 { i - strays_in(marks[..i]) } else { strays_in(marks[..i]) }
    invariant every k in 0..i {
      marks[k] != wanted or rank(marks, k) < kept and numbers[rank(marks, k)] == (old numbers)[k]
    }

    numbers[kept] = numbers[i]
    kept += Int(mark == wanted)
  }
}

// `first` is how many numbers are there already.
fn append(numbers: [u64], size: KeySize, edit packed: List<u8>, first: ProofOnly<Int>) {
  proved require packed.size == first * size

  claim packed.size == old packed.size + numbers.size * size
  claim every i in 0..first { number_at(packed, i, size) == number_at(old packed, i, size) }
  claim every i in first..first + numbers.size {
    numbers[i - first] > largest(size) or number_at(packed, i, size) == numbers[i - first]
  }

  at = packed.size
  packed.grow_by(numbers.size * size, 0)
  columns.pack(numbers, size, edit packed[at..])
}

// Whether there's a tick or a stray for each mark, and no more.
pub fn Parted.is_whole(self) -> Bool {
  off = count_strays(@marks)
  @strays.size == off * @grid.key_size and @ticks.size == (@marks.size - off) * @grid.tick_size
}

// Undoes `split`. It passes each batch of packed keys to `emit`, with the index of its first.
pub inline fn Parted.join(self, emit: fn(Int, [u8])) {
  proved require @is_whole()

  var packed = [u8(0); 8 * batch_size], room = Room {}, start: Size = 0, earlier_strays: Size = 0
  while start < @marks.size {
    // The marks so far say where the batch's ticks and strays start.
    invariant start <= @marks.size and earlier_strays == strays_in(@marks[..start])
    decreases @marks.size - start

    size = min(batch_size, @marks.size - start)
    batch_bytes = size * @grid.key_size
    earlier_strays += @read(start, size, earlier_strays, edit room, edit packed[..batch_bytes])
    emit(start, packed[..batch_bytes])
    start += size
  }
}

// Fills `packed` with a batch of keys, and returns how many of them are strays.
fn Parted.read(
  self,
  start: Size,
  size: Size,
  earlier_strays: Size,
  edit room: Room,
  edit packed: [u8],
) -> Size {
  proved require size <= batch_size,
    start + size <= @marks.size,
    packed.size == size * @grid.key_size
  proved require @is_whole(), earlier_strays == strays_in(@marks[..start])

  claim never panics
  claim earlier_strays + result == strays_in(@marks[..start + size])
  claim every i in 0..size { number_at(packed, i, @grid.key_size) == @key(start + i) }

  marks = @marks[start..start + size]
  off = count_strays(marks)
  on = size - off
  columns.unpack(@ticks, start - earlier_strays, @grid.tick_size, edit room.ticks[..on])
  @grid.keys_at(room.ticks[..on], edit room.keys[..on])
  columns.unpack(@strays, earlier_strays, @grid.key_size, edit room.keys[on..size])
  prove every i in 0..size {
    room.keys[rank(marks, i) + if marks[i] == 0 { 0 } else { on }] == @key(start + i)
  } by {
    ranks_add_up(@marks, start, size, i)
  }

  if off == 0 {
    columns.pack(room.keys[..size], @grid.key_size, edit packed)
  } else {
    // The ticks are done with, so their space is free.
    interleave(room.keys[..size], marks, edit room.ticks[..size])
    columns.pack(room.ticks[..size], @grid.key_size, edit packed)
  }

  off
}

// Puts keys in the order of their marks. In `sorted`, the strays come after all the others.
fn interleave(sorted: [u64], marks: [u8], edit numbers: [u64]) {
  require sorted.size == marks.size, numbers.size == marks.size
  claim never panics
  claim every i, mark in marks {
    numbers[i] == sorted[rank(marks, i) + if mark == 0 { 0 } else { marks.size - strays_in(marks) }]
  }

  first_stray = marks.size - count_strays(marks)
  var off = 0
  for i, mark in marks {
    invariant off == strays_in(marks[..i])

    is_stray = Int(mark != 0)
    numbers[i] = sorted[is_stray * (first_stray + off) + (1 - is_stray) * (i - off)]
    off += is_stray
  }
}
