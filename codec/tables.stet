// Looks up many indexes at once, in a table of numbers of 1, 2, 4 or 8 bytes.

import ./columns
import ./keys { KeySize, largest }
import ./vectors { Vector, from_bytes, number_at, of8, same_numbers, vector_size }

// A table of up to this many entries has indexes of one byte, and is read by vector shuffles.
pub const max_short = 256

// A longer one is padded to this many, so that its lookups need no guard. An index is a slot or a
// label, and there are never more of those.
const max_long = 4096

pub inline fn index_size(entries: Int) -> Int {
  if entries <= max_short { 1 } else { 2 }
}

// One byte of each of a short table's entries.
pub data Plane { quarters: [[u8; vector_size]; 4] = [[0; vector_size]; 4] }

pub inline fn Plane.get(self, index: Int) -> u8 {
  @quarters[index / vector_size][index % vector_size]
}

pub inline fn Plane.set(edit self, index: Int, byte: u8) {
  @quarters[index / vector_size][index % vector_size] = byte
}

// The number that has a byte in each of the planes.
pub spec fn entry_in(planes: [Plane], index: Int) -> u64 {
  opaque

  if planes.size == 0 or not (0 <= index < max_short) { return 0 }
  from_bytes(planes.size, place => if 0 <= place < planes.size {
    planes[place].get(index)
  } else {
    0
  })
}

// Puts the numbers' lowest bytes in the first plane, and so on.
pub simd fn split_into(edit planes: [Plane], numbers: [u64]) {
  require planes.size <= 8, numbers.size <= max_short
  claim if planes.size is 1 | 2 | 4 | 8 {
    every i, number in numbers { entry_in(planes, i) == number & largest(planes.size) }
  }

  for quarter in 0..numbers.size.ceil_div(vector_size) {
    part = numbers.chunk_up_to(quarter, vector_size)
    for place, edit plane in planes {
      edit bytes = plane.quarters[quarter][..part.size]
      for i, number in part { bytes[i] = u8.wrap(number >> (8 * place)) }
    }
  }

  prove every place in 0..planes.size {
    every i, number in numbers { planes[place].get(i) == byte_of(number, place) }
  }
}

// Each index has to be in the first `quarters` of the plane, which is 1, 2 or 4.
pub inline fn Plane.look_up<quarters>(self, indexes: Vector) -> Vector {
  claim every k in 0..vector_size {
    if indexes.at8(k) < quarters * vector_size { result.at8(k) == @get(indexes.at8(k)) }
  }

  of8(k => {
    index = indexes.at8(k)
    (a, b) = (@quarters[0][index & 63], @quarters[1][index & 63])
    (c, d) = (@quarters[2][index & 63], @quarters[3][index & 63])
    low = if quarters == 1 or index & 64 == 0 { a } else { b }
    high = if index & 64 == 0 { c } else { d }
    if quarters <= 2 or index & 128 == 0 { low } else { high }
  })
}

// A table of single bytes may be this long and still be read by shuffles, a plane at a time.
const max_paged = 4 * max_short

// A short table has a plane for each byte of an entry, and a paged one has a plane for each 256
// entries. Any other has its entries one after another.
pub type Table {
  pub readonly count: Size,
  pub readonly entry_size: KeySize,
  planes: List<Plane>,
  entries: List<u8>,
  numbers: ProofOnly<List<u64>>,
}
  claim @numbers.size == @count and @count <= max_long
  claim if @count <= max_short {
    @planes.size == @entry_size and every i, number in @numbers { entry_in(@planes, i) == number }
  } else if @entry_size == 1 and @count <= max_paged {
    @planes.size == @count.ceil_div(max_short)
      and every i, number in @numbers { paged_entry(@planes, i) == number }
  } else {
    @entries.size >= max_long * @entry_size
      and every i, number in @numbers { number_at(@entries, i, @entry_size) == number }
  }

spec fn paged_entry(pages: [Plane], index: Int) -> u64 {
  if 0 <= index < pages.size * max_short {
    pages[index / max_short].get(index % max_short)
  } else {
    0
  }
}

pub spec fn Table.entry(self, index: Int) -> u64 { @numbers.get(index) else 0 }

// Keeps the low `entry_size` bytes of each number.
pub fn Table.new(numbers: [u64], entry_size: KeySize) -> Table {
  require numbers.size <= max_long
  claim never panics
  claim result.count == numbers.size and result.entry_size == entry_size
  claim every i, number in numbers { result.entry(i) == number & largest(entry_size) }

  var planes = List<Plane>(), entries = List<u8>()
  if numbers.size <= max_short {
    planes = List.filled(entry_size, Plane {})
    split_into(edit planes, numbers)
  } else if entry_size == 1 and numbers.size <= max_paged {
    planes = List.filled(numbers.size.ceil_div(max_short), Plane {})
    for page in 0..planes.size {
      invariant every i in 0..min(page * max_short, numbers.size) {
        paged_entry(planes, i) == numbers[i] & 0xff
      }

      split_into(edit planes[page..page + 1], numbers.chunk_up_to(page, max_short))
    }
  } else {
    entries = List.filled(max_long * entry_size + 8, 0)
    for i, number in numbers {
      invariant every k in 0..i {
        number_at(entries, k, entry_size) == numbers[k] & largest(entry_size)
      }

      entries.store_le64(i * entry_size, number)
      prove number_at(entries, i, entry_size) == number & largest(entry_size)
    }
  }

  Table {
    count: numbers.size,
    entry_size,
    planes,
    entries,
    numbers: proof_only(numbers.map(number => number & largest(entry_size))),
  }
}

// Whether `out` has the entry for each of the first `size` indexes that's in the table.
pub spec fn Table.gives(self, indexes: [u8], size: Int, out: [u8]) -> Bool {
  every k in 0..size {
    index = Int(number_at(indexes, k, index_size(@count)))
    index >= @count or number_at(out, k, @entry_size) == @entry(index)
  }
}

// Writes the entry for each of the first `size` indexes, which have to be in the table.
pub fn Table.look_up(self, indexes: [u8], size: Size, edit out: [u8]) {
  require size % vector_size == 0
  require indexes.size >= size * index_size(@count), out.size >= size * @entry_size
  claim never panics
  claim @gives(indexes, size, out) and out[size * @entry_size..] == (old out)[size * @entry_size..]

  match @entry_size {
    1 => @look_up_sized<1>(indexes, size, edit out)
    2 => @look_up_sized<2>(indexes, size, edit out)
    4 => @look_up_sized<4>(indexes, size, edit out)
    else => @look_up_sized<8>(indexes, size, edit out)
  }
}

inline fn Table.look_up_sized<entry_size>(self, indexes: [u8], size: Size, edit out: [u8]) {
  proved require entry_size == @entry_size, size % vector_size == 0
  claim @gives(indexes, size, out) and out[size * entry_size..] == (old out)[size * entry_size..]

  edit found = out[..size * entry_size]
  if @count <= vector_size {
    shuffle<entry_size, 1>(@planes, indexes[..size], edit found)
  } else if @count <= 2 * vector_size {
    shuffle<entry_size, 2>(@planes, indexes[..size], edit found)
  } else if @count <= max_short {
    shuffle<entry_size, 4>(@planes, indexes[..size], edit found)
  } else if entry_size == 1 and @count <= max_paged {
    shuffle_pages(@planes, indexes[..2 * size], edit found)
  } else {
    gather<entry_size>(@entries, indexes[..2 * size], edit found)
  }
}

simd fn shuffle<size, quarters>(planes: [Plane], indexes: [u8], edit out: [u8]) {
  require planes.size == size, out.size == size * indexes.size

  claim every i in 0..indexes.size / vector_size * vector_size {
    indexes[i] >= quarters * vector_size or number_at(out, i, size) == entry_in(planes, indexes[i])
  }

  for row in 0..indexes.size / vector_size {
    at = Vector.load(indexes, row * vector_size)
    shuffle_row<size, quarters>(
      planes,
      at,
      edit out[row * vector_size * size..(row + 1) * vector_size * size],
    )
  }
}

inline fn shuffle_row<size, quarters>(planes: [Plane], indexes: Vector, edit entries: [u8]) {
  proved require planes.size == size, entries.size == size * vector_size

  claim every k in 0..vector_size {
    indexes.at8(k) >= quarters * vector_size
      or number_at(entries, k, size) == entry_in(planes, indexes.at8(k))
  }

  var found = [[u8(0); vector_size]; size]
  for place in 0..size {
    found[place] = planes[place].look_up<quarters>(indexes).bytes
  }

  for k in 0..vector_size {
    invariant every j in 0..k {
      every place in 0..size { entries[j * size + place] == found[place][j] }
    }

    for place in 0..size { entries[k * size + place] = found[place][k] }
  }
}

simd fn shuffle_pages(pages: [Plane], indexes: [u8], edit out: [u8]) {
  require indexes.size == 2 * out.size

  claim every i in 0..out.size / vector_size * vector_size {
    index = Int(number_at(indexes, i, 2))
    index >= pages.size * max_short or out[i] == paged_entry(pages, index)
  }

  for row in 0..out.size / vector_size {
    pairs = indexes.chunk(row, 2 * vector_size)
    (low, high) = (of8(k => pairs[2 * k]), of8(k => pairs[2 * k + 1]))

    var found = pages[0].look_up<4>(low)
    for page in 1..pages.size {
      invariant every k in 0..vector_size {
        high.at8(k) >= page or found.at8(k) == pages[high.at8(k)].get(low.at8(k))
      }

      (here, number) = (pages[page].look_up<4>(low), u8(page))
      found = of8(k => if high.at8(k) == number { here.at8(k) } else { found.at8(k) })
    }

    found.store(edit out, row * vector_size)
  }
}

simd fn gather<size>(entries: [u8], indexes: [u8], edit out: [u8]) {
  require entries.size >= size * max_long, 2 * out.size == size * indexes.size
  claim are_gathered(entries, indexes, indexes.size / 16 * 8, size, out)

  for group in 0..indexes.size / 16 {
    spec before = out
    (picks, start) = (indexes.chunk(group, 16), 8 * size * group)
    edit found = out[start..start + 8 * size]
    for k in 0..8 {
      invariant are_gathered(entries, picks, k, size, found)

      columns.store(
        edit found,
        k,
        size,
        columns.load(entries, picks.load_le16(2 * k) % max_long, size),
      )
    }

    proof same_numbers(out, 0, before, 0, 8 * group, size)
  }
}

spec fn are_gathered(entries: [u8], indexes: [u8], count: Int, size: Int, out: [u8]) -> Bool {
  every i in 0..count {
    number_at(out, i, size) == number_at(entries, Int(number_at(indexes, i, 2)) % max_long, size)
  }
}
