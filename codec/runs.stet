// Codes a key that nearly fills a chunk by the lengths of its runs, in a Golomb code. That's much
// faster than coding each of them, and smaller. FORMAT.md has the layout.

import masks
import cursor/low_bits
import ./columns { Column }
import ./keys { KeySize }
import ./ranges { Count, max_keys }
import ./sampling
import ./vectors { Vector, of64, vector_size }

pub type Divisor = Int where 1 <= it <= max_keys

// A column that's been parted into its common key and the others, which are packed.
pub data Split { key: u64, count: Count, others: List<u8>, places: List<u32> }

const probe_size = 32
const batch_bytes = 4096

// Returns none unless seven keys in eight are the same. It may also miss a key that only just is.
pub fn split<C: Column>(column: C) -> Split? {
  (count, key_size) = (column.count(), column.kind().size)
  if count < probe_size { return none }
  probe = sampling.sorted_sample(column, probe_size)
  key = probe[probe_size / 2]
  if 4 * probe.count(other => other == key) < 3 * probe_size { return none }

  var others = List<u8>(), places = List<u32>()
  var packed = [u8(0); batch_bytes], found = [u16(0); batch_bytes]
  pattern = repeated(key, key_size)
  for start in 0..count by batch_bytes / key_size {
    bytes = min(batch_bytes, (count - start) * key_size)
    if bytes < batch_bytes { fill(edit packed, pattern) }
    column.read_keys(start, edit packed[..bytes])
    hits =
      found[..find_others(packed[..bytes.round_up(vector_size)], pattern, key_size, edit found)]
    if 8 * (places.size + hits.size) > count { return none }

    first = places.size
    places.grow_by(hits.size, 0)
    others.grow_by(hits.size * key_size, 0)
    for i, hit in hits {
      places[first + i] = u32(start + hit)
      columns.store(edit others, first + i, key_size, columns.load(packed, hit, key_size))
    }
  }

  Split { key, count: count - places.size, others, places }
}

// Packs the key as often as it fits.
fn repeated(key: u64, key_size: KeySize) -> u64 {
  require key <= u64.max_value() >> (64 - 8 * key_size)
  claim never panics

  key * (u64.max_value() / (u64.max_value() >> (64 - 8 * key_size)))
}

simd fn fill(edit packed: [u8], pattern: u64) {
  for row in 0..packed.size / vector_size {
    of64(_ => pattern).store(edit packed, row * vector_size)
  }
}

// Writes the index of each key that differs from the pattern, and returns how many there are.
simd fn find_others(packed: [u8], pattern: u64, key_size: Size, edit found: [u16]) -> Size {
  (common, size_bits) = (of64(_ => pattern), key_size.trailing_zeros() & 3)
  first_bytes = u64.max_value() / ((u64(1) << key_size) - 1)
  var count = 0
  for at in 0..packed.size by vector_size {
    keys = Vector.load(packed, at)
    var differs = masks.bitmask_x64(k => keys.at8(k) != common.at8(k))
    for step in 0..size_bits { differs |= differs >> (1 << step) }
    differs &= first_bytes
    while differs != 0 {
      found[count] = u16((at + masks.first_set_bit(differs)) >> size_bits)
      count += 1
      differs = masks.clear_first_set_bit(differs)
    }
  }

  count
}

// A remainder takes `bits` bits if it's below the cutoff, and otherwise one more.
inline fn remainder_code(divisor: Divisor) -> (Int, Int) {
  bits = u64(divisor).bit_width() - 1
  (bits, (2 << bits) - divisor)
}

// Returns the divisor, and the length of the run before each of the other keys.
pub fn Split.encode(self) -> (Divisor, List<u8>) {
  divisor = Divisor(1 + @count * 69 / (100 * max(@places.size, 1)))
  (bits, cutoff) = remainder_code(divisor)
  var out = low_bits.Writer(), next = u32(0)
  for place in @places {
    (quotient, remainder) = ((place - next) / u32(divisor), Int((place - next) % u32(divisor)))
    (is_long, long) = (remainder >= cutoff, remainder + cutoff)
    out.unary(quotient)
    out.put(
      if is_long { (long >> 1) | ((long & 1) << bits) } else { remainder },
      bits + Int(is_long),
    )
    next = place + 1
  }

  (divisor, out.finish())
}

// Each place is after all those before it, and below `end`.
pub spec fn are_rising(places: [u32], end: Int) -> Bool {
  every j in 0..places.size {
    places[j] < end and every i in 0..j { places[i] < places[j] }
  }
}

// Returns the places of the other keys, or none unless the bytes have just that many, below `end`.
pub simd fn decode(bytes: [u8], divisor: Divisor, others: Count, end: Count) -> List<u32>? {
  claim never panics
  claim if result is some(places) { places.size == others and are_rising(places, end) }

  if others > 8 * bytes.size { return none }

  (bits, cutoff) = remainder_code(divisor)
  var places = List.filled(others, u32(0)), next = 0, position = 0
  for i in 0..others {
    invariant 0 <= next <= end and 0 <= position <= 64 * next and places.size == others
    invariant are_rising(places[..i], next)

    var word = low_bits.peek_at(bytes, position)
    spec first = next
    while u32.wrap(word) == 0 {
      invariant first <= next <= end and 0 <= position <= 64 * next
      decreases end - next

      (next, position) = (next + 32 * divisor, position + 32)
      if next >= end { return none }
      word = low_bits.peek_at(bytes, position)
    }

    quotient = word.trailing_zeros() & 31
    rest = Int(word >> 1 >> quotient)
    short = rest & ((1 << bits) - 1)
    is_long = Int(short >= cutoff)
    next += quotient * divisor + short + (-is_long & (short + ((rest >> bits) & 1) - cutoff))
    position += quotient + 1 + bits + is_long
    if next >= end { return none }
    places[i] = u32(next)
    next += 1
  }

  if position.ceil_div(8) == bytes.size { places } else { none }
}

// Undoes `split`. It passes each batch of packed keys to `emit`, with the index of its first.
pub inline fn Split.join(self, key_size: KeySize, emit: fn(Size, [u8])) {
  count = @count + @places.size
  var packed = [u8(0); batch_bytes], next = 0
  for start in 0..count by batch_bytes / key_size {
    invariant 0 <= next <= @places.size
    invariant if are_rising(@places, count) {
      every i in next..@places.size { @places[i] >= start }
    }

    size = min(batch_bytes / key_size, count - start)
    fill(edit packed, repeated(@key, key_size))
    next = match key_size {
      1 => @scatter<1>(next, start, edit packed)
      2 => @scatter<2>(next, start, edit packed)
      4 => @scatter<4>(next, start, edit packed)
      else => @scatter<8>(next, start, edit packed)
    }

    emit(start, packed[..size * key_size])
  }
}

// Stores the other keys from `first` on that belong in this batch, and returns the next one's
// index.
fn Split.scatter<size>(self, first: Int, start: Size, edit packed: [u8; batch_bytes]) -> Int {
  require 0 <= first <= @places.size
  claim first <= result <= @places.size
  claim result == @places.size or @places[result] >= start + batch_bytes / size

  for i in first..@places.size {
    at = Int(@places[i]) - start
    if at >= batch_bytes / size { return i }
    columns.store(edit packed, at, size, columns.load(@others, i, size))
  }

  @places.size
}
