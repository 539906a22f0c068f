// Codes a key that nearly fills a chunk by the lengths of its runs, in a Golomb code. That's much
// faster than coding each of them, and smaller. FORMAT.md has the layout.

import masks
import cursor/low_bits
import ./bits { has_unary }
import ./columns { Column }
import ./keys { KeySize }
import ./ranges { Count, max_keys }
import ./sampling
import ./vectors { Vector, of64, vector_size }

pub type Divisor = Int where 1 <= it <= max_keys

// A column that's been parted into its common key and the others, which are packed.
pub data Split { key: u64, count: Count, others: List<u8>, places: List<u32> }

const probe_size = 32
const batch_bytes = 4096

// Returns none unless seven keys in eight are the same. It may also miss a key that only just is.
pub fn split<C: Column>(column: C) -> Split? {
  (count, key_size) = (column.count(), column.kind().size)
  if count < probe_size { return none }
  probe = sampling.sorted_sample(column, probe_size)
  key = probe[probe_size / 2]
  if 4 * probe.count(other => other == key) < 3 * probe_size { return none }

  var others = List<u8>(), places = List<u32>()
  var packed = [u8(0); batch_bytes], found = [u16(0); batch_bytes]
  pattern = repeated(key, key_size)
  for start in 0..count by batch_bytes / key_size {
    bytes = min(batch_bytes, (count - start) * key_size)
    if bytes < batch_bytes { fill(edit packed, pattern) }
    column.read_keys(start, edit packed[..bytes])
    hits =
      found[..find_others(packed[..bytes.round_up(vector_size)], pattern, key_size, edit found)]
    if 8 * (places.size + hits.size) > count { return none }

    first = places.size
    places.grow_by(hits.size, 0)
    others.grow_by(hits.size * key_size, 0)
    for i, hit in hits {
      places[first + i] = u32(start + hit)
      columns.store(edit others, first + i, key_size, columns.load(packed, hit, key_size))
    }
  }

  Split { key, count: count - places.size, others, places }
}

// Packs the key as often as it fits.
fn repeated(key: u64, key_size: KeySize) -> u64 {
  require key <= u64.max_value() >> (64 - 8 * key_size)
  claim never panics

  key * (u64.max_value() / (u64.max_value() >> (64 - 8 * key_size)))
}

simd fn fill(edit packed: [u8], pattern: u64) {
  for row in 0..packed.size / vector_size {
    of64(_ => pattern).store(edit packed, row * vector_size)
  }
}

// Writes the index of each key that differs from the pattern, and returns how many there are.
simd fn find_others(packed: [u8], pattern: u64, key_size: Size, edit found: [u16]) -> Size {
  (common, size_bits) = (of64(_ => pattern), key_size.trailing_zeros() & 3)
  first_bytes = u64.max_value() / ((u64(1) << key_size) - 1)
  var count = 0
  for at in 0..packed.size by vector_size {
    keys = Vector.load(packed, at)
    var differs = masks.bitmask_x64(k => keys.at8(k) != common.at8(k))
    for step in 0..size_bits { differs |= differs >> (1 << step) }
    differs &= first_bytes
    while differs != 0 {
      found[count] = u16((at + masks.first_set_bit(differs)) >> size_bits)
      count += 1
      differs = masks.clear_first_set_bit(differs)
    }
  }

  count
}

// A remainder takes `width` bits if it's below the cutoff, and otherwise one more.
inline fn remainder_code(divisor: Divisor) -> (Int, Int) {
  width = u64(divisor).bit_width() - 1
  (width, (2 << width) - divisor)
}

// Returns the field that stands for a remainder, and its width.
inline fn remainder_field(remainder: Int, divisor: Divisor) -> (Int, Int) {
  require 0 <= remainder < divisor
  claim 0 <= result.1 <= 23 and 0 <= result.0 < 1 << result.1

  (width, cutoff) = remainder_code(divisor)
  (is_long, long) = (remainder >= cutoff, remainder + cutoff)
  (if is_long { (long >> 1) | ((long & 1) << width) } else { remainder }, width + Int(is_long))
}

// Returns the remainder whose field is in the lowest bits, and its width.
inline fn remainder_in(word: Int, divisor: Divisor) -> (Int, Int) {
  require word >= 0
  claim 0 <= result.0 < divisor and 0 <= result.1 <= 23

  (width, cutoff) = remainder_code(divisor)
  short = word & ((1 << width) - 1)
  is_long = Int(short >= cutoff)
  (short + (-is_long & (short + ((word >> width) & 1) - cutoff)), width + is_long)
}

proof fn remainders_come_back(remainder: Int, divisor: Divisor, word: Int) {
  require 0 <= remainder < divisor, 0 <= word < 1 << 63
  require word & ((1 << remainder_field(remainder, divisor).1) - 1)
    == remainder_field(remainder, divisor).0

  claim remainder_in(word, divisor) == (remainder, remainder_field(remainder, divisor).1)

  spec width = remainder_code(divisor).0
  spec cutoff = remainder_code(divisor).1
  spec short = word & ((1 << width) - 1)
  prove 0 <= width <= 22 and 0 < cutoff <= 1 << width
  if remainder >= cutoff {
    spec long = remainder + cutoff
    prove long < 2 << width
    long_field_splits(word, long, width)
    prove short >= cutoff and 2 * short + (long & 1) == long
  } else {
    prove short == remainder
  }
}

proof fn long_field_splits(word: Int, long: Int, width: Int) {
  require 0 <= width <= 22, 0 <= long < 2 << width, 0 <= word < 1 << 63
  require word & ((1 << (width + 1)) - 1) == (long >> 1) | ((long & 1) << width)

  claim word & ((1 << width) - 1) == long >> 1 and (word >> width) & 1 == long & 1 by {
    cases width
  }
}

// Whether the stream has the code for a run of `quotient * divisor + remainder` keys at `at`.
spec fn has_code(stream: [u8], at: Int, quotient: Int, remainder: Int, divisor: Divisor) -> Bool {
  quotient >= 0
    and 0 <= remainder < divisor
    and has_unary(stream, at, quotient)
    and low_bits.number_at(stream, at + quotient + 1, remainder_field(remainder, divisor).1)
      == remainder_field(remainder, divisor).0
}

// How many common keys come just before the other key with this index.
spec fn run_before(places: [u32], index: Int) -> Int {
  if not (0 <= index < places.size) { return 0 }
  if index == 0 { Int(places[0]) } else { max(Int(places[index]) - places[index - 1] - 1, 0) }
}

// How many bits the first `count` runs take.
spec fn size_of_runs(places: [u32], count: Int, divisor: Divisor) -> Int {
  claim result >= max(count, 0)
  decreases count

  if count <= 0 { return 0 }
  run = run_before(places, count - 1)
  size_of_runs(places, count - 1, divisor)
    + run / divisor
    + 1
    + remainder_field(run % divisor, divisor).1
}

spec fn has_runs(stream: [u8], places: [u32], count: Int, divisor: Divisor) -> Bool {
  every i in 0..count {
    run = run_before(places, i)
    has_code(stream, size_of_runs(places, i, divisor), run / divisor, run % divisor, divisor)
  }
}

// Whether the stream is just the runs that come before these places.
pub spec fn spells(stream: [u8], places: [u32], divisor: Divisor) -> Bool {
  stream.size == size_of_runs(places, places.size, divisor).ceil_div(8)
    and has_runs(stream, places, places.size, divisor)
}

// Returns the divisor, and the length of the run before each of the other keys.
pub fn Split.encode(self) -> (Divisor, List<u8>) {
  claim spells(result.1, @places, result.0)

  divisor = Divisor(1 + @count * 69 / (100 * max(@places.size, 1)))
  var out = low_bits.Writer(), next = u32(0)
  for i, place in @places {
    invariant next == if i == 0 { 0 } else { @places[i - 1] + 1 }
    invariant out.position() == size_of_runs(@places, i, divisor)
    invariant every stream: List<u8> {
      if bits.leads_to(out, stream) { has_runs(stream, @places, i, divisor) }
    }

    run = place - next
    prove run == run_before(@places, i)
    (field, width) = remainder_field(run % u32(divisor), divisor)
    bits.put_unary(edit out, run / u32(divisor))
    bits.put(edit out, field, width)
    next = place + 1
  }

  (divisor, bits.finish(out))
}

// Each place is after all those before it, and below `end`.
pub spec fn are_rising(places: [u32], end: Int) -> Bool {
  every j in 0..places.size {
    places[j] < end and every i in 0..j { places[i] < places[j] }
  }
}

// Returns the places of the other keys, or none unless the bytes have just that many, below `end`.
pub simd fn decode(bytes: [u8], divisor: Divisor, others: Count, end: Count) -> List<u32>? {
  claim never panics
  claim if result is some(places) { places.size == others and are_rising(places, end) }

  // It finds whatever places were written.
  claim every written: List<u32> {
    if is_sound(bytes, written, divisor, others, end) { result == written }
  }

  if others > 8 * bytes.size { return none }

  var places = List.filled(others, u32(0)), next = 0, position = 0
  for i in 0..others {
    invariant 0 <= next <= end and 0 <= position <= 64 * next and places.size == others
    invariant are_rising(places[..i], next) and next == if i == 0 { 0 } else { places[i - 1] + 1 }
    invariant every written: List<u32> {
      if is_sound(bytes, written, divisor, others, end) {
        position == size_of_runs(written, i, divisor)
          and every k in 0..i { places[k] == written[k] }
      }
    }

    found = read_run(bytes, position, divisor, end - next)
    prove every written: List<u32> {
      if is_sound(bytes, written, divisor, others, end) {
        found is some((run, after))
          and next + run == written[i]
          and after == size_of_runs(written, i + 1, divisor)
      }
    } by {
      spec run = run_before(written, i)
      prove next + run == written[i] and run / divisor * divisor + run % divisor == run
      prove has_code(bytes, position, run / divisor, run % divisor, divisor)
    }

    (run, after) = try found
    places[i] = u32(next + run)
    (next, position) = (next + run + 1, after)
  }

  if position.ceil_div(8) == bytes.size { places } else { none }
}

pub spec fn is_sound(bytes: [u8], places: [u32], divisor: Divisor, others: Int, end: Int) -> Bool {
  places.size == others and are_rising(places, end) and spells(bytes, places, divisor)
}

// Returns the run whose code is at `start`, and where that ends, unless it's `limit` long or more.
inline fn read_run(bytes: [u8], start: Int, divisor: Divisor, limit: Int) -> (Int, Int)? {
  proved require 0 <= start <= 1 << 32, 0 <= limit <= max_keys

  claim never panics
  claim if result is some((run, end)) {
    0 <= run < limit and start <= end <= start + 64 * (run + 1)
  }

  claim every quotient in 0..max_keys {
    every remainder in 0..divisor {
      if has_code(bytes, start, quotient, remainder, divisor)
          and quotient * divisor + remainder < limit {
        result is some((run, end))
          and run == quotient * divisor + remainder
          and end == start + quotient + 1 + remainder_field(remainder, divisor).1
      }
    }
  }

  var zeros = 0, word = low_bits.peek_at(bytes, start)
  while u32.wrap(word) == 0 {
    invariant 0 <= zeros <= limit and low_bits.word_matches(word, bytes, start + zeros, 0, 57)
    invariant every i in start..start + zeros { low_bits.bit_at(bytes, i) == 0 }
    decreases limit - zeros

    prove every i in start + zeros..start + zeros + 32 { low_bits.bit_at(bytes, i) == 0 } by {
      prove not has_bit(word, i - start - zeros)
    }

    zeros += 32
    if zeros >= limit { return none }
    word = low_bits.peek_at(bytes, start + zeros)
  }

  more = word.trailing_zeros() & 31
  rest = Int(word >> 1 >> more)
  proof finds_unary(bytes, start + zeros, word)
  prove has_unary(bytes, start, zeros + more)
  (remainder, width) = remainder_in(rest, divisor)
  prove every quotient in 0..max_keys {
    every written in 0..divisor {
      if has_code(bytes, start, quotient, written, divisor) {
        quotient == zeros + more
          and written == remainder
          and width == remainder_field(written, divisor).1
      }
    }
  } by {
    prove quotient == zeros + more
    low_bits.field_is_number(
      word,
      bytes,
      start + zeros,
      more + 1,
      remainder_field(written, divisor).1,
    )
    remainders_come_back(written, divisor, rest)
  }

  run = (zeros + more) * divisor + remainder
  if run < limit { (run, start + zeros + more + 1 + width) } else { none }
}

proof fn finds_unary(bytes: [u8], at: Int, word: u64) {
  require u32.wrap(word) != 0, low_bits.word_matches(word, bytes, at, 0, 57)
  claim word.trailing_zeros() < 32 and has_unary(bytes, at, word.trailing_zeros())

  prove has_bit(word, word.trailing_zeros())
  prove every i in at..at + word.trailing_zeros() { low_bits.bit_at(bytes, i) == 0 } by {
    prove not has_bit(word, i - at)
  }
}

// Undoes `split`. It passes each batch of packed keys to `emit`, with the index of its first.
pub inline fn Split.join(self, key_size: KeySize, emit: fn(Size, [u8])) {
  count = @count + @places.size
  var packed = [u8(0); batch_bytes], next = 0
  for start in 0..count by batch_bytes / key_size {
    invariant 0 <= next <= @places.size
    invariant if are_rising(@places, count) {
      every i in next..@places.size { @places[i] >= start }
    }

    size = min(batch_bytes / key_size, count - start)
    fill(edit packed, repeated(@key, key_size))
    next = match key_size {
      1 => @scatter<1>(next, start, edit packed)
      2 => @scatter<2>(next, start, edit packed)
      4 => @scatter<4>(next, start, edit packed)
      else => @scatter<8>(next, start, edit packed)
    }

    emit(start, packed[..size * key_size])
  }
}

// Stores the other keys from `first` on that belong in this batch, and returns the next one's
// index.
fn Split.scatter<size>(self, first: Int, start: Size, edit packed: [u8; batch_bytes]) -> Int {
  require 0 <= first <= @places.size
  claim first <= result <= @places.size
  claim result == @places.size or @places[result] >= start + batch_bytes / size

  for i in first..@places.size {
    at = Int(@places[i]) - start
    if at >= batch_bytes / size { return i }
    columns.store(edit packed, at, size, columns.load(@others, i, size))
  }

  @places.size
}
