// Codes a key that nearly fills a chunk by the lengths of its runs, in a Golomb code. That's much
// faster than coding each of them, and smaller. FORMAT.md has the layout.

part proofs/runs

import masks
import cursor/low_bits
import ./bits { has_unary }
import ./columns { Column }
import ./keys { KeySize, largest }
import ./ranges { Count, max_keys }
import ./sampling
import ./vectors { Vector, number_at, of16, of32, of64, of8, same_numbers, vector_size }

pub type Divisor = Int where 1 <= it <= max_keys

// A column that's been parted into its common key and the others, which are packed.
pub data Split { key: u64, count: Count, others: List<u8>, places: List<u32> }

// Whether the others are the keys at their places, and every key elsewhere is the common one.
pub spec fn Split.has(self, keys: [u64], key_size: KeySize) -> Bool {
  @count + @places.size == keys.size
    and @key <= largest(key_size)
    and are_others(@others, @places, keys, keys.size, @key, key_size)
}

spec fn are_others(
  others: [u8],
  places: [u32],
  keys: [u64],
  end: Int,
  key: u64,
  key_size: KeySize,
) -> Bool {
  end <= keys.size
    and are_rising(places, end)
    and others.size == places.size * key_size
    and (every n, place in places { number_at(others, n, key_size) == keys[place] })
    and every i in 0..end {
      keys[i] == key or any place in places { place == i }
    }
}

const probe_size = 32
const batch_bytes = 4096

// Returns none unless seven keys in eight are the same. It may also miss a key that only just is.
pub fn split<C: Column>(column: C) -> Split? {
  require column.count() <= max_keys
  claim if result is some(parts) { parts.has(column.all_keys(), column.kind().size) }

  (count, key_size) = (column.count(), KeySize(column.kind().size))
  if count < probe_size { return none }
  probe = sampling.sorted_sample(column, probe_size)
  key = probe[probe_size / 2]
  if 4 * probe.count(other => other == key) < 3 * probe_size { return none }

  var others = List<u8>(), places = List<u32>()
  var packed = [u8(0); batch_bytes], found = [u16(0); batch_bytes]
  common = repeated(key, key_size)
  var start = 0
  while start < count {
    invariant 0 <= start and are_others(others, places, column.all_keys(), start, key, key_size)

    size = min(batch_bytes / key_size, count - start)
    hits = find_in_batch(column, start, size, common, edit packed, edit found)
    if 8 * (places.size + hits) > count { return none }

    spec earlier = places
    add_others(packed, found[..hits], start, key_size, edit others, edit places)
    prove every i in start..start + size {
      column.all_keys()[i] == key or any place in places { place == i }
    } by {
      if found[..hits].find_where(hit => hit == i - start) is some(n) {
        prove places[earlier.size + n] == i
      }
    }

    prove every i in 0..start {
      column.all_keys()[i] == key or any place in places { place == i }
    }

    start += size
  }

  Split { key, count: count - places.size, others, places }
}

// Reads `size` keys, writes the index of each that isn't the common one, and returns their number.
inline fn find_in_batch<C: Column>(
  column: C,
  start: Size,
  size: Size,
  common: Vector,
  edit packed: [u8; batch_bytes],
  edit found: [u16; batch_bytes],
) -> Size {
  spec key_size = column.kind().size
  spec key = common.lane(0, key_size)
  proved require is_filled(common.bytes, key, key_size)

  claim every i in 0..size {
    number_at(packed, i, key_size) == column.all_keys()[start + i]
  }

  claim result <= batch_bytes and are_hits(found[..result], packed, size, key, key_size)

  bytes = size * column.kind().size
  if bytes < batch_bytes { fill(edit packed, common, proof_only(key_size)) }
  spec filled = packed
  column.read_keys(start, edit packed[..bytes])
  proof same_numbers(packed[..bytes], 0, packed, 0, size, key_size)
  proof same_numbers(packed, size, filled, size, batch_bytes / key_size - size, key_size)

  used = packed[..bytes.round_up(vector_size)]
  find_others(used, common, column.kind().size, edit found)
}

inline fn add_others(
  packed: [u8],
  hits: [u16],
  start: Size,
  key_size: KeySize,
  edit others: List<u8>,
  edit places: List<u32>,
) {
  spec first = old places.size
  proved require others.size == places.size * key_size

  claim places.size == first + hits.size and others.size == places.size * key_size
  claim every n in 0..first {
    places[n] == (old places)[n]
      and number_at(others, n, key_size) == number_at(old others, n, key_size)
  }

  claim every n in first..places.size {
    places[n] == start + hits[n - first]
      and number_at(others, n, key_size) == number_at(packed, hits[n - first], key_size)
  }

  at = places.size
  places.grow_by(hits.size, 0)
  others.grow_by(hits.size * key_size, 0)
  for i, hit in hits {
    invariant places.size == first + hits.size and others.size == places.size * key_size

    invariant every n in first..first + i {
      places[n] == start + hits[n - first]
        and number_at(others, n, key_size) == number_at(packed, hits[n - first], key_size)
    }

    places[at + i] = u32(start + hit)
    columns.store(edit others, at + i, key_size, columns.load(packed, hit, key_size))
  }
}

spec fn is_filled(packed: [u8], key: u64, key_size: Int) -> Bool {
  key_size > 0 and every i in 0..packed.size / key_size { number_at(packed, i, key_size) == key }
}

// Packs the key as often as it fits.
fn repeated(key: u64, key_size: KeySize) -> Vector {
  require key <= largest(key_size)
  claim never panics
  claim is_filled(result.bytes, key, key_size)

  match key_size {
    1 => of8(_ => u8(key))
    2 => of16(_ => u16(key))
    4 => of32(_ => u32(key))
    else => of64(_ => key)
  }
}

simd fn fill(edit packed: [u8; batch_bytes], common: Vector, key_size: ProofOnly<KeySize>) {
  spec key = common.lane(0, key_size)
  proved require is_filled(common.bytes, key, key_size)
  claim never panics
  claim is_filled(packed, key, key_size)

  for row in 0..batch_bytes / vector_size {
    invariant every i in 0..row * vector_size { packed[i] == common.at8(i % vector_size) }

    common.store(edit packed, row * vector_size)
  }

  spec lanes = vector_size / key_size
  prove every i in 0..batch_bytes / key_size { number_at(packed, i, key_size) == key } by {
    same_numbers(packed, i, common.bytes, i % lanes, 1, key_size)
  }
}

// Whether the hits are the indexes of those of the first `count` keys that aren't `key`, in order.
spec fn are_hits(hits: [u16], packed: [u8], count: Int, key: u64, key_size: Int) -> Bool {
  (every n, hit in hits {
    hit < count and number_at(packed, hit, key_size) != key and every m in 0..n { hits[m] < hit }
  })
    and every i in 0..count {
      number_at(packed, i, key_size) == key or any hit in hits { hit == i }
    }
}

// Writes the index of each key that isn't the common one, and returns how many there are.
simd fn find_others(packed: [u8], common: Vector, key_size: KeySize, edit found: [u16]) -> Size {
  spec key = common.lane(0, key_size)
  proved require is_filled(common.bytes, key, key_size), packed.size % vector_size == 0
  claim result <= found.size
    and are_hits(found[..result], packed, packed.size / key_size, key, key_size)

  size_bits = key_size.trailing_zeros() & 3
  var count = 0
  for row in 0..packed.size / vector_size {
    at = row * vector_size
    keys = Vector.load(packed, at)
    var differs = mark_others(keys, common, key_size)
    proof same_numbers(keys.bytes, 0, packed, at / key_size, vector_size / key_size, key_size)
    spec var done = at / key_size
    while differs != 0 {
      invariant 0 <= count <= found.size and at / key_size <= done <= (at + vector_size) / key_size
      invariant are_hits(found[..count], packed, done, key, key_size)
      invariant every k in 0..vector_size {
        has_bit(differs, k)
          == (k % key_size == 0
            and (at + k) / key_size >= done
            and number_at(packed, (at + k) / key_size, key_size) != key)
      }

      index = (at + masks.first_set_bit(differs)) >> size_bits
      prove index == (at + masks.first_set_bit(differs)) / key_size and index >= done
      prove every i in done..index { number_at(packed, i, key_size) == key } by {
        prove not has_bit(differs, i * key_size - at)
      }

      found[count] = u16(index)
      count += 1
      differs = masks.clear_first_set_bit(differs)
      spec done = index + 1
    }

    prove every i in done..(at + vector_size) / key_size {
      number_at(packed, i, key_size) == key
    } by {
      prove not has_bit(differs, i * key_size - at)
    }
  }

  count
}

// Sets the bit for the first byte of each key that isn't the common one.
inline fn mark_others(keys: Vector, common: Vector, key_size: KeySize) -> u64 {
  claim every k in 0..vector_size {
    has_bit(result, k)
      == (k % key_size == 0
        and keys.lane(k / key_size, key_size) != common.lane(k / key_size, key_size))
  }

  bytes = masks.bitmask_x64(k => keys.at8(k) != common.at8(k))
  if key_size == 1 { return bytes }

  // Each step joins neighboring marks, to leave one for each key of twice the size.
  pairs = (bytes | (bytes >> 1)) & 0x5555_5555_5555_5555
  prove every k in 0..vector_size {
    has_bit(pairs, k) == (k % 2 == 0 and keys.at16(k / 2) != common.at16(k / 2))
  }

  if key_size == 2 { return pairs }
  fours = (pairs | (pairs >> 2)) & 0x1111_1111_1111_1111
  prove every k in 0..vector_size {
    has_bit(fours, k) == (k % 4 == 0 and keys.at32(k / 4) != common.at32(k / 4))
  }

  if key_size == 4 { return fours }
  eights = (fours | (fours >> 4)) & 0x0101_0101_0101_0101
  prove every k in 0..vector_size {
    has_bit(eights, k) == (k % 8 == 0 and keys.at64(k / 8) != common.at64(k / 8))
  }

  eights
}

// A remainder takes `width` bits if it's below the cutoff, and otherwise one more.
inline fn remainder_code(divisor: Divisor) -> (Int, Int) {
  width = u64(divisor).bit_width() - 1
  (width, (2 << width) - divisor)
}

// Returns the field that stands for a remainder, and its width.
inline fn remainder_field(remainder: Int, divisor: Divisor) -> (Int, Int) {
  require 0 <= remainder < divisor
  claim 0 <= result.1 <= 23 and 0 <= result.0 < 1 << result.1

  (width, cutoff) = remainder_code(divisor)
  (is_long, long) = (remainder >= cutoff, remainder + cutoff)
  (if is_long { (long >> 1) | ((long & 1) << width) } else { remainder }, width + Int(is_long))
}

// Returns the remainder whose field is in the lowest bits, and its width.
inline fn remainder_in(word: Int, divisor: Divisor) -> (Int, Int) {
  require word >= 0
  claim 0 <= result.0 < divisor and 0 <= result.1 <= 23

  (width, cutoff) = remainder_code(divisor)
  short = word & ((1 << width) - 1)
  is_long = Int(short >= cutoff)
  (short + (-is_long & (short + ((word >> width) & 1) - cutoff)), width + is_long)
}

// Whether the stream has the code for a run of `quotient * divisor + remainder` keys at `at`.
spec fn has_code(stream: [u8], at: Int, quotient: Int, remainder: Int, divisor: Divisor) -> Bool {
  quotient >= 0
    and 0 <= remainder < divisor
    and has_unary(stream, at, quotient)
    and low_bits.number_at(stream, at + quotient + 1, remainder_field(remainder, divisor).1)
      == remainder_field(remainder, divisor).0
}

// How many common keys come just before the other key with this index.
spec fn run_before(places: [u32], index: Int) -> Int {
  if not (0 <= index < places.size) { return 0 }
  if index == 0 { Int(places[0]) } else { max(Int(places[index]) - places[index - 1] - 1, 0) }
}

// How many bits the first `count` runs take.
spec fn size_of_runs(places: [u32], count: Int, divisor: Divisor) -> Int {
  claim result >= max(count, 0)
  decreases count

  if count <= 0 { return 0 }
  run = run_before(places, count - 1)
  size_of_runs(places, count - 1, divisor)
    + run / divisor
    + 1
    + remainder_field(run % divisor, divisor).1
}

spec fn has_runs(stream: [u8], places: [u32], count: Int, divisor: Divisor) -> Bool {
  every i in 0..count {
    run = run_before(places, i)
    has_code(stream, size_of_runs(places, i, divisor), run / divisor, run % divisor, divisor)
  }
}

// Whether the stream is just the runs that come before these places.
pub spec fn spells(stream: [u8], places: [u32], divisor: Divisor) -> Bool {
  stream.size == size_of_runs(places, places.size, divisor).ceil_div(8)
    and has_runs(stream, places, places.size, divisor)
}

// Returns the divisor, and the length of the run before each of the other keys.
pub fn Split.encode(self) -> (Divisor, List<u8>) {
  claim spells(result.1, @places, result.0)

  divisor = Divisor(1 + @count * 69 / (100 * max(@places.size, 1)))
  var out = low_bits.Writer(), next = u32(0)
  for i, place in @places {
    invariant next == if i == 0 { 0 } else { @places[i - 1] + 1 }
    invariant out.position() == size_of_runs(@places, i, divisor)
    invariant every stream: List<u8> {
      if bits.leads_to(out, stream) { has_runs(stream, @places, i, divisor) }
    }

    run = place - next
    (field, width) = remainder_field(run % u32(divisor), divisor)
    bits.put_unary(edit out, run / u32(divisor))
    bits.put(edit out, field, width)
    next = place + 1
  }

  (divisor, bits.finish(out))
}

// Each place is after all those before it, and below `end`.
pub spec fn are_rising(places: [u32], end: Int) -> Bool {
  every j in 0..places.size {
    places[j] < end and every i in 0..j { places[i] < places[j] }
  }
}

// Returns the places of the other keys, or none unless the bytes have just that many, below `end`.
pub simd fn decode(bytes: [u8], divisor: Divisor, others: Count, end: Count) -> List<u32>? {
  claim never panics
  claim if result is some(places) { places.size == others and are_rising(places, end) }

  // It finds whatever places were written.
  claim every written: List<u32> {
    if is_sound(bytes, written, divisor, others, end) { result == written }
  }

  if others > 8 * bytes.size { return none }

  var places = List.filled(others, u32(0)), next = 0, position = 0
  for i in 0..others {
    invariant 0 <= next <= end and 0 <= position <= 64 * next and places.size == others
    invariant are_rising(places[..i], next) and next == if i == 0 { 0 } else { places[i - 1] + 1 }
    invariant every written: List<u32> {
      if is_sound(bytes, written, divisor, others, end) {
        position == size_of_runs(written, i, divisor)
          and every k in 0..i { places[k] == written[k] }
      }
    }

    found = read_run(bytes, position, divisor, end - next)

    (run, after) = try found
    places[i] = u32(next + run)
    (next, position) = (next + run + 1, after)
  }

  if position.ceil_div(8) == bytes.size { places } else { none }
}

pub spec fn is_sound(bytes: [u8], places: [u32], divisor: Divisor, others: Int, end: Int) -> Bool {
  places.size == others and are_rising(places, end) and spells(bytes, places, divisor)
}

// Returns the run whose code is at `start`, and where that ends, unless it's `limit` long or more.
inline fn read_run(bytes: [u8], start: Int, divisor: Divisor, limit: Int) -> (Int, Int)? {
  proved require 0 <= start <= 1 << 32, 0 <= limit <= max_keys

  claim never panics
  claim if result is some((run, end)) {
    0 <= run < limit and start <= end <= start + 64 * (run + 1)
  }

  claim every quotient in 0..max_keys {
    every remainder in 0..divisor {
      if has_code(bytes, start, quotient, remainder, divisor)
          and quotient * divisor + remainder < limit {
        result is some((run, end))
          and run == quotient * divisor + remainder
          and end == start + quotient + 1 + remainder_field(remainder, divisor).1
      }
    }
  }

  var zeros = 0, word = low_bits.peek_at(bytes, start)
  while u32.wrap(word) == 0 {
    invariant 0 <= zeros <= limit and low_bits.word_matches(word, bytes, start + zeros, 0, 57)
    invariant every i in start..start + zeros { low_bits.bit_at(bytes, i) == 0 }
    decreases limit - zeros

    prove every i in start + zeros..start + zeros + 32 { low_bits.bit_at(bytes, i) == 0 } by {
      prove not has_bit(word, i - start - zeros)
    }

    zeros += 32
    if zeros >= limit { return none }
    word = low_bits.peek_at(bytes, start + zeros)
  }

  more = word.trailing_zeros() & 31
  rest = Int(word >> 1 >> more)
  proof finds_unary(bytes, start + zeros, word)
  prove has_unary(bytes, start, zeros + more)
  (remainder, width) = remainder_in(rest, divisor)
  prove every quotient in 0..max_keys {
    every written in 0..divisor {
      if has_code(bytes, start, quotient, written, divisor) {
        quotient == zeros + more
          and written == remainder
          and width == remainder_field(written, divisor).1
      }
    }
  } by {
    prove quotient == zeros + more
    low_bits.field_is_number(
      word,
      bytes,
      start + zeros,
      more + 1,
      remainder_field(written, divisor).1,
    )
    remainders_come_back(written, divisor, rest)
  }

  run = (zeros + more) * divisor + remainder
  if run < limit { (run, start + zeros + more + 1 + width) } else { none }
}

// Undoes `split`. It passes each batch of packed keys to `emit`, with the index of its first.
pub inline fn Split.join(self, key_size: KeySize, emit: fn(Int, [u8])) {
  (count, common) = (@count + @places.size, repeated(@key, key_size))
  var packed = [u8(0); batch_bytes], next = 0, start = 0
  while start < count {
    invariant 0 <= start <= count and 0 <= next <= @places.size
    invariant if are_rising(@places, count) { @is_next(next, start) }
    decreases count - start

    size = min(batch_bytes / key_size, count - start)
    fill(edit packed, common, proof_only(key_size))
    next = match key_size {
      1 => @scatter<1>(next, start, edit packed)
      2 => @scatter<2>(next, start, edit packed)
      4 => @scatter<4>(next, start, edit packed)
      else => @scatter<8>(next, start, edit packed)
    }

    batch = packed[..size * key_size]
    proof same_numbers(batch, 0, packed, 0, size, key_size)
    emit(start, batch)
    start += size
  }
}

// Whether this is the first of the others that isn't before `start`.
spec fn Split.is_next(self, index: Int, start: Int) -> Bool {
  every n, place in @places { (n >= index) == (place >= start) }
}

// Stores the other keys from `first` on that belong in this batch, and returns the next one's
// index.
fn Split.scatter<size>(self, first: Int, start: Size, edit packed: [u8; batch_bytes]) -> Int {
  require 0 <= first <= @places.size

  spec lanes = batch_bytes / size
  claim first <= result <= @places.size
  claim if are_rising(@places, @count + @places.size) and @is_next(first, start) {
    @is_next(result, start + lanes)
  }

  claim every keys: List<u64> {
    if @has(keys, size) and @is_next(first, start) and is_filled(old packed, @key, size) {
      every i in 0..min(lanes, keys.size - start) { number_at(packed, i, size) == keys[start + i] }
    }
  }

  for n in first..@places.size {
    invariant every m in first..n { @places[m] < start + lanes }
    invariant every keys: List<u64> {
      if @has(keys, size) and @is_next(first, start) and is_filled(old packed, @key, size) {
        every i in 0..min(lanes, keys.size - start) {
          number_at(packed, i, size)
            == if n < @places.size and start + i >= @places[n] { @key } else { keys[start + i] }
        }
      }
    }

    at = Int(@places[n]) - start
    if at >= batch_bytes / size { return n }
    columns.store(edit packed, at, size, columns.load(@others, n, size))
  }

  @places.size
}
