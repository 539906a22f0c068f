// Estimates how many bits a bin takes. Costs are integers, so that sums are exact in any order.

import ./ranges { Count, max_keys }

const fraction_bits = 24

// The cost of one bit.
pub const one_bit = 1 << fraction_bits
pub const one_byte = 8 * one_bit

pub type Width = Int where 0 <= it <= 64
pub type Logarithm = Int where 0 <= it < 32 * one_bit

// What the estimate needs to know of the chunk.
pub data Prices { entry_bits: u8, log_total: Logarithm }

// `entry_bits` is the size of a bin's entry in the chunk's table, and `total` counts all its keys.
pub fn Prices.new(entry_bits: u8, total: Count) -> Prices {
  Prices { entry_bits, log_total: log2(total) }
}

// A bin pays once for its entry. Each of its keys pays for naming the bin, at the ideal rate of an
// entropy coder, and for an offset from 0 to `span`. That rate is only below zero for a bin that
// has more keys than its chunk, and then it counts as zero.
pub spec fn Prices.estimate(self, span: Int, count: Int) -> Int {
  // No bin has such a span or count.
  if not (0 <= span <= u64.max_value() and 0 <= count <= max_keys) { return 0 }
  naming = count * max(@log_total - log2(count), 0)
  (@entry_bits + count * u64(span).bit_width()) * one_bit + naming
}

pub inline fn Prices.bin_cost(self, span: u64, count: Count) -> Int {
  claim result == @estimate(span, count)

  Int(@entry_bits) * one_bit + count * @key_cost(span, count)
}

// What each key of such a bin costs.
pub inline fn Prices.key_cost(self, span: u64, count: Count) -> Int {
  max(@log_total - log2(count), 0) + span.bit_width() * one_bit
}

// A bin whose offsets have at least this many bytes costs at least this much.
pub inline fn Prices.least_cost(self, bytes: Int, count: Count) -> Int {
  Int(@entry_bits) * one_bit + count * bytes * one_byte
}

const table_bits = 14

// A count of 0 is treated as 1, since its logarithm is only ever multiplied by it.
const log_table: List<Logarithm32> = List.filled_by((1 << table_bits) + 1, n => {
  logarithm = F64(max(n, 1)).log2() * F64(one_bit)
  u32(logarithm.round().to_int() else panic("a logarithm is finite"))
})

type Logarithm32 = u32 where it <= table_bits * one_bit

// Returns log2(n) as a cost, to within a millionth of a bit.
pub inline fn log2(n: Count) -> Logarithm {
  if n <= 1 << table_bits { return log_table[n] }

  // The top bits choose two entries, and the rest say how far it is between them.
  shift = u32(n).bit_width() - table_bits
  (index, between) = (n >> shift, n & ((1 << shift) - 1))
  rise = Int(log_table[index + 1]) - log_table[index]
  shift * one_bit + log_table[index] + ((rise * between) >> shift)
}

pub proof fn log2_never_falls(a: Count, b: Count) {
  require a <= b
  claim log2(a) <= log2(b)
  decreases b

  if a < b {
    log2_never_falls(a, b - 1)
    next_log_is_no_less(b - 1)
  }
}

proof fn next_log_is_no_less(n: Count) {
  require n < max_keys

  spec shift = max(u32(n).bit_width() - table_bits, 0)
  claim log2(n) <= log2(n + 1) by {
    table_never_falls(n >> shift)
    cases shift
  }
}

proof fn table_never_falls(index: Int) {
  require 0 <= index < 1 << table_bits
  claim log_table[index] <= log_table[index + 1]
  claim log_table[1 << (table_bits - 1)] + one_bit == log_table[1 << table_bits]
}
