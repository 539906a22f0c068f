// Estimates how many bits a bin takes. Costs are integers, so that sums are exact in any order.

import ./ranges { Count, max_keys }

const fraction_bits = 24

// The cost of one bit.
pub const one_bit = 1 << fraction_bits
pub const one_byte = 8 * one_bit

pub type Width = Int where 0 <= it <= 64
pub type Logarithm = Int where 0 <= it < 32 * one_bit

// What the estimate needs to know of the chunk.
pub data Prices { entry_bits: u8, log_total: Logarithm }

// `entry_bits` is the size of a bin's entry in the chunk's table, and `total` counts all its keys.
pub fn Prices.new(entry_bits: u8, total: Count) -> Prices {
  Prices { entry_bits, log_total: log2(total) }
}

// A bin pays once for its entry. Each of its keys pays for naming the bin, at the ideal rate of an
// entropy coder, and for an offset from 0 to `span`.
pub spec fn Prices.estimate(self, span: Int, count: Int) -> Int {
  // No bin has such a span or count.
  if not (0 <= span <= u64.max_value() and 0 <= count <= max_keys) { return 0 }
  naming = count * (@log_total - log2(count))
  (@entry_bits + count * u64(span).bit_width()) * one_bit + naming
}

pub inline fn Prices.bin_cost(self, span: u64, count: Count) -> Int {
  claim result == @estimate(span, count)

  per_key = @log_total - log2(count) + span.bit_width() * one_bit
  Int(@entry_bits) * one_bit + count * per_key
}

// A bin whose offsets have at least this many bytes costs at least this much.
pub inline fn Prices.least_cost(self, bytes: Int, count: Count) -> Int {
  Int(@entry_bits) * one_bit + count * bytes * one_byte
}

const table_bits = 10

// log2 of evenly spaced numbers from 1 to 2.
const log_table: List<u32> = List.filled_by((1 << table_bits) + 1, i => {
  logarithm = (1.0 + F64(i) / F64(1 << table_bits)).log2()
  u32((logarithm * F64(one_bit)).round().to_int() else panic("a logarithm is finite"))
})

// Returns log2(n) as a cost, to within a millionth of a bit. A count of 0 is treated as 1, since
// its logarithm is only ever multiplied by it.
pub inline fn log2(n: Count) -> Logarithm {
  if n == 0 { return 0 }

  // Shifting out the leading one leaves the fraction, whose top bits choose two table entries.
  zeros = u32(n).leading_zeros()
  fraction = (u32(n) <<% zeros) <<% 1
  index = Int(fraction >> (32 - table_bits))
  between = Int(fraction <<% table_bits)
  rise = Int(log_table[index + 1]) - log_table[index]
  (31 - zeros) * one_bit + log_table[index] + ((rise * between) >> 32)
}
