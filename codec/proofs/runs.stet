// Lemmas about the runs of a common key.

part of runs

proof fn remainders_come_back(remainder: Int, divisor: Divisor, word: Int) {
  require 0 <= remainder < divisor, 0 <= word < 1 << 63
  require word & ((1 << remainder_field(remainder, divisor).1) - 1)
    == remainder_field(remainder, divisor).0

  claim remainder_in(word, divisor) == (remainder, remainder_field(remainder, divisor).1)

  spec width = remainder_code(divisor).0
  spec cutoff = remainder_code(divisor).1
  if remainder >= cutoff {
    spec long = remainder + cutoff
    long_field_splits(word, long, width)
  }
}

proof fn long_field_splits(word: Int, long: Int, width: Int) {
  require 0 <= width <= 22, 0 <= long < 2 << width, 0 <= word < 1 << 63
  require word & ((1 << (width + 1)) - 1) == (long >> 1) | ((long & 1) << width)

  claim word & ((1 << width) - 1) == long >> 1 and (word >> width) & 1 == long & 1
}

proof fn finds_unary(bytes: [u8], at: Int, word: u64) {
  require u32.wrap(word) != 0, low_bits.word_matches(word, bytes, at, 0, 57)
  claim word.trailing_zeros() < 32 and has_unary(bytes, at, word.trailing_zeros())
}
