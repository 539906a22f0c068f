// Maps every kind of number to a key: an unsigned integer of the same width, in the same order.
//
// A number is handled here as its bit pattern, in the low bits of a u64.

pub type Family = unsigned | signed | float

// The type of an array's numbers. Its position in this table is saved, so add new rows at the end.
pub table Kind | size: Int | family: Family {
  uint8        | 1         | :unsigned
  uint16       | 2         | :unsigned
  uint32       | 4         | :unsigned
  uint64       | 8         | :unsigned
  int8         | 1         | :signed
  int16        | 2         | :signed
  int32        | 4         | :signed
  int64        | 8         | :signed
  float32      | 4         | :float
  float64      | 8         | :float
}

// How many bytes a packed key, or any other packed number, takes.
pub type KeySize = Int where it == 1 or it == 2 or it == 4 or it == 8

// The largest number that fits in this many bytes.
pub inline fn largest(size: KeySize) -> u64 { u64.max_value() >> (64 - 8 * size) }

// The largest bit pattern, and so the largest key.
pub inline fn all_ones(kind: Kind) -> u64 { u64.max_value() >> (64 - 8 * kind.size) }

inline fn sign_bit(kind: Kind) -> u64 { u64(1) << (8 * kind.size - 1) }

pub inline fn to_key(kind: Kind, bits: u64) -> u64 {
  match kind.family {
    :unsigned => bits
    :signed => bits ^ sign_bit(kind)
    // A negative float falls as its other bits rise, so those are flipped too.
    :float => bits ^ (sign_bit(kind) | ones_if_negative(kind, bits))
  }
}

// Undoes to_key. Bits of the key that are beyond the kind's width only affect those of the result.
pub inline fn from_key(kind: Kind, key: u64) -> u64 {
  match kind.family {
    :unsigned => key
    :signed => key ^ sign_bit(kind)
    :float => key ^ (sign_bit(kind) | ones_if_negative(kind, ~key))
  }
}

// This is arithmetic and not an `if`, since the signs of noisy data can't be predicted.
inline fn ones_if_negative(kind: Kind, bits: u64) -> u64 {
  (u64(0) -% ((bits >> (8 * kind.size - 1)) & 1)) & all_ones(kind)
}

// The kind whose numbers are their own keys.
pub fn unsigned_kind(size: Size) -> Kind {
  match size {
    1 => :uint8
    2 => :uint16
    4 => :uint32
    else => :uint64
  }
}

// Does to_key and from_key for all the numbers that are packed in a u64. It has their sign bits
// unless they're unsigned, and again if they're floats.
pub type Flips { signs: u64, float_signs: u64, sign_place: u64 }

pub Flips is Equal

pub inline fn Flips.new(kind: Kind) -> Flips {
  signs: u64 = match kind.size {
    1 => 0x8080_8080_8080_8080
    2 => 0x8000_8000_8000_8000
    4 => 0x8000_0000_8000_0000
    else => 0x8000_0000_0000_0000
  }

  Flips {
    signs: if kind.family is :unsigned { 0 } else { signs },
    float_signs: if kind.family is :float { signs } else { 0 },
    sign_place: u64(8 * kind.size - 1),
  }
}

pub inline fn Flips.to_keys(self, numbers: u64) -> u64 {
  numbers ^ @signs ^ @below(numbers & @float_signs)
}

pub inline fn Flips.from_keys(self, packed: u64) -> u64 {
  packed ^ @signs ^ @below(~packed & @float_signs)
}

// Returns the other bits of the numbers that have these sign bits.
inline fn Flips.below(self, signs: u64) -> u64 { signs -% (signs >> (@sign_place & 63)) }

// No two numbers share a key, and a key is no wider than its number.
pub proof fn keys_are_reversible(kind: Kind, bits: u64) {
  require bits <= all_ones(kind)

  claim from_key(kind, to_key(kind, bits)) == bits
  claim to_key(kind, bits) <= all_ones(kind)
}

pub proof fn keys_keep_order(kind: Kind, a: u64, b: u64) {
  require a <= all_ones(kind), b <= all_ones(kind)

  claim (to_key(kind, a) < to_key(kind, b)) == (rank(kind, a) < rank(kind, b))
}

// Flips does to each number in a word what to_key and from_key do to one.
pub proof fn flips_match(kind: Kind, word: u64, lane: Int) {
  require 0 <= lane < 8 / kind.size

  claim lane_of(kind, Flips(kind).to_keys(word), lane) == to_key(kind, lane_of(kind, word, lane))
  claim lane_of(kind, Flips(kind).from_keys(word), lane)
    == from_key(kind, lane_of(kind, word, lane))
}

pub inline fn lane_of(kind: Kind, word: u64, lane: Int) -> u64 {
  (word >> ((8 * kind.size * lane) & 63)) & all_ones(kind)
}

// An integer's value, or a float's place in IEEE 754's total order, where -0 is just below +0.
spec fn rank(kind: Kind, bits: u64) -> Int {
  half = 1 << (8 * kind.size - 1)
  match kind.family {
    :unsigned => Int(bits)
    :signed => if bits < half { Int(bits) } else { Int(bits) - 2 * half }
    :float => if bits < half { Int(bits) } else { half - Int(bits) - 1 }
  }
}
