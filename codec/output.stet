// Turns decoded keys into the caller's numbers.

import cursor { ByteOrder }
import ./columns
import ./keys { KeySize, Kind }

// A way of storing numbers, with `stride` items for each.
pub trait Output {
  type Item: Plain
  pure key_size(self) -> KeySize
  pure stride(self) -> KeySize

  // Stores the numbers that have these packed keys.
  pure put(self, packed: [u8], edit items: [Self.Item])
    require packed.size * @stride() == items.size * @key_size()
}

// Stores a batch in its part of `items`, where its first number is the one at `start`.
pub inline fn Output.put_at(self, start: Size, packed: [u8], edit items: [Self.Item]) {
  @put(packed, edit items[start * @stride()..(start + packed.size / @key_size()) * @stride()])
}

// Numbers that are packed in bytes.
pub data Packed { kind: Kind, order: ByteOrder }

// Stores the keys themselves.
pub fn of_keys(size: KeySize) -> Packed {
  Packed { kind: keys.unsigned_kind(size), order: :little }
}

pub Packed is Output {
  Item = u8
  fn key_size(self) -> KeySize { @kind.size }
  fn stride(self) -> KeySize { @kind.size }

  fn put(self, packed: [u8], edit items: [u8]) {
    columns.from_keys(packed, @kind, @order, edit items)
  }
}
