// Lets tests decode to a plain list of keys.

import ./columns
import ./keys { KeySize }
import ./output { Output }

pub data Keys { size: KeySize }

pub Keys is Output {
  Item = u64
  fn key_size(self) -> KeySize { @size }
  fn stride(self) -> KeySize { 1 }

  fn put(self, packed: [u8], edit items: [u64]) {
    for i, edit key in items { key = columns.load(packed, i, @size) }
  }
}
