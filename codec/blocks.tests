import random
import ./columns

fn any_code(edit rng: random.Rng, key_size: Size) -> Code {
  var table = List.filled_by(1 + rng.below(5), _ => Class { weight: 1, index_bits: rng.below(8) })
  table[0].weight += classes.states - table.size
  bins = List.filled_by(classes.bin_count(table), _ => {
    Bin { low: rng.next() >> (64 - 8 * key_size), width: rng.between(0, 8 * key_size) }
  })

  Code { key_size, classes: table, bins }
}

fn decoded(code: Code, block: [u8], count: Size) -> List<u8>? {
  var packed = List<u8>()
  is_sound = Decoder(code).read(block, count, (start, batch) => {
    if start * code.key_size == packed.size { packed.extend(batch) }
  })

  if is_sound { packed } else { none }
}

test "a block comes back, even if it's nothing like its chunk's average" (seed: u32) {
  var rng = random.new(seed), packed = List<u8>(), slots = List<u8>()
  code = any_code(edit rng, 1 << rng.below(4))
  count = [1 + rng.below(300), batch_size + rng.between(-1, 1)][rng.below(2)]
  slot_size = index_size(code.bins.size)
  for _ in 0..count {
    slot = rng.below(code.bins.size)
    bin = code.bins[code.bins.size - 1 - slot]
    offset = if bin.width == 0 { 0 } else { rng.next() >> (64 - bin.width) }
    packed.extend((bin.low +% offset).le_bytes()[..code.key_size])
    slots.extend(u16(slot).le_bytes()[..slot_size])
  }

  slots.grow_to(count.round_up(vector_size) * slot_size, 0)
  encoder = Encoder(code, List.filled_by(code.bins.size, i => u64(code.bins.size - 1 - i)), [1])
  (head, writer) = encoder.write(columns.of_keys(packed, code.key_size), slots)
  block = head + writer.written()
  expect decoded(code, block, count) == packed
  expect decoded(code, block + [0], count) != packed
  expect decoded(code, block[..rng.below(block.size)], count) != packed
}
