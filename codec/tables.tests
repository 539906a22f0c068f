import random

test "a table of any shape gives the entries that it was made with" {
  count = each(1, 64, 65, 128, 129, 256, 257, 1024, 1025, 4096)
  size = each(1, 2, 4, 8)
  var rng = random.new(1)
  entries = List.filled_by(count, _ => rng.next())
  picks = List.filled_by(320, i => if i == 70 { count - 1 } else { rng.below(count) })
  indexes = picks.flat_map(pick => copy u16(pick).le_bytes()[..index_size(count)])

  var found = List.filled(picks.size * size, u8(0))
  Table(entries, size).look_up(indexes, picks.size, edit found)
  expect found == picks.flat_map(pick => copy entries[pick].le_bytes()[..size])
}
