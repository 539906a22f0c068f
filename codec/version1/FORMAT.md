# The format, version 1
Arrays in this version are still decoded, but no longer written. The FORMAT.md at the top has
versions 2 and 3.

Numbers are little-endian. Bit streams are read lowest bit first, and padded with zeros to a byte.

| Bytes | An array |
|-|-|
| 4 | `BINS` |
| 1 | The version, 1 |
| 1 | The kind: 0 to 3 for unsigned integers of 1, 2, 4 and 8 bytes, 4 to 7 for signed ones, 8 and 9 for floats of 4 and 8 bytes |
| any | Chunks, of which an empty array has none |
| 4 | The CRC-32C of all the bytes before it |

| Bytes | A chunk |
|-|-|
| 4 | How many values it has, from 1 to 2^22 |
| 2 | How many bins it has, from 1 to 4,096 |
| For each bin, a value's size + 3 | Its lowest key; a byte for its offsets' width in bits, which is at most a value's; and two bytes for its weight |
| 4, and that many | The label stream, which says each value's bin |
| 4, and that many | The offset stream, which has each value's offset in its bin's width |

## Keys
A value's key is its bin's lowest key plus its offset, modulo 2 to the power of a value's bits. An
unsigned integer is its own key. A signed integer's key is its bits with the top one flipped, and so
is a float's if that bit is clear. If it's set, all of the float's bits are flipped.

## The label stream
Each weight is at least 1, and they add up to a number of states L = 2^b, with b from 0 to 14. L is at
most eight times the chunk's count of values.

1. Deal out the states. Starting at state 0, give each bin in turn as many as its weight. After each,
   move on by `(633 * L / 1024) | 1` modulo L, where the division rounds down.
2. Rank each bin's states in ascending order, counting up from its weight.
3. Read four states of b bits each, for lanes 0 to 3.
4. Value i is in the bin of the state of lane `i % 4`. To get that lane's next state, start with
   this one's rank, and find the least n for which `rank * 2^n >= L`. Read n bits, and add them to
   `rank * 2^n - L`.

The labels are padded with bin 0 to a multiple of four, and the padding has no offsets. At the end
every lane is in state 0, and neither stream has a byte left over.
