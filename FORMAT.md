# The format, versions 2 and 3
Version 3 only adds chunks that have a grid, and an array that has none is written in version 2.
Arrays in version 1 are still decoded. codec/version1/FORMAT.md has their layout.

Numbers are little-endian, and a varint is an unsigned LEB128. Bits are read lowest first.

| Bytes | An array |
|-|-|
| 4 | `BINS` |
| 1 | The version, 2 or 3 |
| 1 | The kind: 0 to 3 for unsigned integers of 1, 2, 4 and 8 bytes, 4 to 7 for signed ones, 8 and 9 for floats of 4 and 8 bytes |
| any | Chunks, of which an empty array has none. In version 3, one that starts with 0 has a grid |
| 4 | The CRC-32C of all the bytes before it |

Any chunk may be short, and each is read without regard to the others. So arrays of one kind are
joined by putting their chunks end to end, with a new header and checksum.

| Bytes | A plain chunk |
|-|-|
| A varint | How many values it has, from 1 to 2^22 |
| A varint | How many of them are its *common key*, or 0 if it has none |
| A value's size | The common key, if it has one |
| A varint, a varint, and that many | If it has a common key and other values too: a divisor from 1 to 2^22, and the runs |
| any | A body with the other values, if it has any |

| Bytes | A body |
|-|-|
| 1 | B, from 10 to 22. Each block has 2^B values, but the last may have fewer |
| 1 | How many classes it has, from 1 to 64 |
| 2 for each class | Its weight less one, and its index bits k. The weights add up to 256 |
| For each bin, a value's size + 1 | Its lowest key, and its offsets' width in bits, which is at most a value's |
| A varint for each block | The block's size in bytes |
| any | The blocks |

Each class in turn has the next 2^k bins, and there are at most 4,096 in all. A bin's label is its
place in the table. An encoder may fill the last class with bins that it doesn't use.

| Bytes | A block |
|-|-|
| 1 | The number of coders, less one |
| 1 for each coder | Its first state |
| any | The stream |

If there's only one class, a block is just its stream.

## Keys
A value's key is its bin's lowest key plus its offset, modulo 2 to the power of a value's bits. An
unsigned integer is its own key. A signed integer's key is its bits with the top one flipped, and so
is a float's if that bit is clear. If it's set, all of the float's bits are flipped.

## The runs
For each other value, the runs say how many copies of the common key come between it and the last
one, as `q * divisor + r`. First come q zero bits and a one. Let b be the whole part of
log2(divisor), and c be `2^(b + 1) - divisor`. The next b bits are r, unless they're c or more. Then
r is twice that, plus one more bit, less c. The runs are padded to a whole byte, and the common key
fills the rest of the chunk.

## The stream
A stream has eight strands, each of which is a queue of bits. It starts with a head: for each strand
in turn, a count of six bits, and then that many bits for the strand. The head is padded to a whole
byte, and 64-bit words follow.

Fields are read in *series*, whose fields all have a size of 1, 2, 4 or 8 bytes, and each a width in
bits. The first 8 / size fields come from strand 0, the next from strand 1, and so on, starting again
after strand 7. Whenever a strand has too few bits for a field, the next word is added to it.

A block's stream has these series, in this order.
1. The classes, unless there's only one. Each turn is a series of size 1 with a field for each coder.
2. For each batch of 1,024 values, or fewer in the last:
   - A series of each value's index in its class, in k bits. Its size is 1, or 2 if there are more than
     256 bins.
   - A series of each value's offset, in its bin's width. Its size is a value's.

After the classes, the coders' last states are added to the end of the stream, as a byte each. When
the block ends, each strand is empty, and any bytes that are left are among those states, and zero.

## The classes
1. A class of weight w has the ranks w to 2w - 1. Rank w + j is at the place
   `(2j + 1) * (2^23 / w) / 2^16`, where both divisions round down.
2. Sort all 256 ranks by place, then by class and then by j. They're the states, from 0 to 255.
3. With n coders, value i is in the class of the state of coder `i % n`. To get that coder's next
   state, start with this one's rank, and find the least m for which `rank * 2^m >= 256`. Read a
   field of m bits, and add it to `rank * 2^m - 256`. The last turn only has the values that are left.

## Grids
A value that's on its chunk's grid is stored as a *tick*, which counts steps from the grid's origin.
Any other is a *stray*, even a common marker for missing data, and is stored as its key.

| Bytes | A chunk with a grid |
|-|-|
| 1 | 0 |
| 1 | The scale, from the table below. It has to suit the array's kind |
| 1, for scales 2 to 4 | P, the decimal places, from 0 to 12 |
| A varint | The origin, as a signed 64-bit number n. It's stored as 2n, or as -2n - 1 if n is negative |
| A varint | The step, from 1 to 2^64 - 1 |
| 1 | A tick's size: 1, 2, 4 or 8, and at most a value's |
| 1 | 1 if there are strays, and otherwise 0 |
| any | A plain chunk of the ticks, which are unsigned and have their own size |
| any | If there are strays, a plain chunk of *marks*, which are unsigned bytes |
| any | If there are strays, a plain chunk of their keys |

With no strays, each tick is a value. Otherwise each mark is: the next tick if the mark is 0, and the
next stray if it isn't. An encoder writes 1 for those. The marks have to use up both.

A tick's *point* is `origin + step * tick`, modulo 2^64. Its *decimal* is the point as a signed
number, converted to a 64-bit float and divided by 10^P. Every conversion and division gives the
nearest float, with ties to even, as in IEEE 754, and subnormal floats are kept.

| Scale | Kinds | The value |
|-|-|-|
| 0 | Integers | Its key is the point's low bits |
| 1 | 64-bit floats | The 32-bit float whose key is the point's low bits, widened. Any NaN gives 7ff8000000000000 |
| 2 | 64-bit floats | The decimal |
| 3 | 32-bit floats | The decimal, rounded to 32 bits |
| 4 | 64-bit floats | The decimal, rounded to 32 bits and widened again |
