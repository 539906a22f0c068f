# bins
This Stet package compresses columns of numbers, and gives every number back exactly. It's meant for
data such as a star catalog's fluxes, errors and identifiers, whose values cluster, have long tails and
come in no useful order. It takes integers and floats of up to 64 bits, needs no tuning, and decodes a
long column at hundreds of megabytes a second or more.

## Compressing a column
Add this folder to your project with `stet add DIR astro/bins`. Then `encode` turns a column into
bytes, and `decode` turns them back into a column of the same type.

```stet
import astro/bins

fn main() {
  magnitudes = List.filled_by(10_000, i => F64(14_000 + i * i % 8000) / 1000.0)
  encoded = bins.encode(magnitudes)
  Console.print("{8 * magnitudes.size} bytes became {encoded.size}")

  decoded = bins.decode<F64>(encoded, max_bytes: 1_000_000)
  Console.print("the same numbers came back: {decoded == magnitudes}")
}
```

It prints:

```text
80000 bytes became 14958
the same numbers came back: true
```

`decode` fails if the bytes are damaged, hold another type, or would decode to more than `max_bytes`.
**Set that limit for input that you don't trust.** There's none by default, and 16 bytes can stand for 32 MB.

## What's proved, and what's only tested
Decoding is proved safe, and the main steps of getting a number back are proved right. **The whole trip
from `encode` to `decode`, with or without a `join`, is only tested.**

The encoder works on chunks of up to 2^22 numbers. It maps each number to an integer, its *key*, and
cuts the keys into narrow ranges by a sample. It merges those into *bins*, and stores each key as a bin
and an offset. If the numbers are evenly spaced, as decimals are, it may instead store their step counts
on a *grid*, and keep any others apart as *strays*.

### Proved
**The decoder is safe on any bytes.** `decode`, for each of the ten built-in types, `decode_raw` and
`describe` never panic, and always end. The first two never return more than `max_bytes`. This doesn't
cover running out of memory, or a type of your own.

The rest hold whenever a call returns. Encoding and joining aren't proved to end, or not to panic.
- **Each number comes back from its key,** bit for bit, and keys keep the numbers' order. That's so for
  typed columns and for raw bytes.
- **Each value is in exactly one bin,** whatever the sample missed, and each bin's count is right.
- **No other way of merging the starting ranges has a lower estimated cost** than the chosen bins. A
  value that nearly fills a chunk may be stored apart, and then counts as a bin of its own.
- **Each step count decodes to just the number that it was given to,** and those of integers keep
  their order. A chunk only keeps its grid if that makes it smaller.
- **Three steps of encoding can be undone.** They are coding a block of keys as bins and offsets, taking
  out a value that nearly fills a chunk, and parting a column into step counts and strays.
- **A list is only joined if** it has parts, `describe` accepts each, they're of one kind, and their
  numbers are within `max_bytes`. That check never panics, always ends, and names the first bad part.
  The result has the parts' kind, and is in version 2 of the format unless a grid was found in one.
- **A join has just its parts' chunks,** byte for byte and in order, even if it's done in stages, and no
  good list of up to 2^56 numbers is refused. Both of those leave out parts in version 1.

The encoder's proofs rest on two things that it checks on every call, and panics if they're false: that
the sample's cuts are in order, and that each offset fits its bin.

### Only tested
- **A whole array comes back.** The proofs leave out numbering the bins, the headers, tables and
  checksum, cutting an array into chunks and blocks, and putting the numbers in their places. The tests
  use generated arrays of every type, and a slow decoder that was written from FORMAT.md.
- **A joined array can be read, and has its parts' numbers.** Its checksum, finding whether a part has a
  grid, the reason for a refusal, and all of joining a part in version 1 are only tested too.
- **Arrays that were saved in each version give the right numbers,** and damaged ones are refused.
- **No array is larger with grids on.** The choice for each chunk is proved, but not that the sizes it
  compares are those of the bytes that are written.
- The step counts of floats keep their order, and the estimate of a bin's cost uses the right prices.
- Typed and raw columns give the same bytes, and a type of your own is only given the array's numbers.
- Forged arrays take little time and memory for their size, and so do joins of many parts.
- Sizes and speeds stay within recorded limits, on made-up data. No test uses a real survey's.

## The calls
| Call | What it does |
|-|-|
| `encode(values, use_grids)` | Compresses u8, u16, u32, u64, i8, i16, i32, Int, F32 or F64 values. |
| `decode<T>(encoded, max_bytes)` | Returns them, or fails with a `bins.Error`. |
| `encode_raw(bytes, kind, order, use_grids)` | Compresses numbers that are packed in bytes, as in `encode_raw(image, :float32, :big)`. It fails if the last is incomplete. |
| `decode_raw(encoded, order, max_bytes)` | Returns any encoded array as packed bytes. |
| `describe(encoded)` | Returns its kind and count, without decoding it. |
| `join(parts, max_bytes)` | Makes one array of several of one kind, or fails with a `bins.JoinError`. |

- **To keep a NaN's sign and payload, use the raw calls.** Stet's own floats have only one NaN.
- **Pass `use_grids: false` if a reader only knows version 2 of the format.** An array that uses a grid
  is in version 3, which such a reader refuses. This package reads versions 1 to 3.
- The encoder makes no use of order, so take differences first if your values are sorted or smooth.
- It keeps up to about 1,500 clusters or 2,000 scattered values apart, but only about 500 in an array of
  10,000. With more than that, the rarer ones share bins and cost more bits.
- A program that imports the package can't reuse the proof of safety, so `decode` doesn't pass its
  `must not panic`.
- `stet prove` in your project proves some of the package's claims again, which takes a minute or two the
  first time. After you encode another type it may give up in codec/ans.stet, and `--thorough` then gets past that.

### Your own types
`encode` and `decode` also take a type that says `is bins.Element`, and gives its `kind`, its bit
`pattern` and `from_pattern`. It only has to accept the numbers that are in the array, so it may be an
identifier that starts at 1.

- **If it refuses one of those, `decode` panics.** A forged array may give it any number, so decode what
  you don't trust as a built-in type, and check the numbers yourself.
- If `from_pattern(0)` is safe, say `accepts_zero = true`. Otherwise decoding takes 10 to 30% longer, or
  up to about 2 us for a short array.

### Joining
`bins.join([survey, tonight])` makes one array of saved ones, without decoding them. The parts are
borrowed, so a list that owns them passes `tiles.map(tile => tile[..])`.

| It fails with | If |
|-|-|
| `no_parts` | The list is empty. |
| `bad_part(index, reason)` | That part, counting from 0, is the first that `describe` refuses, or that's of another kind than part 0. An empty part has a kind too. |
| `too_large(size)` | All the numbers together would decode to more than `max_bytes`. |

- The result takes the parts' total size, less 10 bytes for each after the first. Many short parts stay
  about as large, and as slow to decode, as they were apart, unless you decode and encode them again.
- For parts of 10,000 values or more, joining takes 2 to 30% of the time to decode and encode them.
- A part in version 1 is encoded again without grids, even if it's joined alone. Its size changes, and
  that can take four times as long as doing it by hand.
- **A part that was forged to pass `describe`, but can't be decoded, spoils the whole result.** So keep
  any parts that you don't trust until you've decoded them or the result.

## Grids
The encoder looks for a grid in each chunk, with no hint. Half a million magnitudes with four places then
take 15 bits each, and not 47.

| It finds | Such as |
|-|-|
| Integers that leave one remainder when they're divided by a step of 2 or more | 1007, 7, 52007 |
| Floats that are nearest to decimals with 0 to 12 places and at most 15 digits | 14.271, -0.5, 300 |
| Decimals whose digits have a step | Multiples of 0.05, or of a sixteenth |
| 64-bit floats that are exactly 32-bit ones, which may be decimals too | `F64(F32(14.271))` |

A column of 1,000 values or more then takes about what its step counts or its 32-bit floats would, plus
10 to 60 bytes. A marker for missing data may fill nine tenths of it, and costs what any common value
does. One value in a hundred may be any stray, and costs a few bytes more than its own size.

It goes by a sample, so now and then it misses a grid, which only costs size. It doesn't find:
- Other scales, such as multiples of a third. A float that's just beside a decimal, as `0.1 * 3.0` is,
  counts as a stray.
- A second grid in the same chunk, or one that a third of the varied values are off.
- A step that 32-bit floats are too coarse to show, such as 0.003 among values near 20,000.
- A grid that would save very little, as is usual for status codes and flags.

## Speed
These are in MB/s of plain numbers, for a made-up catalog of 20 million rows on four cores of a 2.6 GHz
EPYC with AVX-512. A tile is 10,000 big-endian values. To measure your own machine, run
`stet build bench/main.stet -o tmp/bench && tmp/bench 20000000`.

| Column | Whole: bits a value | Encode | Decode | Tiles: bits a value | Encode | Decode |
|-|-:|-:|-:|-:|-:|-:|
| Fluxes, F64 | 53.1 | 3,300 | 9,900 | 53.3 | 2,000 | 10,500 |
| Fluxes, F32 | 24.7 | 4,500 | 15,500 | 24.8 | 1,700 | 7,300 |
| Errors, F32, on a grid | 6.42 | 2,700 | 6,400 | 6.54 | 520 | 2,800 |
| Identifiers, Int | 22.7 | 5,800 | 19,700 | 24.5 | 1,500 | 9,900 |
| Pixels, u16 | 5.98 | 5,200 | 14,900 | 6.07 | 920 | 4,200 |
| Flags, u8 | 0.29 | 6,700 | 14,700 | 0.33 | 1,400 | 4,500 |

- An array of over 131,072 values may use all the cores, and `STET_CORES` limits them.
- With AVX2 alone, encoding is up to 3 times slower than this, and decoding up to 4.5 times.
- Short arrays of bytes decode slowest. A mask of 1,000 can run at 200 MB/s, or 90 with AVX2 alone.
- A chunk with a grid is encoded both ways, to keep the smaller. That can take 2 to 6 times as long as
  with grids off, or 10 for a nearly constant column.
- Where there's no grid, looking for one slows 10,000 values or more by a tenth at most, unless the
  search is misled. It adds up to about 2 us to a shorter array.

### What misleads the search for a grid
If about two thirds of the varied values share a step, and the bins leave bits to spare, a chunk may be
encoded on a grid for nothing. That takes 2 to 6 times as long as with grids off, or about 12 for a nearly
constant column. It happens to:
- Masks that have several bits set.
- A few round values with some noise among them.
- Values that are round only a little more often than chance, such as three quarters even.
- Codes with so many distinct values, for their length, that the bins' table is 2% of the result.

### The slowest encoding
**Encoding can fall to a few MB/s.** It's slowest for narrow numbers that have hundreds or thousands of
distinct values with gaps between them. These are the worst of some 30,000 generated columns, with grids
on, on four cores of a 2.7 GHz Xeon.

| Values in a call | The slowest that we've found | MB/s |
|-:|-|-:|
| 10 | F32 decimals. A shorter array is slower still, since any call takes a microsecond or two | 3 |
| 100 | Bytes in steps of 4, with a few others | 5 |
| 1,000 | u16s that are drawn from 450 scattered multiples of a step | 7 |
| 10,000 | u16s in a bell curve, in steps of 58 | 15 |
| 100,000 | u16s of which most are multiples of 4 | 30 |
| 1,000,000 | u16s with a long tail, in steps of 14, with a few others | 120 |

## Working on the package
FORMAT.md describes the bytes, and NOTES.md has the rules to keep. bins.stet has the calls, and codec/
does the work, starting from encoding.stet, frame.stet and joining.stet. The tests and the benchmarks
share the helpers in support/. demo/main.stet compresses a made-up catalog.
