# bins
A lossless compressor for arrays of numbers that are lumpy, long-tailed and in no useful order, such
as a catalog's fluxes, errors and identifiers. It maps the numbers to ordered integers, cuts them
into narrow ranges by a sample, and merges those into the cheapest set of bins. Each number is then
an entropy-coded bin and a few plain offset bits. Numbers that lie on a grid, as decimals do, are
binned by their step counts. FORMAT.md has the bytes. It writes versions 2 and 3 of the format, and
reads versions 1 to 3.

Add this folder to your project with `stet add DIR astro/bins`, and then:

```stet
import astro/bins

fn main() {
  fluxes = List.filled_by(10_000, i => if i % 7 == 0 { -9999.0 } else { F64(i % 40) / 8.0 })
  encoded = bins.encode(fluxes)
  decoded = bins.decode<F64>(encoded, max_bytes: 1_000_000)
  Console.print("{encoded.size} bytes, the same: {decoded == fluxes}")

  // A FITS image is big-endian. Its second pixel here is a NaN with a payload.
  image: List<u8> = [0x3f, 0x80, 0, 0, 0xff, 0xc0, 0x12, 0x34]
  packed = bins.encode_raw(image, :float32, :big)
  Console.print("the same: {bins.decode_raw(packed, :big, max_bytes: 1_000_000) == image}")
}
```

| Call | What it does |
|-|-|
| `encode(values, use_grids)` | Compresses u8, u16, u32, u64, i8, i16, i32, Int, F32 or F64 values. |
| `decode<T>(encoded, max_bytes)` | Returns them, or fails with a `bins.Error`. T has to be their type. |
| `encode_raw(bytes, kind, order, use_grids)` | Compresses numbers that are packed in bytes. It fails if the last is incomplete. |
| `decode_raw(encoded, order, max_bytes)` | Returns any encoded array as packed bytes. |
| `describe(encoded)` | Returns its kind and count, without decoding it. |
| `join(parts, max_bytes)` | Makes one array of several of one kind, or fails with a `bins.JoinError`. |

- **To keep a NaN's sign and payload, use the raw calls.** Stet's own floats have only one NaN.
- **Set `max_bytes` for input that you don't trust.** There's no limit by default, and 16 bytes can
  stand for 32 MB.
- **Pass `use_grids: false` if a reader has the release before grids.** That gives version 2,
  which it reads. An array that uses a grid is in version 3, which it refuses with `unknown_version`.
- It makes no use of order, so take differences first if your values are sorted or smooth.
- It keeps up to about 1,500 lumps or 2,000 scattered values apart, but only about 500 in an array of
  10,000. With more than that, the commonest are kept apart, and the rest share bins and cost more bits.

demo/main.stet compresses a made-up catalog. Build it with `stet build demo/main.stet -o tmp/demo`.

## Your own types
`encode` and `decode` also take a type of your own that says `is bins.Element`, and gives its `kind`,
its bit `pattern` and `from_pattern`. It only has to accept the numbers that are in the array, so it
may be an identifier that starts at 1.

- **If it refuses one of those, `decode` panics,** where `from_pattern` did. A forged array may give it
  any number, even one that then turns out to be malformed. So decode what you don't trust as the
  built-in type of that kind, and check the numbers yourself.
- If `from_pattern(0)` is safe, say `accepts_zero = true`. Otherwise decoding first looks for a number
  to fill the list with, which adds 10 to 30%, or up to about 2 us for a short array.

## Joining
`join` makes one array of saved ones, such as a survey's nights or a column's tiles, without decoding
them. The result has all of their numbers in order, and can be described, decoded or joined again.
Joining in stages gives the same bytes as joining all at once.

```stet
import astro/bins

fn main() {
  survey = bins.encode([14.271, 19.794])
  tonight = bins.encode([16.886])
  both = bins.join([survey, tonight], max_bytes: 1_000_000)
  Console.print("{bins.decode<F64>(both)}")  // [14.271, 19.794, 16.886]

  // The parts are borrowed, so a list that owns them passes a slice of each.
  tiles = List.filled_by(500, i => bins.encode([i, i + 1]))
  column = bins.join(tiles.map(tile => tile[..]))
  Console.print("{bins.describe(column).count} values")  // 1000 values
}
```

| It fails with | If |
|-|-|
| `no_parts` | The list is empty. |
| `bad_part(index, reason)` | That part, counting from 0, is the first that's damaged, isn't an array that this release reads, or is of another kind than part 0. An empty part has a kind too. The reason is a `bins.Error`, such as `bad_checksum` or `wrong_kind`. |
| `too_large(size)` | All the numbers together would decode to more than `max_bytes`. There's no limit by default. |

- The result takes the parts' total size, less 10 bytes for each after the first. Each part keeps its
  own bins and grid, so many short parts stay about as large, and as slow to decode, as they were
  apart. To mend that, decode the result and encode it again.
- If no part uses a grid, the release before grids can read the result.
- A part in version 1 of the format is the exception to copying. It's decoded and encoded again, a
  chunk at a time and without grids, so it takes time and its size changes.
- A part is checked as `describe` checks it, checksum and all. One that was forged to pass that, but
  can't be decoded, makes a result that can't be decoded either. So keep any parts that you don't
  trust until you've decoded them or the result.

## Grids
The encoder looks for a grid in each chunk of 2^22 values, with no hint, and uses it only if that
makes the chunk smaller. Half a million magnitudes with four places take 15 bits each, and not 47.

| It finds | Such as |
|-|-|
| Integers that leave one remainder when they're divided by a step of 2 or more | 1007, 7, 52007 |
| Floats of either size that are nearest to decimals with 0 to 12 places and at most 15 digits | 14.271, -0.5, 300 |
| Decimals whose digits have a step | Multiples of 0.05, or of a sixteenth |
| 64-bit floats that are exactly 32-bit ones, which may be decimals too | `F64(F32(14.271))` |

A column of 1,000 values or more then takes about what its step counts or its 32-bit floats would, plus
10 to 60 bytes. Values that are off the grid are binned apart, and come back bit for bit. A marker
for missing data may fill nine tenths of the column, and costs what any common value does. One value
in a hundred may be any stray, and costs a few bytes more than its own size.

It doesn't find:
- Other scales, such as multiples of a third. A float that arithmetic left just beside a decimal, as
  `0.1 * 3.0` is, counts as a stray.
- A second grid in the same chunk, or one that a third of the varied values are off.
- A step of 0.003 among 32-bit floats that are all near 20,000, or others like it, where no float is
  fine enough to show the last digit. Steps such as 0.005 and 0.0025 are found even then.
- A grid that could save only about 20 bytes and half a percent, or one and a half percent if over a
  tenth of the varied values are off it. That's usual for a column with few distinct values, such as
  status codes or flags, since each has its own bin already.

It goes by a sample, so now and then it misses a grid or takes a poorer one, mostly where nearly all
of the values are a few common ones, or are rounder than the rest. That only costs size.

## Speed
These are for a made-up catalog of 20 million rows, on four cores of a 2.6 GHz EPYC with AVX-512, in
MB/s of plain numbers. A whole column is a typed array, and a tile is 10,000 big-endian values. To
measure your own machine, run `stet build bench/main.stet -o tmp/bench && tmp/bench 20000000`.

| Column | Whole: bits a value | Encode | Decode | Tiles: bits a value | Encode | Decode |
|-|-:|-:|-:|-:|-:|-:|
| Fluxes, F64 | 53.1 | 3,300 | 9,900 | 53.3 | 2,000 | 10,500 |
| Fluxes, F32 | 24.7 | 4,500 | 15,500 | 24.8 | 1,700 | 7,300 |
| Errors, F32, on a grid | 6.42 | 2,700 | 6,400 | 6.54 | 520 | 2,800 |
| Identifiers, Int | 22.7 | 5,800 | 19,700 | 24.5 | 1,500 | 9,900 |
| Pixels, u16 | 5.98 | 5,200 | 14,900 | 6.07 | 920 | 4,200 |
| Flags, u8 | 0.29 | 6,700 | 14,700 | 0.33 | 1,400 | 4,500 |

- An array of over 131,072 values may use all the cores, and `STET_CORES` limits them. A smaller one
  stays on the caller's thread.
- A chunk with a grid is encoded both ways, to keep the smaller. For 4 million values, that runs at
  1,500 to 2,200 MB/s for 8-byte numbers, 550 for F32 magnitudes and 300 for u16 pixels. They decode
  at 1,500 or more, on one core for each chunk. bench/grids.stet measures these.
- Decimals for thousands of sources that are seen again take 2 to 3 times as long as with grids off,
  or up to 3.5 times in a column of under 100,000. Other columns on a grid can take 6 times as long,
  and nearly constant ones 10, since those are so quick without one.
- Evenly spread integers take about the same time whatever their range.
- Where there's no grid, looking for one adds 2 to 5% to the time for 10,000 values, and up to about a
  tenth for the quickest columns. It adds up to about 2 us to a shorter array.
- **The sample can mislead that search,** if about two thirds of the varied values share a step and the
  bins leave bits to spare. The chunk is then encoded on a grid for nothing, and takes 2 to 6 times as
  long as with grids off. The worst that we've found is about 12 times, for a nearly constant column,
  which still ran at over 400 MB/s. It happens to:
  - Masks that have several bits set.
  - A few round values with some noise among them.
  - Values that are round only a little more often than chance, such as three quarters even.
  - Codes with so many distinct values, for their length, that the bins' table is 2% of the result.
- Joining copies thousands of MB/s of encoded bytes, for parts of 10,000 values or more. That's about
  2% of the time to decode and encode magnitudes again, 10% for identifiers, 20% for F64 fluxes and 30%
  for noise. bench/joining.stet measures the first three. A part in version 1 can take four times as
  long as decoding and encoding it would, since only one chunk is held at a time.
- With AVX2 alone, encoding is up to 3 times slower than this, and decoding up to 4.5 times.
- A call takes at least about 1.3 us to encode, and 0.4 us to decode.
- Short arrays of bytes are the slowest. A mask of 1,000 zeros and ones can decode at 200 MB/s, or 90
  with AVX2 alone.

### The slowest encoding
**Encoding can fall to a few MB/s.** It's slowest for narrow numbers that have hundreds or thousands of
distinct values with gaps between them, since those take longest to merge into bins. These are the
worst of some 30,000 generated columns, with grids on, on four cores of a 2.7 GHz Xeon.

| Values in a call | The slowest that we've found | MB/s |
|-:|-|-:|
| 10 | F32 decimals. A shorter array is slower still, since any call takes a microsecond or two | 3 |
| 100 | Bytes in steps of 4, with a few others | 5 |
| 1,000 | u16s that are drawn from 450 scattered multiples of a step | 7 |
| 10,000 | u16s in a bell curve, in steps of 58 | 15 |
| 100,000 | u16s of which most are multiples of 4 | 30 |
| 1,000,000 | u16s with a long tail, in steps of 14, with a few others | 120 |

Tiles of 100,000 12-bit pixels in steps of 16 encode at about 100 MB/s there, and as many F32
magnitudes at about 200.

## What's proved
Decoding is proved safe, and the main steps of getting a number back are proved right. The whole trip
from `encode` to `decode`, with or without a `join`, is only tested.

**The decoder is safe on any bytes,** in all three versions of the format. `decode`, for each of the
ten types, `decode_raw` and `describe` never panic, and always end. The first two never return more
than `max_bytes`. This doesn't cover running out of memory, or a caller's own `Element`. A program that
imports the package can't reuse this proof, so `decode` doesn't pass its `must not panic`.

The rest hold whenever a call returns. **Encoding and joining aren't proved to end, or not to panic.**

**Keys.** Each number is mapped to an integer, its key.
- A number of each type comes back from its key, bit for bit.
- Keys keep the numbers' order. For floats, that's IEEE 754's total order.
- Both hold for typed arrays, and for raw bytes in either order.

**Grids.** A number that's on the grid is stored as its step count, and any other is a stray.
- Each step count decodes to just the number that it was given to, so no two numbers share one.
- The step counts of integers keep their order.
- A chunk only keeps its grid if that makes it smaller.

**Bins.** A sample cuts a chunk's keys into narrow starting ranges, which are merged into bins. These
rules hold whatever the sample missed. On a grid, they hold for the step counts and for the strays.
- Each value is put in the right starting range, and each range's count and extremes are right.
- Each value is in exactly one bin, which is the one that it's given, and each bin's count is right.
- No other way of merging the starting ranges has a lower estimated cost than the chosen bins.
- A value that nearly fills a chunk may be stored apart. These rules then count it as a bin of its own.

**Three steps of encoding can be undone.** Each gives back the same keys, in order.
- Coding a block of keys as bins and offsets. That's for any table of bins that the format allows, if
  the reader has the same one.
- Taking out a value that nearly fills a chunk, and storing the lengths of its runs.
- Parting a column into step counts and strays, on any grid.

**Joining.**
- A list is only joined if it has parts, `describe` accepts each, they're of one kind, and their
  numbers are within `max_bytes`. With no part in version 1, no such list of up to 2^56 numbers is refused.
- The check that `join` begins with never panics, and always ends. If it refuses a part, that's the
  first that `describe` refuses or that's of another kind.
- The result has the parts' kind, and is in version 2 unless a grid was found in one of them.
- With no part in version 1, the result has just the parts' chunks, byte for byte and in order. It has
  the same chunks if some of the parts are joined first.

### Where the proofs stop
- **That a whole array comes back** is only tested. The steps between the proved ones are numbering
  the bins, writing and reading a chunk's header, grid and table, cutting an array into chunks and blocks,
  the array's header and checksum, and putting the decoded numbers in their places.
- **That a joined array can be read, and has its parts' numbers,** is only tested. So are its checksum,
  finding whether a part has a grid, the reason that's given for a refusal, and all of joining a part in
  version 1. That joining in stages gives the same bytes is proved of the chunks, and tested of the rest.
- **The encoder checks two things on every call,** and panics if either is false: that the sample's cuts
  are in order, and that each offset fits its bin. The proofs above rest on those checks.
- **That no array is larger with grids on** is only proved of the choice for each chunk. That the sizes
  it compares are those of the bytes that are written is tested.
- **That the step counts of floats keep their order** is only tested.
- **The estimated cost is taken as given.** Its logarithm is tested for every count, and its price for
  a table entry for every kind.
- **Version 1 is only proved safe.** That it gives the right numbers is tested.

## What's only tested, or checked as it runs
- The whole round trip, on generated arrays of every type, on arrays of several chunks, and against a
  slow decoder that was written from FORMAT.md.
- That a caller's own type is only given the numbers that are in the array. Looking for one to fill
  the list with is proved never to panic.
- That saved arrays are still read. The tests keep bytes that each version wrote, and a
  change to the format mustn't rewrite them.
- That damage is refused. A CRC-32C is checked on every call.
- That millions of tiny chunks are refused without taking much memory.
- That a forged part gives a join just the numbers that it gives alone, or else the join or its
  decoding is refused.
- That joining takes little memory for many short parts, or for parts that stand for many numbers,
  and a small share of the time to decode and encode four columns again.
- That forged chunks take under 400 ns for each byte that's read or returned, whatever their tables.
- That typed and raw arrays of the same numbers encode to the same bytes.
- That the bytes with grids off are in version 2, by the slow decoder. For eleven columns, they're
  just those of the release before grids, by their sizes and checksums.
- Which grid is found, where the sample puts its cuts, and whether a common value is taken out. They
  only affect the size and the speed.
- That a grid which is turned down, for having too little to save, would have saved no more than
  30 bytes and 2%, on drawn columns of integers.
- That sizes are close to the entropy of some known sources, and within 2% of those recorded in
  test/sizes.stet and tests/timed_columns.tests. No test uses a real survey's data.
- That five of the catalog's columns decode at 200 MB/s or more. So do six columns on grids, which
  encode at 25 million values a second or more.
- That looking for a grid slows six columns that have none by a tenth at most. So it does drawn
  columns of codes and flags, of 100,000 values or more.
- That sources which are seen again take at most three times as long as with grids off, and evenly
  spread integers three times as long as a narrow or a wide range. bench/encoding.stet draws these.
