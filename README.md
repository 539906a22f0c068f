# bins
A lossless compressor for arrays of numbers that are lumpy, long-tailed and in no useful order, such
as a catalog's fluxes, errors and identifiers. It maps the numbers to ordered integers, cuts them
into narrow ranges by a sample, and merges those into the cheapest set of bins. Each number is then
an entropy-coded bin and a few plain offset bits. Numbers that lie on a grid, as decimals do, are
binned by their step counts. FORMAT.md has the bytes. It writes versions 2 and 3 of the format, and
reads versions 1 to 3.

Add this folder to your project with `stet add DIR astro/bins`, and then:

```stet
import astro/bins

fn main() {
  fluxes = List.filled_by(10_000, i => if i % 7 == 0 { -9999.0 } else { F64(i % 40) / 8.0 })
  encoded = bins.encode(fluxes)
  decoded = bins.decode<F64>(encoded, max_bytes: 1_000_000)
  Console.print("{encoded.size} bytes, the same: {decoded == fluxes}")

  // A FITS image is big-endian. Its second pixel here is a NaN with a payload.
  image: List<u8> = [0x3f, 0x80, 0, 0, 0xff, 0xc0, 0x12, 0x34]
  packed = bins.encode_raw(image, :float32, :big)
  Console.print("the same: {bins.decode_raw(packed, :big, max_bytes: 1_000_000) == image}")
}
```

| Call | What it does |
|-|-|
| `encode(values, use_grids)` | Compresses u8, u16, u32, u64, i8, i16, i32, Int, F32 or F64 values. |
| `decode<T>(encoded, max_bytes)` | Returns them, or fails with a `bins.Error`. T has to be their type. |
| `encode_raw(bytes, kind, order, use_grids)` | Compresses numbers that are packed in bytes. It fails if the last is incomplete. |
| `decode_raw(encoded, order, max_bytes)` | Returns any encoded array as packed bytes. |
| `describe(encoded)` | Returns its kind and count, without decoding it. |

- **To keep a NaN's sign and payload, use the raw calls.** Stet's own floats have only one NaN.
- **Set `max_bytes` for input that you don't trust.** There's no limit by default, and 16 bytes can
  stand for 32 MB.
- **Pass `use_grids: false` if a reader has the release before grids.** That gives just the bytes that
  it wrote. An array that uses a grid is in version 3, which it refuses with `unknown_version`.
- It makes no use of order, so take differences first if your values are sorted or smooth.
- It keeps up to about 1,500 lumps or 2,000 scattered values apart, but only about 500 in an array of
  10,000. With more than that, the commonest are kept apart, and the rest share bins and cost more bits.

demo/main.stet compresses a made-up catalog. Build it with `stet build demo/main.stet -o tmp/demo`.

## Grids
The encoder looks for a grid in each chunk of 2^22 values, with no hint, and uses it only if that
makes the chunk smaller. Half a million magnitudes with four places take 15 bits each, and not 47.

| It finds | Such as |
|-|-|
| Integers that leave one remainder when they're divided by a step of 2 or more | 1007, 7, 52007 |
| Floats of either size that are nearest to decimals with 0 to 12 places and at most 15 digits | 14.271, -0.5, 300 |
| Decimals whose digits have a step | Multiples of 0.05, or of a sixteenth |
| 64-bit floats that are exactly 32-bit ones, which may be decimals too | `F64(F32(14.271))` |

A column of 1,000 values or more then takes about what its step counts or its 32-bit floats would, plus
10 to 60 bytes. Values that are off the grid are binned apart, and come back bit for bit. A marker
for missing data may fill nine tenths of the column, and costs what any common value does. One value
in a hundred may be any stray, and costs a few bytes more than its own size.

It doesn't find:
- Other scales, such as multiples of a third. A float that arithmetic left just beside a decimal, as
  `0.1 * 3.0` is, counts as a stray.
- A second grid in the same chunk, or one that a third of the varied values are off.
- A step of 0.003 among 32-bit floats that are all near 20,000, or others like it, where no float is
  fine enough to show the last digit. Steps such as 0.005 and 0.0025 are found even then.
- A grid that could save only about 20 bytes, or half a percent. That's usual for a column with few
  distinct values, since each has its own bin already.

It goes by a sample, so now and then it misses a grid or takes a poorer one, mostly where nearly all
of the values are a few common ones, or are rounder than the rest. That only costs size.

## Speed
These are for a made-up catalog of 20 million rows, on four cores of a 2.6 GHz EPYC with AVX-512, in
MB/s of plain numbers. A whole column is a typed array, and a tile is 10,000 big-endian values. To
measure your own machine, run `stet build bench/main.stet -o tmp/bench && tmp/bench 20000000`.

| Column | Whole: bits a value | Encode | Decode | Tiles: bits a value | Encode | Decode |
|-|-:|-:|-:|-:|-:|-:|
| Fluxes, F64 | 53.1 | 3,300 | 9,900 | 53.3 | 2,000 | 10,500 |
| Fluxes, F32 | 24.7 | 4,500 | 15,500 | 24.8 | 1,700 | 7,300 |
| Errors, F32, on a grid | 6.42 | 2,700 | 6,400 | 6.54 | 520 | 2,800 |
| Identifiers, Int | 22.7 | 5,800 | 19,700 | 24.5 | 1,500 | 9,900 |
| Pixels, u16 | 5.98 | 5,200 | 14,900 | 6.07 | 920 | 4,200 |
| Flags, u8 | 0.29 | 6,700 | 14,700 | 0.33 | 1,400 | 4,500 |

- An array of over 131,072 values may use all the cores, and `STET_CORES` limits them. A smaller one
  stays on the caller's thread.
- A chunk with a grid is encoded both ways, to keep the smaller. For 4 million values, that runs at
  1,500 to 2,200 MB/s for 8-byte numbers, 550 for F32 magnitudes and 300 for u16 pixels. They decode
  at 1,500 or more, on one core for each chunk. bench/grids.stet measures these.
- Thousands of distinct, evenly spread values can take 10 ms a chunk to merge, with grids on or off.
  So 100,000 F32 magnitudes encode at only 50 MB/s.
- Where there's no grid, looking for one adds 2 to 5% to the time for 10,000 values, and up to 9% for
  the quickest columns. It adds up to about 2 us to a shorter array.
- With AVX2 alone, encoding is up to 3 times slower than this, and decoding up to 4.5 times.
- A call takes at least about 1.3 us to encode, and 0.4 us to decode.
- Short arrays of bytes are the slowest. A mask of 1,000 zeros and ones can decode at 200 MB/s, or 90
  with AVX2 alone.

## What's proved
**The decoder is safe on any bytes.** `decode`, for each of the ten types, `decode_raw` and
`describe` never panic, and always end. The first two never return more than `max_bytes`. That's so
for all three versions of the format. It doesn't cover running out of memory, or a caller's own `Element`.
A program that imports the package can't reuse this proof, so `decode` doesn't pass its
`must not panic`.

The rest hold for every call that returns. A key is the integer that a number is mapped to.

**Keys.** A number of each type comes back from its key, bit for bit, and keys keep the numbers'
order. For floats, that's IEEE 754's total order. The vector code gives those same keys and numbers,
for typed arrays and for raw bytes in either order.

**Grids.** A number's tick is its step count on a grid.
- A number is only given a tick from which the decoder's arithmetic gives its key back, so no two
  share one. The ticks of integers keep their order.
- Of a chunk with a grid and one without, the one that's kept is no larger than the one without, and
  on a tie it's that one.

**Bins.** These are about the bins that are learned for one chunk, whatever the sample missed. On a
grid, they hold for its ticks, for its strays, and for the marks that say which is which.
- Each value is in exactly one bin, the one that it's labeled with, and each bin's count is right.
- The search puts each value in the right starting range. Each range's count and extremes are right,
  and the counts add up to the chunk's.
- The bins are a merging of the values' starting ranges, and no other merging has a lower estimated
  cost.
- When a value that nearly fills a chunk is taken out, to be coded by its runs, each of the others is
  in exactly one bin, and that value is in none. With its own bin put back, the bins are the cheapest
  merging for the whole chunk.

**Each coder comes back.**
- A block's keys are read back from its bytes, in order, through the offsets, the strands and the
  entropy coder. That's for any table of bins that the format allows, if the reader has the same one.
- A column that's split at its common value is joined up again from the bytes of its runs.
- A column that's parted into ticks and strays is joined up again, for any grid.

### Where the proofs stop
- **The whole round trip isn't one proof.** What joins the proved parts is only tested: numbering
  the bins for the table, writing and reading a chunk's header, grid and table, cutting an array into chunks
  and blocks, the frame, and putting each decoded batch in its place in the result.
- **The encoder isn't proved not to panic.** It checks on every call that the sample's cuts are in
  order and that each offset fits its bin's width, and the proofs above rest on those checks.
- **That no array is larger with grids on is only proved of the choice for a chunk.** That the sizes
  it compares are those of the bytes that are written is tested.
- **That the ticks of floats keep their order** is only tested.
- **The estimated cost is taken as given.** Its fixed-point logarithm is tested for every count, and
  its price for a table entry for every kind.
- **Version 1 is only proved safe.** That it gives the right numbers is tested.

## What's only tested, or checked as it runs
- The whole round trip, on generated arrays of every type, on arrays of several chunks, and against a
  slow decoder that was written from FORMAT.md.
- That saved arrays are still read. The tests keep bytes that each version wrote, and a
  change to the format mustn't rewrite them.
- That damage is refused. A CRC-32C is checked on every call.
- That millions of tiny chunks are refused without taking much memory.
- That forged chunks take under 400 ns for each byte that's read or returned, whatever their tables.
- That typed and raw arrays of the same numbers encode to the same bytes.
- That the bytes with grids off are those of the release before grids, by their sizes and checksums.
- Which grid is found, where the sample puts its cuts, and whether a common value is taken out. They
  only affect the size.
- That sizes are close to the entropy of some known sources, and within 2% of those recorded in
  test/sizes.stet. No test uses a real survey's data.
- That five of the catalog's columns decode at 200 MB/s or more. So do six columns on grids, which
  encode at 25 million values a second or more.
- That looking for a grid slows six columns that have none by a tenth at most.
