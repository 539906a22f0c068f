# bins
A lossless compressor for arrays of numbers that are lumpy, long-tailed and in no useful order, such
as a catalog's fluxes, errors and identifiers. It maps the numbers to ordered integers, cuts them
into narrow ranges by a sample, and merges those into the cheapest set of bins. Each number is then
an entropy-coded bin and a few plain offset bits. FORMAT.md has the bytes. It writes version 2 of
the format, and reads versions 1 and 2.

Add this folder to your project with `stet add DIR astro/bins`, and then:

```stet
import astro/bins

fn main() {
  fluxes = List.filled_by(10_000, i => if i % 7 == 0 { -9999.0 } else { F64(i % 40) / 8.0 })
  encoded = bins.encode(fluxes)
  decoded = bins.decode<F64>(encoded, max_bytes: 1_000_000)
  Console.print("{encoded.size} bytes, the same: {decoded == fluxes}")

  // A FITS image is big-endian. Its second pixel here is a NaN with a payload.
  image: List<u8> = [0x3f, 0x80, 0, 0, 0xff, 0xc0, 0x12, 0x34]
  packed = bins.encode_raw(image, :float32, :big)
  Console.print("the same: {bins.decode_raw(packed, :big, max_bytes: 1_000_000) == image}")
}
```

| Call | What it does |
|-|-|
| `encode(values)` | Compresses u8, u16, u32, u64, i8, i16, i32, Int, F32 or F64 values. |
| `decode<T>(encoded, max_bytes)` | Returns them, or fails with a `bins.Error`. T has to be their type. |
| `encode_raw(bytes, kind, order)` | Compresses numbers that are packed in bytes. It fails if the last is incomplete. |
| `decode_raw(encoded, order, max_bytes)` | Returns any encoded array as packed bytes. |
| `describe(encoded)` | Returns its kind and count, without decoding it. |

- **To keep a NaN's sign and payload, use the raw calls.** Stet's own floats have only one NaN.
- **Set `max_bytes` for input that you don't trust.** There's no limit by default, and 16 bytes can
  stand for 32 MB.
- It makes no use of order, so take differences first if your values are sorted or smooth.
- It keeps up to about 1,500 lumps or 2,000 scattered values apart, but only about 500 in an array of
  10,000. With more than that, the commonest are kept apart, and the rest share bins and cost more bits.

demo/main.stet compresses a made-up catalog. Build it with `stet build demo/main.stet -o tmp/demo`.

## Speed
These are for a made-up catalog of 20 million rows, on four cores of a 2.6 GHz EPYC with AVX-512, in
MB/s of plain numbers. A whole column is a typed array, and a tile is 10,000 big-endian values. To
measure your own machine, run `stet build bench/main.stet -o tmp/bench && tmp/bench 20000000`.

| Column | Whole: bits a value | Encode | Decode | Tiles: bits a value | Encode | Decode |
|-|-:|-:|-:|-:|-:|-:|
| Fluxes, F64 | 53.1 | 3,300 | 9,900 | 53.3 | 2,000 | 10,500 |
| Fluxes, F32 | 24.7 | 4,500 | 15,500 | 24.8 | 1,700 | 7,300 |
| Errors, F32 | 6.45 | 5,400 | 19,000 | 7.27 | 970 | 6,600 |
| Identifiers, Int | 22.7 | 5,800 | 19,700 | 24.5 | 1,500 | 9,900 |
| Pixels, u16 | 5.98 | 5,200 | 14,900 | 6.07 | 920 | 4,200 |
| Flags, u8 | 0.29 | 6,700 | 14,700 | 0.33 | 1,400 | 4,500 |

- An array of over 131,072 values may use all the cores, and `STET_CORES` limits them. A smaller one
  stays on the caller's thread.
- With AVX2 alone, encoding is up to 3 times slower than this, and decoding up to 4.5 times.
- A call takes at least about 1.3 us to encode, and 0.4 us to decode.
- Short arrays of bytes are the slowest. A mask of 1,000 zeros and ones can decode at 200 MB/s, or 90
  with AVX2 alone.

## What's proved
**The decoder is safe on any bytes.** `decode`, for each of the ten types, `decode_raw` and
`describe` never panic, and always end. The first two never return more than `max_bytes`. That's so
for both versions of the format. It doesn't cover running out of memory, or a caller's own `Element`.
A program that imports the package can't reuse this proof, so `decode` doesn't pass its
`must not panic`.

The rest hold for every call that returns. A key is the integer that a number is mapped to.

**Keys.** A number of each type comes back from its key, bit for bit, and keys keep the numbers'
order. For floats, that's IEEE 754's total order. The vector code gives those same keys and numbers,
for typed arrays and for raw bytes in either order.

**Bins.** These are about the bins that are learned for one chunk, whatever the sample missed.
- Each value is in exactly one bin, the one that it's labeled with, and each bin's count is right.
- The search puts each value in the right starting range. Each range's count and extremes are right,
  and the counts add up to the chunk's.
- The bins are a merging of the values' starting ranges, and no other merging has a lower estimated
  cost.
- When a value that nearly fills a chunk is taken out, to be coded by its runs, each of the others is
  in exactly one bin, and that value is in none. With its own bin put back, the bins are the cheapest
  merging for the whole chunk.

**Each coder comes back.**
- A block's keys are read back from its bytes, in order, through the offsets, the strands and the
  entropy coder. That's for any table of bins that the format allows, if the reader has the same one.
- A column that's split at its common value is joined up again from the bytes of its runs.

### Where the proofs stop
- **The whole round trip isn't one proof.** What joins the proved parts is only tested: numbering
  the bins for the table, writing and reading a chunk's header and table, cutting an array into chunks
  and blocks, the frame, and putting each decoded batch in its place in the result.
- **The encoder isn't proved not to panic.** It checks on every call that the sample's cuts are in
  order and that each offset fits its bin's width, and the proofs above rest on those checks.
- **The estimated cost is taken as given.** Its fixed-point logarithm is tested for every count, and
  its price for a table entry for every kind.
- **Version 1 is only proved safe.** That it gives the right numbers is tested.

## What's only tested, or checked as it runs
- The whole round trip, on generated arrays of every type, on arrays of several chunks, and against a
  slow decoder that was written from FORMAT.md.
- That saved arrays are still read. The tests keep bytes that version 1 and version 2 wrote, and a
  change to the format mustn't rewrite them.
- That damage is refused. A CRC-32C is checked on every call.
- That millions of tiny chunks are refused without taking much memory.
- That forged chunks take under 400 ns for each byte that's read or returned, whatever their tables.
- That typed and raw arrays of the same numbers encode to the same bytes.
- Where the sample puts its cuts, and whether a common value is taken out. They only affect the size.
- That sizes are close to the entropy of some known sources, and within 2% of those recorded in
  test/sizes.stet. No test uses a real survey's data.
- That five of the catalog's columns decode at 200 MB/s or more.
