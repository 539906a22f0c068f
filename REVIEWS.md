# Reviews

## 2027-01-09, at b3c2eba
No wrong number, lost data or panic was found. There are two bugs, both in the speed of encoding.

### What was tried
- 60,000 generated arrays of all ten kinds, encoded, decoded, forged and joined.
- Over 100,000 columns on grids, against the size of their step counts. They had long tails, ramps,
  repeats, 15 digits, markers of up to nine tenths, and strays. The worst was 13% larger than the README allows
  for, on 1,000 values, which its "now and then" covers.
- 4,000 joins that mixed this release's parts with those of the real version 1 release and the real
  release before grids. They were joined at once, in stages, at `max_bytes` and one below it, and read
  by the older release if they had no grid. With grids off, the bytes were always that release's.
- Lengths around a chunk's edge, chunks that differ in character, 2^32 + 77 values, an array inside
  another, a file that's doubled or padded, and eight callers at once.
- 1,500 arrays gave the same bytes on one core and on four, and with and without AVX-512.
- The README's examples, from another project, and timings of about 80 columns with grids on and off.

### Bugs
The draws r are as in the ticket: 48271, and then each is 48271 times the last, modulo 2147483647. A
column has one value for each draw. Times are for `encode`, at its best of 40 tries in a `stet build`,
on four cores of a Xeon that takes up to about twice the README's times. Both bugs show on one core too.

**1. Looking for a grid can make a column that has none take over four times as long.**
- Input: a million u32 codes, `100 * (r % 100) + max(r / 100 % 12 - 8, 0)`. Three quarters of them end
  in 00, and the rest in 01, 02 or 03, so they share no step.
- Right answer: at most 1.1 times as long as with `use_grids: false`. NOTES.md says "Looking for a grid
  slows the encoding of 10,000 or more values that have none by a tenth at most", and the README says
  2 to 9%.
- What it did: it took 4.9 ms, against 1.1 ms with grids off, to write 982,868 bytes in version 2
  either way. It's 2.2 times as long for 100,000 values, and 4.8 times for 4 million.
- Columns of flags do it too. A million u32s `1 << (r % 32)` take 4.6 ms against 0.7, also for no gain.
  100,000 u32s whose low 16 bits are each set one time in five take about twice as long.

**2. A column on a grid that was quick to encode without one can fall to 60 MB/s.**
- Input: make a list of the F64s `(r % 1000000) / 1000` for the first 5,000 draws. The column has the
  item at `r % 5000`, for the first 100,000 draws. That's 5,000 sources' values, each seen about 20 times.
- Right answer: NOTES.md says "A long column on a grid encodes at hundreds of megabytes a second". The
  owner's exception is only for columns that were slow before grids, and this one wasn't.
- What it did: 60 MB/s (13 ms), against 685 MB/s with grids off. With a list of 10,000, a column of
  300,000 encodes at 94 MB/s against 935, and one of 500,000 at 148 against 1,338. The sizes are good.
- The README warns of 10 ms a chunk for many distinct values "with grids on or off", but here only
  grids bring it on.

### For the owner to decide
The README or NOTES.md names each of these gaps. They were tried, and could hurt a user.
- **Should `join` accept a part that can't be decoded?** Encode the i16s [3, -1, 4], set byte 14 to
  255 and mend the checksum. `join([good, that])` succeeds, but decoding the result fails with
  `malformed_chunk(24)`. So the good part's numbers can't be read from it either, and the error doesn't
  name the part. Someone who deletes the parts after a join loses them all. Chance damage is refused,
  so this takes a forger or a faulty writer.
- **Is a slow join of short parts acceptable?** A million F64s that were joined from parts of 10 decode
  at about 120 MB/s, and from parts of 1 at 19. For u8s it's 26 and 3. This is an open question in NOTES.md.
- **Should there be a default `max_bytes`?** Without one, an array of 522 bytes decoded to 1 GiB.

## 2027-01-09, again, at 4990cc3
This looked where the review above didn't. It found one bug, a panic in `decode`, and no wrong number.
The code hasn't changed, so the two bugs above still stand.

### What was tried
- 453,000 arrays of all ten kinds, most of them with an order: ramps, cycles, interleaved columns and
  blocks. They had keys at each kind's ends, counts of lumps around the limits on bins, and common values
  just either side of seven in eight. Each came back, and the floats did so both typed and raw.
- The same 11,500 arrays in a plain build, a development build, one without AVX-512 and one for Wasm,
  and 1,500 of them in JavaScript. The checksums of all their encoded bytes were the same.
- 3,000 joins, read by a new decoder in Python that follows FORMAT.md. They had all five scales, with
  and without strays. 10,100 arrays from the real version 1 release, some of several chunks, were
  decoded, and joined at once and in stages.
- 128,000 columns on grids that were sorted, or had their markers and strays in blocks or cycles. Only 54
  were over 5% larger than the README allows for, by 1.3 times at worst. Nearly all of those are
  mostly common values or short, which its "now and then" covers.
- 55 lumpy or long-tailed columns at three lengths, against bins merged from 64 equal stripes. None was
  over 3% larger, and a column's mirror image took about the same size.
- Decoding speed for bytes and u16s with markers, for subnormal floats and for version 1. Joining's
  speed for parts of 1 to a million values, and the memory for 100 million F64s.
- A caller's own `Element`, from another project.

### Bugs
**1. `decode` panics on a good array, if the caller's own `Element` has no value whose bits are all zero.**
- Input: identifiers that start at 1.
  ```stet
  import astro/bins { Element }

  type Id = Int where it >= 1
  data SourceId { number: Id }

  SourceId is Element {
    kind = :int64
    fn pattern(self) -> u64 { u64(@number) }
    fn from_pattern(bits: u64) -> SourceId { SourceId { number: Int.wrap(bits) } }
  }

  fn main() {
    encoded = bins.encode([SourceId { number: 5 }, SourceId { number: 7 }, SourceId { number: 9 }])
    Console.print("{bins.decode<SourceId>(encoded).size}")
  }
  ```
- Right answer: the three identifiers, by rule 1 in NOTES.md. `Element` is public, and NOTES.md allows a
  caller's own. This one gives back each of its values from its pattern, and nothing says that it has to
  accept a pattern that was never encoded. The README only says that the proof doesn't cover such a type.
- What it did: it stopped with "not a valid Id", in `from_pattern` under `decode`, and exit code 101. So
  does an empty array. No data is lost, since `decode<Int>` gives [5, 7, 9] from the same bytes.

### For the owner to decide
- **Is it acceptable that plain, dense integers can take 20 times as long to encode?** With the draws and
  the timing as above, a million u32s `r % 30000` take 41 ms, where `r % 1000` takes 2.5 and `r % 1000000`
  takes 2. Tiles of 100,000 pixels of 12 bits, as the u16s `16 * (r % 4096)`, encode at 14 MB/s, which is
  over a minute for a gigabyte. Both are as slow with grids off, so they break no rule. The README warns of
  "10 ms a chunk" and 50 MB/s, but these are worse, even for a machine that's twice as slow.
