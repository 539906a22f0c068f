# Reviews

## 2027-01-09, at b3c2eba
No wrong number, lost data or panic was found. There are two bugs, both in the speed of encoding.

### What was tried
- 60,000 generated arrays of all ten kinds, encoded, decoded, forged and joined.
- Over 100,000 columns on grids, against the size of their step counts. They had long tails, ramps,
  repeats, 15 digits, markers of up to nine tenths, and strays. The worst was 13% larger than the README allows
  for, on 1,000 values, which its "now and then" covers.
- 4,000 joins that mixed this release's parts with those of the real version 1 release and the real
  release before grids. They were joined at once, in stages, at `max_bytes` and one below it, and read
  by the older release if they had no grid. With grids off, the bytes were always that release's.
- Lengths around a chunk's edge, chunks that differ in character, 2^32 + 77 values, an array inside
  another, a file that's doubled or padded, and eight callers at once.
- 1,500 arrays gave the same bytes on one core and on four, and with and without AVX-512.
- The README's examples, from another project, and timings of about 80 columns with grids on and off.

### Bugs
The draws r are as in the ticket: 48271, and then each is 48271 times the last, modulo 2147483647. A
column has one value for each draw. Times are for `encode`, at its best of 40 tries in a `stet build`,
on four cores of a Xeon that takes up to about twice the README's times. Both bugs show on one core too.

**1. Looking for a grid can make a column that has none take over four times as long.**
- Input: a million u32 codes, `100 * (r % 100) + max(r / 100 % 12 - 8, 0)`. Three quarters of them end
  in 00, and the rest in 01, 02 or 03, so they share no step.
- Right answer: at most 1.1 times as long as with `use_grids: false`. NOTES.md says "Looking for a grid
  slows the encoding of 10,000 or more values that have none by a tenth at most", and the README says
  2 to 9%.
- What it did: it took 4.9 ms, against 1.1 ms with grids off, to write 982,868 bytes in version 2
  either way. It's 2.2 times as long for 100,000 values, and 4.8 times for 4 million.
- Columns of flags do it too. A million u32s `1 << (r % 32)` take 4.6 ms against 0.7, also for no gain.
  100,000 u32s whose low 16 bits are each set one time in five take about twice as long.

**2. A column on a grid that was quick to encode without one can fall to 60 MB/s.**
- Input: make a list of the F64s `(r % 1000000) / 1000` for the first 5,000 draws. The column has the
  item at `r % 5000`, for the first 100,000 draws. That's 5,000 sources' values, each seen about 20 times.
- Right answer: NOTES.md says "A long column on a grid encodes at hundreds of megabytes a second". The
  owner's exception is only for columns that were slow before grids, and this one wasn't.
- What it did: 60 MB/s (13 ms), against 685 MB/s with grids off. With a list of 10,000, a column of
  300,000 encodes at 94 MB/s against 935, and one of 500,000 at 148 against 1,338. The sizes are good.
- The README warns of 10 ms a chunk for many distinct values "with grids on or off", but here only
  grids bring it on.

### For the owner to decide
The README or NOTES.md names each of these gaps. They were tried, and could hurt a user.
- **Should `join` accept a part that can't be decoded?** Encode the i16s [3, -1, 4], set byte 14 to
  255 and mend the checksum. `join([good, that])` succeeds, but decoding the result fails with
  `malformed_chunk(24)`. So the good part's numbers can't be read from it either, and the error doesn't
  name the part. Someone who deletes the parts after a join loses them all. Chance damage is refused,
  so this takes a forger or a faulty writer.
- **Is a slow join of short parts acceptable?** A million F64s that were joined from parts of 10 decode
  at about 120 MB/s, and from parts of 1 at 19. For u8s it's 26 and 3. This is an open question in NOTES.md.
- **Should there be a default `max_bytes`?** Without one, an array of 522 bytes decoded to 1 GiB.
