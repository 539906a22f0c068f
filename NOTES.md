# Notes

## Open questions about the spec
- **Does "decoding gets no slower" cover a caller's own type?** We take it that accepting only the
  array's numbers comes first. Such a type decodes 10 to 30% slower than a built-in one, or up to 2 us
  for a short array, unless it says `accepts_zero = true`.

## Rules that must always hold
1. Every number comes back bit for bit, on any machine, even an extreme that the sample missed, and
   whether it's on its chunk's grid or off it. That's so in a caller's own type too, which is only
   given numbers that are in the array, or 0 if it says that it accepts that.
2. Numbers keep their order when they're mapped to integers, and no two share an integer. On a grid,
   that's so of the numbers that are on it, and of those that are off it, which are binned apart.
3. Each value belongs to exactly one bin.
4. No other way of merging the starting ranges has a lower estimated cost than the chosen bins.
5. Damage is refused, not decoded. Hostile input never makes the decoder panic, return more than
   the caller's `max_bytes`, or take time out of proportion to the input and that limit. But if a
   caller's own type panics on a number that it's given, so does `decode`.
6. Decoding runs at hundreds of megabytes a second.
7. Arrays that were saved in version 1, 2 or 3 of the format still decode.
8. No array is larger with grids on than with grids off.
9. With grids off, or if no chunk uses one, an array is in version 2, which the release before grids
   reads. Any other is in version 3, which that release refuses with `unknown_version`. So a join is
   in version 2 if no part uses a grid.
10. A joined array decodes to just the numbers that were encoded in its parts, in order.
11. Joining in stages gives the same bytes as joining all at once.

## Other rules
- The same numbers with the same option always encode to the same bytes, whether they come typed or
  raw, in either order, and on any number of cores.
- Each chunk of 2^22 values has its own grid, or none, and learns its own bins. So rules 3 and 4 are
  about one chunk at a time, and about whatever integers are binned. A join keeps its parts' chunks.
- A column of 1,000 values or more on a grid takes about what its step counts, or its 32-bit floats,
  take with grids off. A marker for missing data may fill nine tenths of it, and costs about what any
  common value does. One value in a hundred may be any stray, and costs a few bytes over its own size.
- A long column on a grid encodes at hundreds of megabytes a second. Decimals for thousands of sources
  that are seen again take at most three times as long as with grids off. Their size comes first, so
  a column of under 100,000 may take 3.5 times.
- Looking for a grid slows the encoding of 10,000 or more values that have none by a tenth at most,
  unless the sample misleads it. It can where most values share a step and the bins leave bits to
  spare, as in masks of several bits. That takes 2 to 6 times as long, or 12 if the column is nearly
  constant.
- Evenly spread integers take at most three times as long to encode as those below 1,000 or below a
  million, whichever is slower, whatever their range and with grids on or off.
- A grid isn't tried if it could save only about 20 bytes and half a percent of the chunk, or one and
  a half percent if over a tenth of the varied values are off it.
- An array's kind, its count and `max_bytes` are those of the original numbers, grid or no grid.
- A starting range reaches from its least value to its greatest, and one with no values is dropped.
- A caller's own `Element` can't use a port in `pattern` or `from_pattern`, since other threads may
  call them.
- An empty array takes 10 bytes, and any other at least 13, so tiny arrays grow.
- A join of parts in versions 2 and 3 takes their total size, less 10 bytes for each after the first,
  and a small fraction of the time to decode and encode them again.
- A join refuses an empty list, and the first part that `describe` would refuse or that's of another
  kind than part 0, even if it's empty. Only then is `max_bytes` tested, on all the numbers together,
  and only after that is a part in version 1 decoded, and refused if it can't be.

### Decided by the owner
- **"Bit for bit" covers a NaN's sign and payload.** Stet's F32 and F64 have only one NaN, so those
  bits are gone before a `[F64]` reaches this package. Arrays whose NaNs matter go in and out as raw
  bytes, which keeps every bit.
- **The "estimated cost"** is the bits of a bin's entry in the table, plus, for each of its values,
  the offset's bits and log2(all values / the bin's values). An entry is priced at a value's size and
  three bytes.
- **The encoded bytes may change between releases,** if old arrays still decode. A release may choose
  other bins for the same numbers. One that doesn't know an array's version refuses it with
  `unknown_version`.
- **Nothing but this package wrote version 1.** A chunk in that version is refused if it has over
  eight coder states for each value, which this package never wrote.
- **"Hundreds of megabytes a second" doesn't cover short arrays,** where size matters more. A mask of
  1,000 bytes can decode at 90 MB/s with AVX2, and one of 10,000 at 170. More coders would be faster,
  but each adds a byte.
- **A short array isn't sampled in full,** since encoding speed matters more. At most 3,200 of 10,000
  values are sampled. If those are drawn from 1,000 scattered u64s, they take 27 bits each, where a
  bin for each would take 17.
- **A step needn't be found among 32-bit floats that are all too coarse to show its last digit,** unless
  it's a multiple of a half or a quarter of a digit that they do show, or the floats are exact.
  Multiples of 0.003 from 20,000 to 30,000 are encoded without a grid.
- **"A long column on a grid" doesn't include those that were slow to encode before grids.** Only the
  real size without a grid shows that one is no larger, so a grid never speeds up encoding. A million
  u16s that have thousands of distinct values can encode at only 120 MB/s.
- **A part in version 1 is joined,** by encoding it again without grids. That can be slower than doing
  it by hand, and such a part gives new bytes even when it's joined alone.
- **"Hundreds of megabytes a second" doesn't cover an array that was joined from short parts.** It
  decodes at about the speed that they do.
- **Joining doesn't decode a part in version 2 or 3,** so a forged one may only be refused when the
  result is decoded.
- **There's no size limit by default.**
