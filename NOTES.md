# Notes

## Open questions about the spec
- **Does "bit for bit" cover a NaN's sign and payload?** We take it that it does. Stet's F32 and F64
  have only one NaN, so those bits are gone before a `[F64]` reaches this package. Arrays whose NaNs
  matter go in and out as raw bytes, which keeps every bit.
- **What is the "estimated cost"?** We take it to be the bits of a bin's entry in the table, plus,
  for each of its values, the offset's bits and log2(all values / the bin's values). An entry is
  priced at a value's size and three bytes.
- **May the encoded bytes change between releases?** We take it that they may, if old arrays still
  decode. A release may choose other bins for the same numbers. Arrays are written in version 2 of
  the format, which a release that only knows version 1 refuses with `unknown_version`.
- **Did anything but this package write version 1?** We take it that nothing did. A chunk in that
  version is refused if it has over eight coder states for each value, which this package never wrote.
- **Does "hundreds of megabytes a second" cover short arrays?** We take it that size matters more
  there. A mask of 1,000 bytes can decode at 90 MB/s with AVX2, and one of 10,000 at 170. More coders
  would be faster, but each adds a byte.
- **Should a short array be sampled in full?** We take it that encoding speed matters more, and sample
  at most 3,200 of 10,000 values. If those are drawn from 1,000 scattered u64s, they take 27 bits each,
  where a bin for each would take 17.

## Rules that must always hold
1. Every number comes back bit for bit, even an extreme that the sample missed.
2. Numbers keep their order when they're mapped to integers, and no two share an integer.
3. Each value belongs to exactly one bin.
4. No other way of merging the starting ranges has a lower estimated cost than the chosen bins.
5. Damage is refused, not decoded. Hostile input never makes the decoder panic, return more than
   the caller's `max_bytes`, or take time out of proportion to the input and that limit.
6. Decoding runs at hundreds of megabytes a second.
7. Arrays that were saved in version 1 or version 2 of the format still decode.

## Other rules
- The same numbers always encode to the same bytes, whether they come typed or raw, in either order,
  and on any number of cores.
- Each chunk of 2^22 values learns its own bins, so rules 3 and 4 are about one chunk at a time.
- A starting range reaches from its least value to its greatest, and one with no values is dropped.
- A caller's own `Element` can't use a port in `pattern` or `from_pattern`, since other threads may
  call them.
- An empty array takes 10 bytes, and any other at least 13, so tiny arrays grow.
