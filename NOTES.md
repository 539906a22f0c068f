# Notes

## Open questions about the spec
- **Does "bit for bit" cover a NaN's sign and payload?** We take it that it does. Stet's F32 and F64
  have only one NaN, so those bits are gone before a `[F64]` reaches this package. Arrays whose NaNs
  matter go in and out as raw bytes, which keeps every bit.
- **What is the "estimated cost"?** We take it to be the bits of a bin's entry in the table, plus,
  for each of its values, the offset's bits and log2(all values / the bin's values).

## Rules that must always hold
1. Every number comes back bit for bit, even an extreme that the sample missed.
2. Numbers keep their order when they're mapped to integers, and no two share an integer.
3. Each value belongs to exactly one bin.
4. No other way of merging the starting ranges has a lower estimated cost than the chosen bins.
5. Damaged or hostile input never crashes the decoder, and damage is refused, not decoded.
6. Decoding runs at hundreds of megabytes a second.
