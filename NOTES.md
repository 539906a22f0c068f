# Notes

## Rules that must always hold
1. Every number comes back bit for bit, on any machine, even an extreme that the sample missed, and
   whether it's on its chunk's grid or off it. That covers a NaN's sign and payload in the raw calls.
   It covers a caller's own type too, which is only given numbers that are in the array, or 0 if it
   says `accepts_zero`.
2. Numbers keep their order when they're mapped to integers, and no two share an integer. On a grid,
   that's so of the numbers that are on it, and of those that are off it, which are binned apart.
3. Each value belongs to exactly one bin of its chunk. A chunk has up to 2^22 values, and its own bins
   and grid.
4. No other way of merging a chunk's starting ranges has a lower estimated cost than the chosen bins,
   whatever integers are binned. A starting range reaches from its least value to its greatest, and one
   with no values is dropped. A bin's estimated cost is a value's size and three bytes for its entry,
   plus, for each of its values, the offset's bits and log2(all values / the bin's values).
5. Damage is refused, not decoded. Hostile input never makes the decoder panic, return more than
   the caller's `max_bytes`, or take time out of proportion to the input and that limit. But if a
   caller's own type panics on a number that it's given, so does `decode`.
6. Decoding runs at hundreds of megabytes a second. Short arrays needn't, since their size matters
   more, and nor need an array that was joined from them. A caller's own type may be 10 to 30% slower
   than a built-in one, or 2 us for a short array, unless it says `accepts_zero`.
7. Arrays that were saved in version 1, 2 or 3 of the format still decode. Only this package wrote
   version 1, so a chunk in it is refused if it has over eight coder states for each value.
8. No array is larger with grids on than with grids off.
9. An array, joined or not, is in version 2 unless one of its chunks uses a grid, and then it's in
   version 3. A release that doesn't know an array's version refuses it with `unknown_version`.
10. A joined array decodes to just the numbers that were encoded in its parts, in order. Joining in
    stages gives the same bytes as joining all at once.

## Other rules
- The same numbers with the same option encode to the same bytes, whether they come typed or raw, in
  either byte order, and on any number of cores. Another release may choose other bins, and so other bytes.
- An empty array takes 10 bytes, and any other at least 13, so tiny arrays grow.
- A short array isn't sampled in full, since encoding speed matters more than its size. At most 3,200
  of 10,000 values are sampled. If those are drawn from 1,000 scattered u64s, they take 27 bits each,
  where a bin for each would take 17.
- A long column on a grid encodes at hundreds of megabytes a second, unless it's slow with grids off
  too, since it's encoded both ways. Decimals for thousands of sources that are seen again take at most
  three times as long as with grids off, or 3.5 times in a column of under 100,000, since their size
  comes first.
- Evenly spread integers take at most three times as long to encode as those below 1,000 or below a
  million, whichever is slower, whatever their range and with grids on or off.
- A grid isn't tried if it could save only about 20 bytes and half a percent of the chunk, or one and
  a half percent if over a tenth of the varied values are off it.
- A step needn't be found among 32-bit floats that are all too coarse to show its last digit, unless
  it's a multiple of a half or a quarter of a digit that they do show, or the floats are exact.
- A caller's own `Element` can't use a port in `pattern` or `from_pattern`, since other threads may
  call them.
- `decode` tests the array's type before `max_bytes`. `join` tests each part first, then `max_bytes`,
  and only then decodes a part in version 1, which it refuses if that fails.
