# Reviews

## 2027-01-06: an independent review
### Fixed, worst first
1. **Another project couldn't release the package.** After `stet add`, `stet release` of README.md's example failed with five unproved claims, and once those were mended, with seven unproved guards. slow/user.sh now tries that.
2. **Some short arrays decoded five times slower than their neighbors.** Arrays of 200 flags or 63-bit hashes took 8 to 9 times as long as a copy, where README.md allows 4.5. They now take about 2, and every width is timed.

### What the claims permitted
- `value_count` could have returned any count for damaged input. It didn't, and that's now claimed.
- The proofs' format ignores padding, so `[0, 3, 1, 0, 1, 0, 255]` decodes to three 1s. README.md now says so.
- No claim says what a failed `decode_into` leaves in the buffer. In trials it never wrote past the array's count.

### For the owner to decide
The owner has since settled all of these as built.
- NOTES.md's first three questions, which now have measured cases: a line that isn't offered, outliers that widen a block, and patches that slow decoding.
- There's no checksum, so a flipped bit in the codes gives wrong values with no warning. One would change the format.
- A user can make a narrower type a `Word`, such as one that holds a u32, and then 2^40 decodes as 0 under `stet run`. `stet prove` refuses that type. The alternative is to support narrow types, with a failure for a value that doesn't fit.

### Tried, with nothing found
- A separate model of FORMAT.md, against optimized builds with and without AVX-512: 1.5 million arrays gave the same bytes, ties included, and 1.5 million odd or damaged inputs gave the same values or were refused. All three decoders failed alike.
- `stet test --for 5m`, an array that encodes to 4.5 GB, 640,000 plans appended to one list, and sixteen callers at once, from tasks and from a parallel loop.
