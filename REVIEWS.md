# Reviews

## 2027-01-07: views, and reading as the other type
No bug was found.

### For the owner to decide
- **One value that doesn't fit shuts the whole array.** The unsigned values 0 to 998, and then 2^64 − 1 as an end marker, don't open as signed, and `:wrong_type` doesn't say which value it was. This is NOTES.md's open question.
- **Short arrays of the other type take about twice as long as converting by hand,** where the ticket says "not much longer". `decode_into` takes 1.7 to 2.6 times as long for 50 values or fewer, which is 25 ns more for ten. With patches on nearly half the values, it's 1.5 to 1.9 times from 1,000 values to 32,768.
- **A flipped bit can look like the wrong type,** since there's no checksum. The signed value 3 encodes as 1, 1, 0, 6. With 7 for its last byte, it decodes as −4, and fails as unsigned with `:wrong_type`, which README.md says damage doesn't give.
- **A decode that fails for damage may have overwritten the buffer,** as NOTES.md says. 257 fives with a 0 added at the end fail with `:trailing_bytes`, and leave fives in it. README.md didn't warn of that, and now does.
- **A module that says `must not panic` can't call `encode`, `plan` or `write`.** Its release is refused for guards in the package. README.md named only reads and two decoders, and now names these. `claim never panics` on the user's own function does release, for all of them.

### Tried, with nothing found
- A separate model of FORMAT.md, on 300,400 inputs of up to 200,000 values: 116,011 that fit both types, 59,635 that fit one, and 124,754 damaged ones. Each went through all four calls as both types, and was also given a limit and a buffer one too small. Values and refusals matched the model, and every call and type gave the same failure. That was with and without AVX-512, and on 1, 3 and 4 cores.
- Views of those: ranges, lists, searches with many ties, the smallest and largest Int as positions, and one list as both the positions and the buffer. Changing the bytes under a view doesn't compile.
- The version from before the ticket, on the same inputs as their own type. `decode_into` and `open` gave the same counts and failures, and all four calls took the same time, within noise, on arrays of 1 to 200,000.
- 2^33 + 5 values, opened as the other type in 1.3 s and searched, and refused when only the last didn't fit. Views of 8 million heavily patched values were as quick in either type.
- slow/user.sh, and releasing a user's program that says `must only panic explicitly`.

## 2027-01-06: an independent review
### Fixed, worst first
1. **Another project couldn't release the package.** After `stet add`, `stet release` of README.md's example failed with five unproved claims, and once those were mended, with seven unproved guards. slow/user.sh now tries that.
2. **Some short arrays decoded five times slower than their neighbors.** Arrays of 200 flags or 63-bit hashes took 8 to 9 times as long as a copy, where README.md allows 4.5. They now take about 2, and every width is timed.

### What the claims permitted
- `value_count` could have returned any count for damaged input. It didn't, and that's now claimed.
- The proofs' format ignores padding, so `[0, 3, 1, 0, 1, 0, 255]` decodes to three 1s. README.md now says so.
- No claim says what a failed `decode_into` leaves in the buffer. In trials it never wrote past the array's count.

### For the owner to decide
The owner has since settled all of these as built.
- NOTES.md's first three questions, which now have measured cases: a line that isn't offered, outliers that widen a block, and patches that slow decoding.
- There's no checksum, so a flipped bit in the codes gives wrong values with no warning. One would change the format.
- A user can make a narrower type a `Word`, such as one that holds a u32, and then 2^40 decodes as 0 under `stet run`. `stet prove` refuses that type. The alternative is to support narrow types, with a failure for a value that doesn't fit.

### Tried, with nothing found
- A separate model of FORMAT.md, against optimized builds with and without AVX-512: 1.5 million arrays gave the same bytes, ties included, and 1.5 million odd or damaged inputs gave the same values or were refused. All three decoders failed alike.
- `stet test --for 5m`, an array that encodes to 4.5 GB, 640,000 plans appended to one list, and sixteen callers at once, from tasks and from a parallel loop.
