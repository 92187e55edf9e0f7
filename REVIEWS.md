# Reviews

## 2027-01-07: a second look, at memory, outliers on a line and other ways to ship
No bug was found.

### For the owner to decide
- **One flipped bit can end the program, if `decode` has no `max_values`.** Encode 300 million signed values below 1,000, which takes 380 MB, and flip the top bit of byte 5. The count then reads as 34,659,738,368, and `decode<Int>` stops the program for lack of memory, on a machine with 24 GiB. `open<Int>` and `decode<u64>` fail with `:malformed` at byte 7. Changing two bytes of a 32 MB array did the same. README.md says to pass `max_values` for input that you don't trust, and that works. But a user may trust their own file, and NOTES.md's rules 5 and 12 make no exception for memory.
- **One outlier often widens a block of timestamps by a bit.** Take the 256 values 1,800,000,000 + 1,000i + `rng.below(16)`, from `random.new(140)`. They're a line of width 4 with no patches, in 139 bytes. With value 100 set to 0 they have width 5 and take 177, where the same line with one patch would take 145. That line is no longer offered, since the outlier moves the median. One 0 at a random place widened 12% of 20,000 such blocks, 2% with jitter below 1,000, and none with jitter below 10, 50 or 100. It was never by more than a bit. In most of them the slope was already slightly off. This follows FORMAT.md, and is close to cases that you've settled. But README.md says it's tested that outliers don't widen a line, and that test allows the extra bit.
- **`encode` uses one core inside `tasks.isolated`,** where README.md says that it uses several. Three million values took 0.5 to 0.7 s there, and 0.14 to 0.19 s in main. Stet's CORES.md says that's so for any parallel loop, and in a server's request too, so it would go for `decode_into_in_parallel` as well.
- **A user's library for Python, Rust or Go can't pass on the package's failures.** An `export fn` that says `fails intblocks.DecodeError` is refused, since that type is in a private module. Failing with a type of their own works, and C and Wasm need no such step.
- **As JavaScript it's about 100 times slower.** test/large.stet takes 48 s there, 2 s as Wasm and 0.4 s natively. README.md promises nothing for either.

### Tried, with nothing found
- A caller in C that put the values, bytes and buffers right against unreadable pages, at either end. A million arrays of up to 200,000 values, many with ties, were each read whole, with a byte changed and cut short. Nothing went out of bounds, and the bytes and values were the same with and without AVX-512. So were 3,000 of them under valgrind. Encoding and decoding in parallel also worked after a `fork`.
- test/large.stet as JavaScript, as Wasm, and with `--dev` and `--min`. Node 22 itself crashed on the WASI build until it was given `--no-turbo-fast-api-calls`. This machine's Stet can't build for arm64, so that's still untried.
- Encoding and decoding in a canceled task, past a deadline, and again after each of 89 stops for CPU time or memory.
- Twenty more shapes, such as null markers, two interleaved series and floats' bits, in arrays of 20 to 32,768, into buffers on and off a cache line. None was far from README.md's times.
- Reading as `Size` or another ranged or distinct Int, changing a plan's blocks or a view's count, and changing the values under a plan. None of those compiles.
- `stet release` and `stet publish` of the package, and releasing README.md's view example from the published archive. `publish` passes, but can't prove the claims for every importer, so each user proves them again.
- Releasing a user's libraries for Python and Wasm, and a program that saves several arrays in one file, keeps a view of each and claims its own round trip.

## 2027-01-07: views, and reading as the other type
No bug was found.

### For the owner to decide
- **One value that doesn't fit shuts the whole array.** The unsigned values 0 to 998, and then 2^64 − 1 as an end marker, don't open as signed, and `:wrong_type` doesn't say which value it was. This is NOTES.md's open question.
- **Short arrays of the other type take about twice as long as converting by hand,** where the ticket says "not much longer". `decode_into` takes 1.7 to 2.6 times as long for 50 values or fewer, which is 25 ns more for ten. With patches on nearly half the values, it's 1.5 to 1.9 times from 1,000 values to 32,768.
- **A flipped bit can look like the wrong type,** since there's no checksum. The signed value 3 encodes as 1, 1, 0, 6. With 7 for its last byte, it decodes as −4, and fails as unsigned with `:wrong_type`, which README.md says damage doesn't give.
- **A decode that fails for damage may have overwritten the buffer,** as NOTES.md says. 257 fives with a 0 added at the end fail with `:trailing_bytes`, and leave fives in it. README.md didn't warn of that, and now does.
- **A module that says `must not panic` can't call `encode`, `plan` or `write`.** Its release is refused for guards in the package. README.md named only reads and two decoders, and now names these. `claim never panics` on the user's own function does release, for all of them.

### Tried, with nothing found
- A separate model of FORMAT.md, on 300,400 inputs of up to 200,000 values: 116,011 that fit both types, 59,635 that fit one, and 124,754 damaged ones. Each went through all four calls as both types, and was also given a limit and a buffer one too small. Values and refusals matched the model, and every call and type gave the same failure. That was with and without AVX-512, and on 1, 3 and 4 cores.
- Views of those: ranges, lists, searches with many ties, the smallest and largest Int as positions, and one list as both the positions and the buffer. Changing the bytes under a view doesn't compile.
- The version from before the ticket, on the same inputs as their own type. `decode_into` and `open` gave the same counts and failures, and all four calls took the same time, within noise, on arrays of 1 to 200,000.
- 2^33 + 5 values, opened as the other type in 1.3 s and searched, and refused when only the last didn't fit. Views of 8 million heavily patched values were as quick in either type.
- slow/user.sh, and releasing a user's program that says `must only panic explicitly`.

## 2027-01-06: an independent review
### Fixed, worst first
1. **Another project couldn't release the package.** After `stet add`, `stet release` of README.md's example failed with five unproved claims, and once those were mended, with seven unproved guards. slow/user.sh now tries that.
2. **Some short arrays decoded five times slower than their neighbors.** Arrays of 200 flags or 63-bit hashes took 8 to 9 times as long as a copy, where README.md allows 4.5. They now take about 2, and every width is timed.

### What the claims permitted
- `value_count` could have returned any count for damaged input. It didn't, and that's now claimed.
- The proofs' format ignores padding, so `[0, 3, 1, 0, 1, 0, 255]` decodes to three 1s. README.md now says so.
- No claim says what a failed `decode_into` leaves in the buffer. In trials it never wrote past the array's count.

### For the owner to decide
The owner has since settled all of these as built.
- NOTES.md's first three questions, which now have measured cases: a line that isn't offered, outliers that widen a block, and patches that slow decoding.
- There's no checksum, so a flipped bit in the codes gives wrong values with no warning. One would change the format.
- A user can make a narrower type a `Word`, such as one that holds a u32, and then 2^40 decodes as 0 under `stet run`. `stet prove` refuses that type. The alternative is to support narrow types, with a failure for a value that doesn't fit.

### Tried, with nothing found
- A separate model of FORMAT.md, against optimized builds with and without AVX-512: 1.5 million arrays gave the same bytes, ties included, and 1.5 million odd or damaged inputs gave the same values or were refused. All three decoders failed alike.
- `stet test --for 5m`, an array that encodes to 4.5 GB, 640,000 plans appended to one list, and sixteen callers at once, from tasks and from a parallel loop.
