# intblocks
Compresses arrays of signed (`Int`) or unsigned (`u64`) 64-bit integers, such as counters, offsets, identifiers and timestamps, and in a native build decodes them at close to the speed of copying. Only those two types are supported, so widen narrower integers first, and don't make a type of your own a `Word`.

Each block of 256 values is priced as a constant, as distances from a base, as differences between neighbors and as distances from a straight line, at every width from 0 to 64 bits. It's stored in whichever way takes the fewest bytes. Outliers, high or low, go in a patch list, so they usually don't widen the rest. [FORMAT.md](FORMAT.md) has the bytes, and exactly what's priced.

On a line, even one outlier can widen a block. Just one line is priced, its slope is estimated from the values, and an outlier can move that estimate. The 256 timestamps 1,800,000,000 + 1,000i + (i³ mod 251 mod 16) have width 4. With value 100 set to 0 they still do, and take 145 bytes, but with value 128 set to 0 they have width 5, and take 177. With random jitter below 16, one outlier added a bit to 12% of blocks.

## Using it
Add it to your project with `stet add PATH/TO/THIS/FOLDER me/intblocks`. Your first `stet release` takes a few minutes, since it proves many of the package's claims again.

```stet
import me/intblocks

fn main() {
  ids = List.filled_by(1000, i => 5_000_000 + 3 * i)
  bytes = intblocks.encode(ids)
  same = intblocks.decode<Int>(bytes, max_values: 1000)
  Console.print("{bytes.size} bytes, {same == ids}")  // 35 bytes, true
}
```

| Call | What it does |
|-|-|
| `encode(values)` | Returns the compressed bytes. |
| `plan(values)` | Chooses how to store each block, and writes nothing. The plan's `size` is the exact number of bytes, `blocks` has each choice, and `write(edit output)` appends the bytes to a list. |
| `decode<T>(bytes, max_values)` | Returns the values, or fails if there are more than `max_values`. By default there's no limit. |
| `decode_into(bytes, edit buffer)` | Decodes into the start of a buffer of yours, and returns how many values there were. It stays on your thread, and never allocates. |
| `decode_into_in_parallel(bytes, edit buffer)` | The same, but it shares a large array among the cores where it can, which allocates a little. This is the fastest way. |
| `value_count(bytes)` | Returns how many values the bytes say that they have. It doesn't check the blocks. |
| `open<T>(bytes)` | Returns a `View<T>`, which reads and searches the array without decoding all of it. |

Decoding fails with a `DecodeError` if the bytes are cut short, are malformed, go on after the last block, hold too many values, or hold one that doesn't fit the type that you ask for. There's no checksum, so a flipped bit can give wrong values.

Damaged bytes fail to decode just as they fail to open, whatever count they state, except that a count over your limit or your buffer's size fails for that first. On the way they take at most four times their size in memory, plus about a megabyte. Two things can still use up your memory:
- **A sound array can be too large.** Its values can take 1,024 times as much memory as its bytes. `max_values` is the guard against that, so pass it unless you know that the array will fit.
- **A buffer that's sized by `value_count` can be huge,** since one flipped bit can multiply the count. For a count that you can trust, use `open<T>(bytes).count`, which checks every block first. That's the number of values that a decode gives, so it can still be more than you have room for.

Ask for the type that you work in, whichever the array was written in. That goes for all three ways of decoding and for `open`, so `decode<Int>(encode<u64>([3, 1, 4]))` gives 3, 1, 4. Both types hold the values from 0 to 2^63 − 1. If an array of the other type has any value outside that range, the call fails with `:wrong_type`, and leaves your buffer untouched. No value is ever wrapped or clamped. Bytes that are damaged, or hold too many values, give the failure that they would as their own type, and not `:wrong_type`.

`encode` and `plan` can use several cores for an array of about 2,000 values or more, and `decode` and `decode_into_in_parallel` can from 131,072. The results are the same on any number of cores, and `STET_CORES` limits how many a program uses. Whatever the array's size, encoding and decoding stay on one core:
- in a `tasks.isolated` call. Three million values took 0.66 s to encode there, and 0.17 s from main.
- in a server's request or background work, an item of `tasks.workers`, `cores.compute` or `stet test`.
- when no other core is idle.
- in a build for JavaScript or Wasm.

demo/main.stet compresses some timestamps and shows what each block became. Build it with `stet build demo/main.stet -o tmp/demo`, and run `tmp/demo`.

## Reading part of an array
This fetches the readings between two timestamps, from columns that stay compressed.

```stet
import me/intblocks { View }

// Returns the readings from `since` up to but not including `until`. The times never decrease.
fn between(times: View<Int>, readings: View<Int>, since: Int, until: Int) -> List<Int> {
  start = times.search(since)
  end = times.search(until, start)
  var found = List.filled(end - start, 0)
  readings.read_range(start, end, edit found)
  found
}

fn main() {
  time_bytes = intblocks.encode(List.filled_by(100_000, i => 1_800_000_000 + 15 * i))
  reading_bytes = intblocks.encode(List.filled_by(100_000, i => i % 100))

  // Open each array once, and keep its view for all your reads.
  times = intblocks.open<Int>(time_bytes)
  readings = intblocks.open<Int>(reading_bytes)
  Console.print("{between(times, readings, 1_800_003_600, 1_800_003_660)}")  // [40, 41, 42, 43]
}
```

`open` accepts just the bytes that `decode` does with no limit, and otherwise gives the same failure, so no read meets damage or a value that doesn't fit. Targets and buffers have the type that you opened it as. A view borrows the bytes, and keeps 8 bytes of its own for each block. Reading doesn't change it, so threads can share one. Reads stay on your thread, and never allocate.

| Call | What it does |
|-|-|
| `view.count` | How many values there are. Positions count from 0. |
| `view.value_at(position)` | Returns one value. |
| `view.read_range(start, end, edit buffer)` | Reads from `start` up to but not including `end`, into the start of your buffer. An empty range is fine, even at the count. |
| `view.read_positions(positions, edit buffer)` | Reads the value at each position into the start of your buffer. They may repeat and come in any order, but a block is decoded each time that they move into it, so ascending ones are fastest. |
| `view.search(target, start)` | If the values never decrease, returns the first position from `start` on whose value is at least the target, or the count if there's none. `start` may be from 0, its default, to the count. |

A search compares values in the order of the view's type. On any array, sorted or not, it gives a position from `start` to the count, where the value is at least the target (unless it's the count) and the one before is less (unless it's `start`).

A read fails with a `ReadError`. That's `:bad_position` for a position or a search's start that's outside the array, and `:bad_range` for a range that goes outside it or ends before it starts. It's only `:buffer_too_small` if the positions are good. A failed read leaves your buffer untouched, and a good one leaves the rest of it alone.

## In a library for another language
An `export fn` of yours can say `fails intblocks.DecodeError`, `fails intblocks.ReadError` or both. Your callers then get the package's own failure, with its kind, its number and its message. [test/host/columns.stet](test/host/columns.stet) is such a library, and [test/host/caller.py](test/host/caller.py) calls it from Python.

## Speed
All the speeds in this file are for optimized native builds, from `stet build` or `stet release`, and where cores are shared they're for calls from main. Other builds are far slower. test/large.stet takes 0.4 s natively, 2 s as Wasm, and 48 to 75 s as JavaScript.

These are nanoseconds for each value, on four cores of a shared 2 GHz Xeon with AVX-512, where times drift by half from one hour to the next. Each column has 8 million values: half in one array, a quarter in pages of 4,096, and a quarter in short arrays of 20 to 1,000. Decoding is by `decode_into`. To repeat them, build with `stet build bench/store.stet -o tmp/store`, and run `tmp/store 8000000`, with `parallel` after it for `decode_into_in_parallel`.

| Column | Encode: one array | Pages | Short | Decode: one array | In parallel | Pages | Short |
|-|-:|-:|-:|-:|-:|-:|-:|
| Sorted identifiers | 3.0 | 5.2 | 8.6 | 0.91 | 0.45 | 0.46 | 0.64 |
| File offsets | 3.1 | 6.2 | 11 | 0.99 | 0.46 | 0.53 | 0.66 |
| Timestamps, a fifth of them late | 1.9 | 4.1 | 7.3 | 0.87 | 0.40 | 0.37 | 0.57 |
| Counters that are mostly 0 | 1.1 | 2.7 | 3.3 | 0.77 | 0.30 | 0.16 | 0.31 |
| Long-tailed latencies | 4.2 | 7.8 | 14 | 0.89 | 0.40 | 0.28 | 0.43 |
| Below 1,000, with 2% outliers | 2.8 | 5.2 | 11 | 0.77 | 0.36 | 0.21 | 0.38 |
| Runs of about 40 | 1.8 | 3.2 | 4.8 | 0.90 | 0.37 | 0.38 | 0.50 |
| Random hashes | 5.3 | 11 | 19 | 1.45 | 0.63 | 0.76 | 1.14 |

bench/encode_and_decode.stet times `decode_into` beside copying. It takes 0.4 to 0.7 times as long as a copy on 30 million values, 1.1 to 1.4 times on 65,536, and up to 5 times on an array that fits in the L1 cache.

Patches slow decoding down. It takes 3 to 6 times as long as a copy if nearly half the values or more have one, as in a column of hashes with many zeros. An array of ten takes about 3 ns a value to decode, and 120 to encode. Encoding takes 70 to 160 ns a value if nearly half the values are outliers, or they have no typical width, because each form is then sorted in full. An array of 20 can take 300. Without AVX-512, both directions take up to twice as long on long arrays, and up to four times on arrays of under 256 values.

These are the best times for a view of 8 million values, on one core with AVX-512. They were taken in a faster hour than those above, so compare them with the first column. To repeat them, build with `stet build bench/views.stet -o tmp/views`, and run `tmp/views`.

| Values | `decode_into` | `open` | A range of all but two | Every eighth position, ascending | One value, at random | A search |
|-|-:|-:|-:|-:|-:|-:|
| Constant | 3.1 ms | 0.23 ms | 3.3 ms | 1.9 ms | 60 ns | 0.4 µs |
| Flags | 3.2 ms | 0.34 ms | 3.8 ms | 2.2 ms | 100 ns | 0.6 µs |
| Below 1,000, with 2% outliers | 3.9 ms | 0.46 ms | 3.8 ms | 3.0 ms | 140 ns | 0.9 µs |
| Sorted offsets | 4.7 ms | 0.49 ms | 4.6 ms | 4.1 ms | 180 ns | 1.7 µs |
| Sorted timestamps | 4.1 ms | 0.50 ms | 4.1 ms | 3.7 ms | 170 ns | 1.6 µs |
| Random hashes | 7.4 ms | 0.53 ms | 7.3 ms | 5.3 ms | 250 ns | 1.3 µs |

Opening an array as its own type reads each block's header, and only decodes a short last block. `value_at` decodes one block on each call, so use a range or a list for neighbors. A search halves what's left at each step, and decodes at most one block for each.

An array of the other type is first decoded a block at a time, on your thread, to check that its values fit. A view of it then runs the same code as any other. The table has each call's time over that of decoding as the array's own type and converting each value, for seven shapes, with and without AVX-512. To repeat it, build with `stet build bench/other_type.stet -o tmp/other_type`, and run `tmp/other_type`.

| Values in an array | `decode` | `decode_into` | In parallel | `open` |
|-|-:|-:|-:|-:|
| 2 million | 0.4 to 0.7 | 0.3 to 0.6 | 0.3 to 0.6 | 0.1 to 0.3 |
| 200 | 1.0 to 1.8 | 1.3 to 2.0 | 1.3 to 2.0 | 1.0 to 1.8 |

It's up to 1.6 for an array of a few thousand values if nearly half have patches, and up to 2.4 for an array of ten.

## What's proved
These hold for `Int` and `u64`, short of running out of memory. proved.stet states the main ones.
- **All values come back.** Decoding what `encode` returns succeeds and gives the same values, by `decode` or into any buffer that has room.
- **The other type gives the same numbers, or none.** Decoding what `encode` returns as the other type succeeds exactly when that type can hold every value, and then each is the same number. Otherwise all three ways of decoding, given room, and `open` fail with `:wrong_type`, and a buffer is untouched.
- **The three ways of decoding and `open` accept the same bytes** for the type that you ask for, given room, and give the same values.
- **Each block is the cheapest on offer.** No form or width that FORMAT.md offers takes fewer bytes, counting its patches.
- **The size that's predicted is the size that's written.** A plan's `write` appends exactly `size` bytes, and leaves the earlier ones alone. They're exactly the bytes that the format gives for the plan's blocks, padding included.
- **Outliers cost little.** Take a block of two or more values, and any range of 2^w numbers that has some of them. Call the rest outliers. The block takes at most w bits for each value (with the total rounded up to a byte), plus 9 bytes for each outlier, plus 14 bytes. One or two outliers never make a block of 256 wider than w bits. The range is of the values themselves, so this doesn't keep a block as narrow as its jitter around a line.
- **The decoder accepts exactly the arrays that the format describes,** if they have few enough values and those all fit the type that you ask for, and gives the format's values for them. That's so on one thread or several. It doesn't check the bits that carry nothing, such as padding, though FORMAT.md has them written as 0.
- **A decode into your buffer leaves the rest of it alone,** if it succeeds. One that fails for damaged bytes may already have overwritten some of the buffer.
- **A view gives what a whole decode does,** for any bytes. They open exactly when they decode, with the same count. A value, a range or a list of positions is then the decoded array's at those positions.
- **A read fails only when it should,** and with the kind of failure that's described above. A failed one leaves the buffer untouched, and a good one leaves the rest of it alone.
- **A search of values that never decrease finds the first** from its start that's at least the target, in the order of the view's type. On any array it gives a position as described above.
- No input can make `open` panic or run forever, and no position, range, target or buffer can do that to a read or a search. Reads and searches never allocate.
- No array can make `encode`, `plan` or `write` panic or run forever, and no input can do that to `decode`, `decode_into`, `decode_into_in_parallel` or `value_count`. `decode_into` and `value_count` never allocate.
- `decode` never returns more than `max_values` values. Neither it nor `value_count` gives more than 128 for each byte of input.

Though no call can panic, a module of yours that says `must not panic` can only use `decode_into`, `value_count` and `open`. A release refuses the other calls there, including `encode` and a view's reads. For those, put `claim never panics` on your own function instead.

The proofs don't read FORMAT.md itself. They use two files that restate it: codec/format.stet for the bytes, and codec/offers.stet for the forms and widths on offer. Those share a few small formulas with the code, such as the zigzag code and a patch. A slip there couldn't lose values or misstate a size, but it could change the bytes. The proofs also take Stet's own libraries on trust, and assume that a parallel loop gives a plain loop's result. Their lemmas are in codec/proofs/.

## What's only tested
- **That those two files say what FORMAT.md does.** A plain version, which shares no code with the package, prices every form and width and has to write the same bytes, and reads them back a bit at a time.
- **Which block wins a tie.** The plain version checks that too, and the large array's bytes have to be the ones that the first version wrote.
- **How far outliers widen a block, beyond what's proved.** The tests generate blocks of 200 to 256 values with w bits of noise, for w up to 40, and move one to eight of the values by 2^(w + 12) or more. NOTES.md has the cases where a wider block is smaller, and so is chosen.
  - Around a level, the width has to be at most w. So it does for up to three outliers of any size in a block of 256.
  - Around a line, whose slope is a whole number, the width may be w + 1, unless there's no noise. So it isn't tested that outliers don't widen a line, and they can.
  - In a running total, the width has to be at most w if the block is stored as differences. If it's stored in another form, only its size is checked: w bits for each value, plus 18 bytes for each outlier, plus 24.
- Which failure damaged input gets, or input with too many values, and that it's the same on several threads, from `open` and for either type. That too many values leave your buffer untouched.
- **That damaged bytes take little memory.** Generated arrays of up to 4 million values are damaged in five ways, and every allocation by `open` and the three ways of decoding is counted, as both types. Three that state 134 million values have to fail within 64 MiB.
- That threads can read one view at once.
- That optimized builds give the same bytes and values with and without AVX-512, on 1, 2, 3 and 8 cores (test/builds.sh). No test runs on arm64, or without AVX2.
- **That decoding keeps up with copying** (test/speed.sh). On 32,768 values, `decode_into` may take at most 2.8 times as long as a copy, or 4.5 times if they're in arrays of 200. Without AVX-512 the limits are 3.8 and 14. Those are for eight common shapes. Noise of every width is timed too, around a level, a line and a running total, with no outliers and with 2%, and its limits are each 1.5 higher. The speed of encoding, and of decoding on several threads, is only measured by hand.
- **That views are quick** (test/speed.sh). On 8 million values of eight shapes, opening may take no longer than a whole decode, a long range 1.5 times as long, and every eighth position twice as long. One value may take as long as 2.5 blocks of that decode, and a search as long as 30. A view's memory is only measured by hand.
- **That reading as the other type keeps up with converting by hand** (test/speed.sh). Each of the four calls may take 1.5 times as long on 2 million values, and 2.5 times on arrays of 200. Only unsigned values read as signed are timed, since the same check runs both ways.
- That a library for another language can pass on each call's failures (test/host.sh). Python is given every kind. For the other languages, the library is only checked, and isn't run.
- That another project can add the package, and release both that library for Python and a program that makes every call and reads each type as the other (slow/user.sh). That takes about ten minutes, so the gate doesn't run it.
