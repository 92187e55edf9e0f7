# intblocks
This package compresses arrays of 64-bit integers, such as counters, offsets, identifiers and timestamps, and gives every value back exactly. In a native build it decodes them at close to the speed of copying.

It cuts an array into blocks of 256 values, and stores each in whichever form and bit width take the fewest bytes. The forms are a constant, distances from a base, differences between neighbors, and distances from a straight line. Outliers, high or low, go in a patch list, so they usually don't widen the rest. [FORMAT.md](FORMAT.md) describes the bytes, and [SPEED.md](SPEED.md) has the timings.

## Encoding and decoding an array
Add the package to your project with `stet add PATH/TO/THIS/FOLDER me/intblocks`. Adding it and building a first program took nearly four minutes on four cores. Your first `stet release` takes a few minutes too, since it proves many of the package's claims again.

Put this in src/main.stet, and run it with `stet run src/main.stet`.

```stet
import me/intblocks

fn main() {
  ids = List.filled_by(1000, i => 5_000_000 + 3 * i)
  bytes = intblocks.encode(ids)
  same = intblocks.decode<Int>(bytes, max_values: 1000)
  Console.print("{bytes.size} bytes, {same == ids}")  // 35 bytes, true
}
```

The values can be signed (`Int`) or unsigned (`u64`). Pass `max_values` unless you know that the array will fit in memory, since its values can take 1,024 times as much as its bytes.

| Call | What it does |
|-|-|
| `encode(values)` | It returns the compressed bytes. |
| `plan(values)` | It chooses how to store each block, and writes nothing. The plan's `size` is the exact number of bytes, `blocks` has each choice, and `write(edit output)` appends the bytes to a list. |
| `decode<T>(bytes, max_values)` | It returns the values, or fails if there are more than `max_values`. By default there's no limit. |
| `decode_into(bytes, edit buffer)` | It decodes into the start of your buffer, on your thread, and returns how many values there were. |
| `decode_into_in_parallel(bytes, edit buffer)` | It does the same, but shares a large array among the cores, which allocates a little. This is the fastest way. |
| `value_count(bytes)` | It returns how many values the bytes say that they have, without checking the blocks. |
| `open<T>(bytes)` | It returns a `View<T>`, which reads and searches the array without decoding all of it. |

Decoding fails with a `DecodeError` if the bytes are cut short, are malformed, go on after the last block, hold too many values, or hold one that doesn't fit the type that you ask for. There's no checksum, so a flipped bit can give wrong values.

demo/main.stet compresses some timestamps and shows what each block became. Build it with `stet build demo/main.stet -o tmp/demo`, and run `tmp/demo`.

## Reading part of an array
This fetches the readings between two timestamps, from columns that stay compressed.

```stet
import me/intblocks { View }

// Returns the readings from `since` up to but not including `until`. The times never decrease.
fn between(times: View<Int>, readings: View<Int>, since: Int, until: Int) -> List<Int> {
  start = times.search(since)
  end = times.search(until, start)
  var found = List.filled(end - start, 0)
  readings.read_range(start, end, edit found)
  found
}

fn main() {
  time_bytes = intblocks.encode(List.filled_by(100_000, i => 1_800_000_000 + 15 * i))
  reading_bytes = intblocks.encode(List.filled_by(100_000, i => i % 100))

  // Open each array once, and keep its view for all your reads.
  times = intblocks.open<Int>(time_bytes)
  readings = intblocks.open<Int>(reading_bytes)
  Console.print("{between(times, readings, 1_800_003_600, 1_800_003_660)}")  // [40, 41, 42, 43]
}
```

`open` checks all the bytes, so no read meets damage or a value that doesn't fit. A view borrows the bytes, and keeps 8 bytes of its own for each block. Reads stay on your thread and don't change the view, so threads can share one. Targets and buffers have the type that you opened it as.

| Call | What it does |
|-|-|
| `view.count` | This is how many values there are. Positions count from 0. |
| `view.value_at(position)` | It returns one value. |
| `view.read_range(start, end, edit buffer)` | It reads from `start` up to but not including `end`, into the start of your buffer. An empty range is fine, even at the count. |
| `view.read_positions(positions, edit buffer)` | It reads the value at each position into the start of your buffer. They may repeat and come in any order, but a block is decoded each time that they move into it, so ascending ones are fastest. |
| `view.search(target, start)` | If the values never decrease, it returns the first position from `start` on whose value is at least the target, or the count if there's none. `start` may be from 0, its default, to the count. |

A read fails with a `ReadError`. That's `:bad_position` for a position or a search's start that's outside the array, and `:bad_range` for a range that goes outside it or ends before it starts. It's only `:buffer_too_small` if the positions are good.

## What's proved
These hold for `Int` and `u64`, short of running out of memory. proved.stet states the main ones.
- **All values come back.** Decoding what `encode` returns succeeds and gives the same values, by `decode` or into any buffer that has room.
- **The other type gives the same numbers, or none.** If the type that you ask for can hold every value that was encoded, you get the same numbers. Otherwise all three ways of decoding, given room, and `open` fail with `:wrong_type`, and a buffer is untouched.
- **Each block is the cheapest on offer.** No form or width that FORMAT.md offers takes fewer bytes, counting its patches.
- **The size that's predicted is the size that's written.** A plan's `write` appends exactly `size` bytes, which are the ones that the format gives for its blocks, padding included. It leaves the earlier ones alone.
- **Outliers cost little.** Take a block of two or more values, and any range of 2^w numbers that has some of them. Call the rest outliers. The block takes at most w bits for each value (with the total rounded up to a byte), plus 9 bytes for each outlier, plus 14 bytes. One or two outliers never make a block of 256 wider than w bits. The range is of the values themselves, and not of their jitter around a line.
- **All three ways of decoding, and `open`, accept exactly the arrays that the format describes,** if they have few enough values and those all fit your type. They give the format's values, on one thread or several. They don't check the bits that carry nothing, such as padding, though FORMAT.md has those written as 0.
- **A view gives what a whole decode does,** for any bytes. It has the same count, and the same value at each position that you read.
- **A search of values that never decrease finds the first** from its start that's at least the target, in the order of the view's type. On any array, sorted or not, it gives a position from `start` to the count, where the value is at least the target (unless it's the count) and the one before is less (unless it's `start`).
- **A read fails only when it should,** with the kind of failure that's described above, and then leaves your buffer untouched. A read or a decode that succeeds leaves the rest of the buffer alone.
- **No call panics or runs forever,** whatever array, bytes, position, range, target or buffer you give it. `decode_into`, `value_count`, reads and searches never allocate.
- **`decode` never returns more than `max_values` values.** Neither it nor `value_count` gives more than 128 for each byte of input.

The proofs don't read FORMAT.md itself, but two files that restate it: codec/format.stet for the bytes, and codec/offers.stet for the forms and widths on offer. Those share a few small formulas with the code, such as the zigzag code and a patch. A slip there couldn't lose values or misstate a size, but it could change the bytes. The proofs also take Stet's own libraries on trust, and assume that a parallel loop gives a plain loop's result. Their lemmas are in codec/proofs/.

## What's only tested
- **Those two files say what FORMAT.md does, and the right block wins a tie.** A plain version, which shares no code with the package, prices every form and width, has to write the same bytes, and reads them back a bit at a time. One large array's bytes also have to be the ones that the first version wrote.
- **A few outliers widen a block little or not at all.** The tests make blocks of 200 to 256 values with w bits of noise, for w up to 40, and move one to eight of the values by 2^(w + 12) or more.
  - Around a level, the width has to be at most w. So it does for up to three outliers of any size in a block of 256.
  - Around a line whose slope is a whole number, the width may be w + 1, unless there's no noise.
  - In a running total, the width has to be at most w if the block is stored as differences. In another form, only its size is checked: w bits for each value, plus 18 bytes for each outlier, plus 24.
- **Damaged bytes, and too many values, get the right failure,** in every call and as either type. Too many values leave your buffer untouched.
- **Damaged bytes take little memory.** Generated arrays of up to 4 million values are damaged in five ways, and every allocation by `open` and the three ways of decoding is counted. Three arrays that state 134 million values have to fail within 64 MiB. A view's own memory is only measured by hand.
- **Threads can read one view at once.**
- **Optimized builds give the same bytes and values** with and without AVX-512, on 1, 2, 3 and 8 cores (test/builds.sh). No test runs on arm64, or without AVX2.
- **Decoding and views are fast,** within the limits that end SPEED.md (test/speed.sh).
- **A library for another language can pass on each call's failures** (test/host.sh). Python is given every kind. For the other languages, the library is only checked, and isn't run.
- **Another project can add the package, and release** that library and a program that makes every call (slow/user.sh). That takes about ten minutes, so the gate doesn't run it.

## Finer points
### Types
Only `Int` and `u64` are supported, so widen narrower integers first, and don't make a type of your own a `Word`.

Ask for the type that you work in, whichever the array was written in, so that `decode<Int>(encode<u64>([3, 1, 4]))` gives 3, 1, 4. Both types hold the values from 0 to 2^63 − 1. An array of the other type with any value outside that range is refused, and no value is ever wrapped or clamped. Bytes that are damaged, or hold too many values, give the failure that they would as their own type, and not `:wrong_type`.

### Damaged bytes
Damaged bytes fail to decode just as they fail to open, whatever count they state, except that a count over your limit or your buffer's size can fail for that first. On the way they take at most four times their size in memory, plus about a megabyte. A decode that fails for damage may already have overwritten some of your buffer.

A buffer that you size by `value_count` can be huge, since one flipped bit can multiply the count. For a count that you can trust, use `open<T>(bytes).count`. That's the number of values that a decode gives, so it can still be more than you have room for.

### Outliers on a line
Even one outlier can widen a block that's stored as a line. Just one line is priced, its slope is estimated from the values, and an outlier can move that estimate. The 256 timestamps 1,800,000,000 + 1,000i + (i³ mod 251 mod 16) have width 4. With value 100 set to 0 they still do, and take 145 bytes, but with value 128 set to 0 they have width 5, and take 177. With random jitter below 16, one outlier added a bit to 12% of blocks. [NOTES.md](NOTES.md) has the other cases where a wider block is smaller, and so is chosen.

### Cores
`encode` and `plan` can use several cores for an array of about 2,000 values or more, and `decode` and `decode_into_in_parallel` can from 131,072. The results are the same on any number of cores, and `STET_CORES` limits how many a program uses.

Whatever the array's size, the work stays on one core in a `tasks.isolated` call, a server's request or background work, an item of `tasks.workers`, `cores.compute` or `stet test`. It also does when no other core is idle, and in a build for JavaScript or Wasm, which is far slower than a native one.

### Modules that must not panic
A module of yours that says `must not panic` can only use `decode_into`, `value_count` and `open`. A release refuses the other calls there, including `encode` and a view's reads. For those, put `claim never panics` on your own function instead.

### Libraries for other languages
An `export fn` of yours can say `fails intblocks.DecodeError`, `fails intblocks.ReadError` or both. Your callers then get the package's own failure, with its kind, its number and its message. [test/host/columns.stet](test/host/columns.stet) is such a library, and [test/host/caller.py](test/host/caller.py) calls it from Python.
