# intblocks
Compresses arrays of signed (`Int`) or unsigned (`u64`) 64-bit integers, such as counters, offsets, identifiers and timestamps, and decodes them at close to the speed of copying.

Each block of 256 values is priced as a constant, as distances from a base, as differences between neighbors and as distances from a straight line, at every width from 0 to 64 bits. It's stored in whichever way takes the fewest bytes. Outliers, high or low, go in a patch list, so they don't widen the rest. [FORMAT.md](FORMAT.md) has the bytes, and exactly what's priced.

## Using it
Add it to your project with `stet add PATH/TO/THIS/FOLDER me/intblocks`.

```stet
import me/intblocks

fn main() {
  ids = List.filled_by(1000, i => 5_000_000 + 3 * i)
  bytes = intblocks.encode(ids)
  same = intblocks.decode<Int>(bytes, max_values: 1000)
  Console.print("{bytes.size} bytes, {same == ids}")  // 35 bytes, true
}
```

| Call | What it does |
|-|-|
| `encode(values)` | Returns the compressed bytes. |
| `plan(values)` | Chooses how to store each block, and writes nothing. The plan's `size` is the exact number of bytes, `blocks` has each choice, and `write(edit output)` appends the bytes to a list. |
| `decode<T>(bytes, max_values)` | Returns the values. They can take 1,024 times as much memory as the bytes, so pass `max_values` for input that you don't trust. By default there's no limit. |
| `decode_into(bytes, edit buffer)` | Decodes into the start of a buffer of yours, and returns how many values there were. This is the fastest way. |
| `value_count(bytes)` | Returns how many values there are, so that you can size that buffer. |

Decoding fails with a `DecodeError` if the bytes are cut short, are malformed, go on after the last block, hold the other type of integer, or hold too many values. There's no checksum, so a flipped bit can give wrong values.

demo/main.stet compresses some timestamps and shows what each block became. Build it with `stet build demo/main.stet -o tmp/demo`, and run `tmp/demo`.

## Speed
These are nanoseconds for each value, on one core of a 2.1 GHz Xeon. Decoding is by `decode_into`. To repeat them, build with `stet build bench/main.stet -o tmp/bench`, and run `tmp/bench 65536`.

| Values | Bits each | Decode 2,048 | Decode 65,536 | Decode 30 million | Encode |
|-|-:|-:|-:|-:|-:|
| *Copying them, for comparison* | 64 | 0.05 | 0.19 | 0.85 | |
| All the same | 0.06 | 0.06 | 0.19 | 0.58 | 2 |
| Below 1,000 | 10.1 | 0.12 | 0.21 | 0.68 | 17 |
| The same, with 2% outliers | 10.9 | 0.15 | 0.22 | 0.68 | 20 |
| Rising by up to 200 (differences) | 8.3 | 0.35 | 0.43 | 1.05 | 21 |
| Timestamps with jitter (a line) | 6.5 | 0.31 | 0.31 | 0.61 | 22 |
| Random bits | 64.4 | 0.12 | 0.23 | 0.92 | 25 |

A last block of fewer than 256 values isn't decoded with vectors, so an array of ten takes about 3 ns a value. Encoding sorts each block for each form. It takes about twice as long without AVX-512, and four times as long if nearly half the values are outliers.

## What's proved
These hold for both types, short of running out of memory.
- No input can make `decode`, `decode_into` or `value_count` panic or run forever, and the last two never allocate.
- `decode` never returns more than `max_values` values, or more than 128 for each byte of input.
- Whenever `encode` or a plan's `write` returns, it has written exactly the plan's `size`. That rests on one rule that's **checked on every call**: the writer panics if a block's patches aren't as many and as wide as were priced. Only a bug here could cause that.
- No index or sum in the package's own code can go out of range.
- The formula that splits an outlier into low bits and a patch can be undone for any value, base and width. Putting those bits in the right places is only tested.

## What's only tested
- **That all values come back,** and so that the decoder accepts what the encoder writes. That's tested at every width, at the edges of blocks, on differences that overflow, on generated arrays, and against a second decoder that follows FORMAT.md a bit at a time.
- **That each block is the cheapest on offer.** A plain version prices every form and width with no shortcuts, and has to reach the same size.
- That outliers don't widen a block, and that damaged input gets the right failure.

Speed is measured by hand, and no test checks it.
