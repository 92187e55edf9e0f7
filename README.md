# intblocks
Compresses arrays of signed (`Int`) or unsigned (`u64`) 64-bit integers, such as counters, offsets, identifiers and timestamps, and decodes them at close to the speed of copying.

Each block of 256 values is priced as a constant, as distances from a base, as differences between neighbors and as distances from a straight line, at every width from 0 to 64 bits. It's stored in whichever way takes the fewest bytes. Outliers, high or low, go in a patch list, so they don't widen the rest. [FORMAT.md](FORMAT.md) has the bytes, and exactly what's priced.

## Using it
Add it to your project with `stet add PATH/TO/THIS/FOLDER me/intblocks`.

```stet
import me/intblocks

fn main() {
  ids = List.filled_by(1000, i => 5_000_000 + 3 * i)
  bytes = intblocks.encode(ids)
  same = intblocks.decode<Int>(bytes, max_values: 1000)
  Console.print("{bytes.size} bytes, {same == ids}")  // 35 bytes, true
}
```

| Call | What it does |
|-|-|
| `encode(values)` | Returns the compressed bytes. |
| `plan(values)` | Chooses how to store each block, and writes nothing. The plan's `size` is the exact number of bytes, `blocks` has each choice, and `write(edit output)` appends the bytes to a list. |
| `decode<T>(bytes, max_values)` | Returns the values. They can take 1,024 times as much memory as the bytes, so pass `max_values` for input that you don't trust. By default there's no limit. |
| `decode_into(bytes, edit buffer)` | Decodes into the start of a buffer of yours, and returns how many values there were. It stays on your thread, and never allocates. |
| `decode_into_in_parallel(bytes, edit buffer)` | The same, but it shares a large array among the cores, which allocates a little. This is the fastest way. |
| `value_count(bytes)` | Returns how many values there are, so that you can size that buffer. |

Decoding fails with a `DecodeError` if the bytes are cut short, are malformed, go on after the last block, hold the other type of integer, or hold too many values. There's no checksum, so a flipped bit can give wrong values.

`encode` and `plan` use several cores for an array of about 2,000 values or more, and `decode` and `decode_into_in_parallel` do from 131,072. The results are the same on any number of cores, and `STET_CORES` limits how many a program uses.

demo/main.stet compresses some timestamps and shows what each block became. Build it with `stet build demo/main.stet -o tmp/demo`, and run `tmp/demo`.

## Speed
These are nanoseconds for each value, on four cores of a shared 2 GHz Xeon with AVX-512, where times drift by half from one hour to the next. Each column has 8 million values: half in one array, a quarter in pages of 4,096, and a quarter in short arrays of 20 to 1,000. Decoding is by `decode_into`. To repeat them, build with `stet build bench/store.stet -o tmp/store`, and run `tmp/store 8000000`, with `parallel` after it for `decode_into_in_parallel`.

| Column | Encode: one array | Pages | Short | Decode: one array | In parallel | Pages | Short |
|-|-:|-:|-:|-:|-:|-:|-:|
| Sorted identifiers | 3.0 | 5.2 | 8.6 | 0.91 | 0.45 | 0.46 | 0.64 |
| File offsets | 3.1 | 6.2 | 11 | 0.99 | 0.46 | 0.53 | 0.66 |
| Timestamps, a fifth of them late | 1.9 | 4.1 | 7.3 | 0.87 | 0.40 | 0.37 | 0.57 |
| Counters that are mostly 0 | 1.1 | 2.7 | 3.3 | 0.77 | 0.30 | 0.16 | 0.31 |
| Long-tailed latencies | 4.2 | 7.8 | 14 | 0.89 | 0.40 | 0.28 | 0.43 |
| Below 1,000, with 2% outliers | 2.8 | 5.2 | 11 | 0.77 | 0.36 | 0.21 | 0.38 |
| Runs of about 40 | 1.8 | 3.2 | 4.8 | 0.90 | 0.37 | 0.38 | 0.50 |
| Random hashes | 5.3 | 11 | 19 | 1.45 | 0.63 | 0.76 | 1.14 |

bench/main.stet times `decode_into` beside copying. It takes 0.4 to 0.7 times as long as a copy on 30 million values, 1.1 to 1.4 times on 65,536, and up to 5 times on an array that fits in the L1 cache.

An array of ten takes about 3 ns a value to decode, and 120 to encode. Encoding takes 70 to 160 ns a value if nearly half the values are outliers, or they have no typical width, because each form is then sorted in full. Without AVX-512, both directions take up to twice as long.

## What's proved
These hold for both types, short of running out of memory.
- No input can make `decode`, `decode_into`, `decode_into_in_parallel` or `value_count` panic or run forever. `decode_into` and `value_count` never allocate.
- `decode` never returns more than `max_values` values, or more than 128 for each byte of input.
- Whenever `encode` or a plan's `write` returns, it has appended exactly the plan's `size`, and each block has had exactly the room that was priced. That its patches fill their part of it is **checked on every call**: the writer panics if they aren't as many and as wide as were priced. Only a bug here could cause that.
- No index or sum in the package's own code can go out of range. In three places the search does that by a check on every call, which panics if its sorted keys don't match the values.
- The formula that splits an outlier into low bits and a patch can be undone for any value, base and width. Putting those bits in the right places is only tested.

## What's only tested
- **That all values come back,** and so that the decoder accepts what the encoder writes. That's tested at every width, at the edges of blocks, on differences that overflow, on generated arrays, and against a second decoder that follows FORMAT.md a bit at a time.
- **That each block is the cheapest on offer.** A plain version prices every form and width with no shortcuts, and has to write the same bytes. The quick search is also compared with the full sort that it falls back on.
- That sharing an array among threads changes neither the bytes, the values nor the failure.
- That outliers don't widen a block, and that damaged input gets the right failure.

Speed is measured by hand, and no test checks it.
