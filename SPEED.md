# Speed
All of these speeds are for optimized native builds, from `stet build` or `stet release`, and where cores are shared they're for calls from main. Other builds are far slower. test/large.stet takes 0.4 s natively, 2 s as Wasm, and 48 to 75 s as JavaScript.

## Encoding and decoding
These are nanoseconds for each value, on four cores of a shared 2 GHz Xeon with AVX-512, where times drift by half from one hour to the next. Each column has 8 million values: half in one array, a quarter in pages of 4,096, and a quarter in short arrays of 20 to 1,000. Decoding is by `decode_into`. To repeat them, build with `stet build bench/store.stet -o tmp/store`, and run `tmp/store 8000000`, with `parallel` after it for `decode_into_in_parallel`.

| Column | Encode: one array | Pages | Short | Decode: one array | In parallel | Pages | Short |
|-|-:|-:|-:|-:|-:|-:|-:|
| Sorted identifiers | 3.0 | 5.2 | 8.6 | 0.91 | 0.45 | 0.46 | 0.64 |
| File offsets | 3.1 | 6.2 | 11 | 0.99 | 0.46 | 0.53 | 0.66 |
| Timestamps, a fifth of them late | 1.9 | 4.1 | 7.3 | 0.87 | 0.40 | 0.37 | 0.57 |
| Counters that are mostly 0 | 1.1 | 2.7 | 3.3 | 0.77 | 0.30 | 0.16 | 0.31 |
| Long-tailed latencies | 4.2 | 7.8 | 14 | 0.89 | 0.40 | 0.28 | 0.43 |
| Below 1,000, with 2% outliers | 2.8 | 5.2 | 11 | 0.77 | 0.36 | 0.21 | 0.38 |
| Runs of about 40 | 1.8 | 3.2 | 4.8 | 0.90 | 0.37 | 0.38 | 0.50 |
| Random hashes | 5.3 | 11 | 19 | 1.45 | 0.63 | 0.76 | 1.14 |

bench/encode_and_decode.stet times `decode_into` beside copying. It takes 0.4 to 0.7 times as long as a copy on 30 million values, 1.1 to 1.4 times on 65,536, and up to 5 times on an array that fits in the L1 cache.

Patches slow decoding down. It takes 3 to 6 times as long as a copy if nearly half the values or more have one, as in a column of hashes with many zeros. An array of ten takes about 3 ns a value to decode, and 120 to encode. Encoding takes 70 to 160 ns a value if nearly half the values are outliers, or they have no typical width, because each form is then sorted in full. An array of 20 can take 300. Without AVX-512, both directions take up to twice as long on long arrays, and up to four times on arrays of under 256 values.

Sharing the cores matters most for encoding. Three million values took 0.17 s from main, and 0.66 s in a `tasks.isolated` call, which stays on one core.

## Views
These are the best times for a view of 8 million values, on one core with AVX-512. They were taken in a faster hour than those above, so compare them with the first column. To repeat them, build with `stet build bench/views.stet -o tmp/views`, and run `tmp/views`.

| Values | `decode_into` | `open` | A range of all but two | Every eighth position, ascending | One value, at random | A search |
|-|-:|-:|-:|-:|-:|-:|
| Constant | 3.1 ms | 0.23 ms | 3.3 ms | 1.9 ms | 60 ns | 0.4 µs |
| Flags | 3.2 ms | 0.34 ms | 3.8 ms | 2.2 ms | 100 ns | 0.6 µs |
| Below 1,000, with 2% outliers | 3.9 ms | 0.46 ms | 3.8 ms | 3.0 ms | 140 ns | 0.9 µs |
| Sorted offsets | 4.7 ms | 0.49 ms | 4.6 ms | 4.1 ms | 180 ns | 1.7 µs |
| Sorted timestamps | 4.1 ms | 0.50 ms | 4.1 ms | 3.7 ms | 170 ns | 1.6 µs |
| Random hashes | 7.4 ms | 0.53 ms | 7.3 ms | 5.3 ms | 250 ns | 1.3 µs |

Opening an array as its own type reads each block's header, and only decodes a short last block. `value_at` decodes one block on each call, so use a range or a list for neighbors. A search halves what's left at each step, and decodes at most one block for each.

## Reading as the other type
An array of the other type is first decoded a block at a time, on your thread, to check that its values fit. A view of it then runs the same code as any other. The table has each call's time over that of decoding as the array's own type and converting each value, for seven shapes, with and without AVX-512. To repeat it, build with `stet build bench/other_type.stet -o tmp/other_type`, and run `tmp/other_type`.

| Values in an array | `decode` | `decode_into` | In parallel | `open` |
|-|-:|-:|-:|-:|
| 2 million | 0.4 to 0.7 | 0.3 to 0.6 | 0.3 to 0.6 | 0.1 to 0.3 |
| 200 | 1.0 to 1.8 | 1.3 to 2.0 | 1.3 to 2.0 | 1.0 to 1.8 |

It's up to 1.6 for an array of a few thousand values if nearly half have patches, and up to 2.4 for an array of ten.

## What the tests allow
test/speed.sh checks these limits, with and without AVX-512. The speed of encoding, and of decoding on several threads, is only measured by hand.
- **Decoding has to keep up with copying** (bench/decode_beside_copy.stet). On 32,768 values, `decode_into` may take at most 2.8 times as long as a copy, or 4.5 times if they're in arrays of 200. Without AVX-512 the limits are 3.8 and 14. Those are for eight common shapes. Noise of every width is timed too, around a level, a line and a running total, with no outliers and with 2%, and its limits are each 1.5 higher.
- **Views have to be quick** (bench/views.stet). On 8 million values of eight shapes, opening may take no longer than a whole decode, a long range 1.5 times as long, and every eighth position twice as long. One value may take as long as 2.5 blocks of that decode, and a search as long as 30.
- **Reading as the other type has to keep up with converting by hand** (bench/other_type.stet). Each of the four calls may take 1.5 times as long on 2 million values, and 2.5 times on arrays of 200. Only unsigned values read as signed are timed, since the same check runs both ways.
