# Notes

## Open questions about the spec
None.

## What must always hold
1. I get back exactly the values that I put in, even when their differences overflow.
2. No form or width that was offered would have made a block smaller, counting its patches.
3. The size that I was told before writing is the size that's written.
4. A few outliers, high or low, don't widen the other values in their block, except where rule 2 needs that. The limit is that a line's slope is an estimate, which even one outlier can move, and the line that's then offered may need a wider block.
5. No bytes, position, range or target can crash my program or hang it, and nor can any array that I encode. The limit is that a sound array can be too large for memory, and `max_values` is my guard against that.
6. In a native build, decoding takes not much longer than copying the values would, unless the array is tiny or rule 2 gives it many patches.
7. I can release a program that makes every call, and reads each type as the other. I can also release a library for another language that passes on both kinds of failure, with their kind, number and message.
8. Whatever I read through a view is exactly what a whole decode has at those positions, for any bytes that decode.
9. A search of values that never decrease finds the first one from its start that's at least the target.
10. An array whose values all fit the type that I ask for gives me those same numbers, whichever type it was written in.
11. Given room enough, the three ways of decoding and opening a view all accept the same bytes for the type that I ask for.
12. Bytes that are damaged, or hold too many values, give the same failure whichever type I ask for. Decoding damaged bytes fails as opening them does, whatever count they state, unless it's over my limit, which fails first.
13. An array with any value that my type can't hold is refused whole, with `:wrong_type`, by opening too.
14. Damaged bytes take at most a few times their size in memory, plus a few megabytes. The limit is that `value_count` doesn't check the blocks, so a buffer that I size by it can be huge. A view's count is one that I can trust.

## Other rules
- The offers are those in FORMAT.md: one base for each form and width, and one line for each block. One that isn't offered can be cheaper: 250 values of `floor(2.5 × i)` take 37 bytes, where their exact line would take 6.
- The fewest bytes win over narrowness. All of a block's patches have one width, so one huge outlier and four that only just miss the width can widen it by a bit, and with sixteen that miss it, by four bits. And an outlier in a running total spoils two differences, so a wider form with half the patches can win.
- The fewest bytes win over decoding speed. Hashes that are a fifth zeros get a patch each, which saves about 10% and takes 5 times as long as a copy to decode, in place of 1.4.
- Reading as the other type takes not much longer than decoding as the array's own type and converting each value. Rule 6 is for an array's own type, which isn't checked for values that don't fit.
- The format is the package's own, and needn't match another library's.
- A failed `decode_into` or `decode_into_in_parallel` may have overwritten part of the buffer, unless it failed with `:wrong_type` or `:too_many_values`.
- A count that the bytes are too short for, even at two for each block, fails with `:truncated` before it's compared with a limit.
- The decoder accepts bytes that the encoder wouldn't write if they have one meaning, such as a padded varint or a width that's larger than needed.
- A negative position or start is outside the array, and fails like one that's too large. So does an empty range that's beyond the count.
