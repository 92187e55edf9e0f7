# Notes

## Open questions about the spec
None.

## What must always hold
1. I get back exactly the numbers that I put in, even when their differences overflow, and whichever type they were written in. An array with any value that my type can't hold is refused whole, with `:wrong_type`, by opening too.
2. No form or width that was offered would have made a block smaller, counting its patches.
3. The size that I was told before writing is the size that's written.
4. A few outliers, high or low, don't widen the other values in their block, except where rule 2 needs that. The limit is that a line's slope is an estimate, which even one outlier can move, and the line that's then offered may need a wider block.
5. Bad input gets the same failure from every call, and does no other harm.
   - No bytes, position, range or target can crash my program or hang it, and nor can any array that I encode.
   - Given room enough, the three ways of decoding and opening a view accept the same bytes for the type that I ask for. Damaged bytes fail alike in all four, whatever count they state, unless it's over my limit, which fails first. Neither of those failures depends on the type that I ask for.
   - Damaged bytes take at most a few times their size in memory, plus a few megabytes.
   - There are two limits. A sound array can be too large for memory, and `max_values` is my guard against that. And `value_count` doesn't check the blocks, so a buffer that I size by it can be huge. A view's count is one that I can trust.
6. In a native build, decoding takes not much longer than copying the values would, unless the array is tiny or rule 2 gives it many patches. That's for an array's own type. The other type has to be checked for values that don't fit, and takes not much longer than decoding and then converting each value.
7. I can release a program that makes every call, and reads each type as the other. I can also release a library for another language that passes on both kinds of failure, with their kind, number and message.
8. A view agrees with a whole decode, for any bytes that decode. Whatever I read is exactly what the decode has at those positions, and a search of values that never decrease finds the first one from its start that's at least the target.

## Other rules
- Only what FORMAT.md offers is priced: one base for each form and width, and one line for each block. One that isn't offered can be cheaper: 250 values of `floor(2.5 × i)` take 37 bytes, where their exact line would take 6.
- The fewest bytes win over narrowness. All of a block's patches have one width, so one huge outlier and four that only just miss the width can widen it by a bit, and with sixteen that miss it, by four bits. And an outlier in a running total spoils two differences, so a wider form with half the patches can win.
- The fewest bytes win over decoding speed. Hashes that are a fifth zeros get a patch each, which saves about 10% and takes 5 times as long as a copy to decode, in place of 1.4.
- The format is the package's own, and needn't match another library's.
- A count that the bytes are too short for, even at two for each block, fails with `:truncated` before it's compared with a limit.
- The decoder accepts bytes that the encoder wouldn't write if they have one meaning, such as a padded varint or a width that's larger than needed.
- A negative position or start is outside the array, and fails like one that's too large. So does an empty range that's beyond the count.
