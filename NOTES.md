# Notes

## Open questions about the spec
- **Which bases and lines are "offered"?** The spec doesn't say. Here every form is offered at every width from 0 to 64, each with one base: the one that leaves the fewest patches. One line is offered for each block. A base or a slope that isn't offered can be cheaper: 250 values of `floor(2.5 × i)` take 37 bytes, where their exact line would take 6.
- **Which wins if keeping a block narrow would make it larger?** The spec asks both that outliers don't widen a block and that it takes the fewest bytes. Here the fewest bytes win. All of a block's patches have one width, so one huge outlier and four that only just miss the width can widen it by a bit, and with sixteen that miss it, by four bits. And an outlier in a running total spoils two differences, so a wider form with half the patches can win.
- **Which wins if the smallest block is slow to decode?** Again the fewest bytes. Hashes that are a fifth zeros get a patch each, which saves about 10% and takes 5 times as long as a copy to decode, in place of 1.4.
- **Must the bytes match another library's?** The spec gives no format, so this package has its own.
- **May `decode_into` use threads?** It would decode a large array over twice as fast on four cores. But it's promised never to allocate, and starting threads does, so it stays on one, and callers who don't need that promise have `decode_into_in_parallel`.

## What must always hold
1. I get back exactly the values that I put in, even when their differences overflow.
2. No form or width that was offered would have made a block smaller, counting its patches.
3. The size that I was told before writing is the size that's written.
4. A few outliers, high or low, don't widen the other values in their block, except where rule 2 needs that.
5. Damaged bytes can't crash my program or hang it, and nor can any array that I encode.
6. Decoding takes not much longer than copying the values would, unless the array is tiny or rule 2 gives it many patches.
7. I can release a program that imports the package.

## Other rules
- A failed `decode_into` or `decode_into_in_parallel` may have overwritten part of the buffer, unless it failed with `:wrong_type` or `:too_many_values`.
- The decoder accepts bytes that the encoder wouldn't write if they have one meaning, such as a padded varint or a width that's larger than needed.
