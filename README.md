# intblocks
Compresses arrays of signed or unsigned 64-bit integers. SPEC.md says what it's for.
