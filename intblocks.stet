// Compresses arrays of signed or unsigned 64-bit integers.

pub module
