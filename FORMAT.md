# The format
All arithmetic on values is modulo 2^64, and a signed value stands for its two's complement bits.

- A **varint** is an unsigned LEB128 number of up to 64 bits.
- A **zigzag** code turns 0, -1, 1, -2… into 0, 1, 2, 3…, and a **signed varint** is the varint of one.
- A **run** is numbers of one width, end to end, lowest bit first, and padded with zeros to a whole byte.

## An array
| Part | Size |
|-|-|
| The type: 0 unsigned, 1 signed | 1 byte |
| How many values there are | varint |
| A block for each 256 values, and one for any that are left | |

The type is the one that was written. An array can also be read as the other type if no value has its top bit set, since its bits then stand for the same numbers in both.

## A block
A block has from 1 to 256 values, and doesn't depend on any other.

| Part | Size | Present |
|-|-|-|
| The form: 0 constant, 1 offsets, 2 differences, 3 line | 1 byte | Always |
| The first value | signed varint | For differences |
| The slope, rounded down | signed varint | For a line |
| The rest of the slope, in 256ths | 1 byte | For a line |
| The base | signed varint | Always |
| The width, from 0 to 64 | 1 byte | Unless it's constant |
| The number of patches | 1 byte | Unless it's constant |
| The patches' width, from 1 to 64 − width | 1 byte | If there are patches |
| A code for each value | count × width bits | Unless it's constant |
| Each patch's position in the block | 1 byte each | If there are patches |
| Each patch, as a zigzag code | a run | If there are patches |

The codes of a block with fewer than 256 values are a run. A full block has four runs, with code `i` in run `i % 4`, and they're interleaved 8 bytes at a time.

Item `i` is `base + code[i]`, plus `patch × 2^width` for each patch at position `i`. The form says how items become values.

| Form | Value `i` |
|-|-|
| constant | `base` |
| offsets | `item[i]` |
| differences | `first + item[1] + … + item[i]`. There's no item 0, and its code is written as 0 |
| line | `item[i] + floor(slope × i)` |

## What the encoder offers
It prices each of these, and writes the one with the fewest bytes.

- The constant form, if all the values are equal.
- Each other form, at each width from 0 to 64. The base is the item from which the most items are less than 2^width away, going up and wrapping round. If several tie, it's the lowest as an unsigned number. Every other item gets a patch, and the patches' width is the least that holds them all.

A block of one value is always constant. A tie goes to offsets at width 64, and then to offsets, line and differences in that order. Within a form it goes to the usual width, and then to the narrowest. The usual width is the narrowest that holds seven eighths of the items, rounded up. But it's 0 if one item occurs at least twice more than the number that this leaves out.

For a line, let `h` be half the count, rounded down. The rise is the median of `value[i + h] − value[i]` for each `i` below `h`, as signed numbers, or the higher of the middle two. The slope is `rise / h`, rounded down to a 256th.
