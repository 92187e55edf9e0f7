// Counts the numbers in half a block that pass a test, by the bits of two vector masks.

must not panic

import masks
import ./fields { block_size }
import ./proofs/counts

pub inline fn count<T: Plain>(numbers: [T; block_size / 2], passes: pure fn(T) -> Bool) -> Size {
  claim result == numbers[..].count(passes)

  first = masks.bitmask_x64(k => passes(numbers[k]))
  second = masks.bitmask_x64(k => passes(numbers[64 + k]))
  proof {
    counts.ones_are_counted(first, numbers[..64].map(passes))
    counts.ones_are_counted(second, numbers[64..].map(passes))
  }

  first.count_ones() + second.count_ones()
}
