// Finds the middle one of up to half a block of numbers, without sorting all 64 bits of them.

must only panic explicitly

import masks
import cpu/simd512
import sorted/numbers
import ./fields { block_size }
import ./network

pub const max_count = block_size / 2

const top_key = 0xffff

// Returns the number that sorting would put at `size / 2`.
pub simd fn of(items: [Int]) -> Int {
  require 1 <= items.size <= max_count

  simd512.enable()
  rank = items.size / 2
  (a, b, c) = (items[0], items[rank], items[items.size - 1])
  guess = max(min(a, b), min(max(a, b), c))
  if a == b or b == c or a == c {
    var below = 0, above = 0
    for item in items {
      below += Int(item < guess)
      above += Int(item > guess)
    }

    if below <= rank < items.size - above { return guess }
  }

  // Each number gets a key that keeps the order, and is as fine as it can be around the guess.
  gap = min(u64.wrap(guess -% min(a, min(b, c))), u64.wrap(max(a, max(b, c)) -% guess))
  shift = if gap < 1 << 13 { 0 } else { min(gap.bit_width() - 9, 47) }
  lowest = guess.saturating_sub(1 << (15 + shift))
  var keys = [u16(top_key); max_count], in_order = [u16(top_key); block_size]
  for i, item in items {
    keys[i] = u16(min(u64.wrap(max(item, lowest) -% lowest) >> shift, top_key))
  }

  in_order[..max_count].copy_from(keys)
  network.sort(edit in_order, items.size)
  middle = in_order[rank]
  if shift == 0 and 0 < middle < top_key { return lowest +% Int(middle) }

  // Several numbers can share the middle key, so those are sorted in full.
  var sharing = [0; max_count], count = 0, below = 0
  for start in 0..max_count by 64 {
    invariant 0 <= count <= start

    below += masks.bitmask_x64(k => keys[start + k] < middle).count_ones()
    var found = masks.bitmask_x64(k => keys[start + k] == middle)
    for _ in 0..64 {
      at = start + masks.first_set_bit(found)
      if found == 0 or at >= items.size { break }
      sharing[count] = items[at]
      count += 1
      found = masks.clear_first_set_bit(found)
    }
  }

  if count > 1 { numbers.sort_ints(edit sharing[..count]) }
  sharing[..count].get(rank - below) else panic("the keys weren't sorted")
}
