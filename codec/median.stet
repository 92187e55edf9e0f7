// Finds the middle one of up to half a block of numbers, without sorting all 64 bits of them.

must not panic

part proofs/median

import masks
import cpu/simd512
import sorted/numbers
import ./fields { block_size }
import ./network
import ./proofs/counts
import ./tally

pub const max_count = block_size / 2

const key_width = 16
const top_key = (1 << key_width) - 1

// The guess gets the middle key, so the keys reach 2^reach_width steps each way from it.
const reach_width = key_width - 1

// With this shift they reach 2^62, which is the largest power of two that's an Int.
const max_shift = 62 - reach_width
type Shift = Int where 0 <= it <= max_shift

// Keys without a shift are exact, so they're used if they reach four times the gap between the
// guess and the nearer of the other two samples. Otherwise a shift makes them reach 64 times that
// gap, since three samples say little. These only affect the speed, and not the answer.
const max_unshifted_gap_width = reach_width - 2
const shifted_gap_width = reach_width - 6

// Returns the number that sorting would put at `size / 2`.
pub simd fn of(items: [Int]) -> Int {
  require 1 <= items.size <= max_count
  claim counts.has_rank(items, result, items.size / 2)

  simd512.enable()
  rank = items.size / 2
  (a, b, c) = (items[0], items[rank], items[items.size - 1])
  guess = max(min(a, b), min(max(a, b), c))
  if a == b or b == c or a == c {
    var below = 0, above = 0
    for i, item in items {
      invariant below == items[..i].count(other => other < guess)
      invariant above == i - items[..i].count(other => other <= guess)

      below += Int(item < guess)
      above += Int(item > guess)
    }

    if below <= rank < items.size - above { return guess }
  }

  // Each number gets a key that keeps the order, and is as fine as it can be around the guess.
  gap = min(u64.wrap(guess -% min(a, min(b, c))), u64.wrap(max(a, max(b, c)) -% guess))
  shift = if gap < 1 << max_unshifted_gap_width {
    0
  } else {
    min(gap.bit_width() - shifted_gap_width, max_shift)
  }

  lowest = guess.saturating_sub(1 << (reach_width + shift))
  var keys = [u16(top_key); max_count], in_order = [u16(top_key); block_size]
  for i, item in items { keys[i] = key_of(item, lowest, shift) }

  in_order[..max_count].copy_from(keys)
  prove in_order[..items.size].map(key => Int(key)) == keys_of(items, lowest, shift)
  spec unsorted = in_order[..items.size]
  network.sort(edit in_order, items.size)
  middle = in_order[rank]
  proof rank_of_key(in_order[..items.size], unsorted, rank)
  if shift == 0 and 0 < middle < top_key {
    proof exact_key(items, lowest, middle, rank)
    return lowest +% Int(middle)
  }

  // Several numbers can share the middle key, so those are sorted in full.
  var sharing = [0; max_count]
  count = gather(items, keys, middle, edit sharing)
  below = tally.count(keys, key => key < middle)
  spec all_keys = keys_of(items, lowest, shift)
  spec gathered = sharing[..count]
  prove keys[..items.size].map(key => Int(key)) == all_keys
  prove below == all_keys.count(key => key < middle) by {
    prove keys[..] == keys[..items.size] + keys[items.size..]
    prove keys[items.size..].count(key => key < middle) == 0
  }

  proof count_of_sharers(items, all_keys, middle, items.size)

  // The middle number is one of those that share the middle key.
  prove 0 <= rank - below < count
  if count > 1 { numbers.sort_ints(edit sharing[..count]) }
  proof {
    counts.rank_in_sorted(sharing[..count], gathered, rank - below)
    rank_among_sharers(items, lowest, shift, middle, sharing[rank - below], rank)
  }

  sharing[rank - below]
}

inline fn key_of(item: Int, lowest: Int, shift: Shift) -> u16 {
  claim result == key_for(item, lowest, shift)

  u16(min(u64.wrap(max(item, lowest) -% lowest) >> shift, top_key))
}

// Copies out the items that have this key, and returns how many there are.
inline fn gather(
  items: [Int],
  keys: [u16; max_count],
  middle: u16,
  edit sharing: [Int; max_count],
) -> Size {
  require items.size <= max_count

  spec own_keys = keys[..items.size].map(key => Int(key))
  claim result <= max_count and sharing[..result] == sharers(items, own_keys, middle, items.size)

  var count = 0
  for half in 0..2 {
    invariant sharing[..count] == sharers(items, own_keys, middle, min(64 * half, items.size))

    start = 64 * half
    var found = masks.bitmask_x64(k => keys[start + k] == middle)
    spec var from = 0
    while found != 0 {
      decreases found
      invariant 0 <= from <= 64 and 0 <= count <= start + from
      invariant every k in 0..64 {
        has_bit(found, k) == (k >= from and keys[start + k] == middle)
      }

      invariant sharing[..count] == sharers(items, own_keys, middle, min(start + from, items.size))

      at = start + masks.first_set_bit(found)

      if at >= items.size { break }
      proof no_more_sharers(items, own_keys, middle, start + from, at)
      sharing[count] = items[at]
      count += 1
      spec from = at - start + 1
      found = masks.clear_first_set_bit(found)
    }

    proof no_more_sharers(
      items,
      own_keys,
      middle,
      min(start + from, items.size),
      min(start + 64, items.size),
    )
  }

  count
}
