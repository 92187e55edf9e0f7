// The ways of turning a block's values into items that lie close together, and back again.

must not panic

import ./fields { block_size }
import ./lanes { lane_count, row_count }
import ./word { Word }

pub type Form =
  | constant          // Every value is the base.
  | offsets           // The items are the values.
  | differences(u64)  // Each item is a value less the one before it. This has the first value.
  | line(Slope)       // Each item is a value less the height of a line that starts at 0.

// How far a line rises with each value. The fraction is in 256ths, and without one a line could be
// out by 128 at the end of a block.
pub data Slope { whole: u64, fraction: u8 }

inline fn Slope.height(self, position: u8) -> u64 {
  @whole *% u64(position) +% u64(@fraction) * u64(position) / 256
}

// Returns how many values at the start of a block are in its header, and so have no item.
pub fn Form.skipped(self) -> Size {
  claim result <= 1

  if self is :differences(_) { 1 } else { 0 }
}

// Sets each value's item, and leaves the places of those that are skipped as they were.
pub simd fn to_items(form: Form, values: [u64], edit items: [u64]) {
  require items.size == values.size, values.size <= block_size

  match form {
    :constant | :offsets => items.copy_from(values)
    :differences(_) => for i in 1..values.size { items[i] = values[i] -% values[i - 1] }
    :line(slope) => for i in 0..values.size { items[i] = values[i] -% slope.height(u8(i)) }
  }
}

// Replaces each item with its value.
pub inline fn to_values<T: Word>(form: Form, edit items: [T]) {
  require 1 <= items.size <= block_size

  match form {
    :constant | :offsets => {}
    :differences(first) => {
      items[0] = T.from_bits(first)
      add_up(edit items)
    }
    :line(slope) => add_line(slope, edit items)
  }
}

// Replaces each item with the sum of the items up to and including it.
simd fn add_up<T: Word>(edit items: [T]) {
  require items.size <= block_size

  if items.size < block_size {
    for i in 1..items.size {
      items[i] = T.from_bits(items[i - 1].to_bits() +% items[i].to_bits())
    }

    return
  }

  // A row's own sums don't depend on earlier rows, so only one addition waits for the row before.
  var before = [u64(0); lane_count]
  for row in 0..row_count {
    at = row * lane_count
    var own = [u64(0); lane_count], pairs = [u64(0); lane_count], sums = [u64(0); lane_count]
    for k in 0..lane_count { own[k] = items[at + k].to_bits() }
    for k in 0..lane_count {
      pairs[k] = own[k] +% (if k % 2 == 1 { own[k - 1] } else { 0 })
    }

    for k in 0..lane_count {
      sums[k] = pairs[k] +% (if k >= 2 { pairs[1] } else { 0 })
    }

    for k in 0..lane_count { items[at + k] = T.from_bits(before[k] +% sums[k]) }
    for k in 0..lane_count { before[k] +%= sums[3] }
  }
}

// Adds the line's height to each item.
simd fn add_line<T: Word>(slope: Slope, edit items: [T]) {
  require items.size <= block_size

  if items.size < block_size {
    for i in 0..items.size {
      items[i] = T.from_bits(items[i].to_bits() +% slope.height(u8(i)))
    }

    return
  }

  // AVX2 can't multiply 64-bit numbers, so each lane steps along the line instead.
  var wholes = [u64(0); lane_count], fractions = [u64(0); lane_count]
  for k in 0..lane_count { wholes[k] = slope.whole *% u64(k) }
  for k in 0..lane_count { fractions[k] = u64(slope.fraction) * u64(k) }
  for row in 0..row_count {
    at = row * lane_count
    for k in 0..lane_count {
      items[at + k] = T.from_bits(items[at + k].to_bits() +% wholes[k] +% (fractions[k] >> 8))
    }

    for k in 0..lane_count { wholes[k] +%= slope.whole *% lane_count }
    for k in 0..lane_count { fractions[k] +%= u64(slope.fraction) * lane_count }
  }
}
