// Why the set bits of four masks give a block's outliers.

part of writer

// `start` plus the place of each set bit before `end`.
spec fn set_bits(mask: u64, start: Int, end: Int) -> [u8] {
  decreases end

  if end <= 0 { return [] }
  earlier = set_bits(mask, start, end - 1)
  if has_bit(mask, end - 1) { earlier + [u8.wrap(start + end - 1)] } else { earlier }
}

proof fn outliers_by_mask(distances: [u64], width: Width, start: Int, mask: u64, end: Int) {
  require 0 <= start, start + 64 <= min(distances.size, block_size), 0 <= end <= 64
  require every k in 0..64 {
    has_bit(mask, k) == (distances[start + k] > fields.largest(width))
  }

  decreases end
  claim format.outliers(distances, width, start + end)
    == format.outliers(distances, width, start) + set_bits(mask, start, end)

  if end > 0 { outliers_by_mask(distances, width, start, mask, end - 1) }
}

// Whether `left` has the mask's bits from `from` on.
spec fn is_rest(mask: u64, from: Int, left: u64) -> Bool {
  0 <= from <= 64 and every k in 0..64 { has_bit(left, k) == (k >= from and has_bit(mask, k)) }
}

// Whether the bits before `from` have been listed, after this many writes.
spec fn is_listed(mask: u64, start: Int, from: Int, left: u64, places: [u8], writes: Int) -> Bool {
  done = min(writes, mask.count_ones())
  is_rest(mask, from, left)
    and 0 <= done <= places.size
    and done + left.count_ones() == mask.count_ones()
    and places[..done] == set_bits(mask, start, from)
}

proof fn next_set_bit(mask: u64, start: Int, from: Int, left: u64) {
  require is_rest(mask, from, left)

  spec (at, rest) = (masks.first_set_bit(left), masks.clear_first_set_bit(left))
  claim is_rest(mask, min(at + 1, 64), rest)
  claim if left == 0 {
    left.count_ones() == 0 and set_bits(mask, start, 64) == set_bits(mask, start, from)
  } else {
    rest.count_ones() == left.count_ones() - 1
      and set_bits(mask, start, at + 1) == set_bits(mask, start, from) + [u8.wrap(start + at)]
  }

  one_bit_fewer(left)
  no_more_bits(mask, start, from, at)
}

proof fn one_bit_fewer(mask: u64) {
  claim masks.clear_first_set_bit(mask).count_ones() == max(mask.count_ones() - 1, 0)
    and (mask == 0) == (mask.count_ones() == 0) by bits
}

proof fn no_more_bits(mask: u64, start: Int, from: Int, to: Int) {
  require 0 <= from <= to, every k in from..to { not has_bit(mask, k) }
  decreases to
  claim set_bits(mask, start, to) == set_bits(mask, start, from)

  if from < to { no_more_bits(mask, start, from, to - 1) }
}
