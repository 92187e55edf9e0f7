// Says what FORMAT.md does, in functions that only proofs use. The writer is proved to produce
// these bytes, and the reader to give these values, and proofs/ shows that one undoes the other.

part proofs/bits, proofs/codes

import ./fields { Width, block_size, largest }
import ./forms { Form, Slope }

// ## Runs

// The number whose bits are those from `start` on, lowest first. Any past the end count as 0.
pub spec fn number(bits: [Bool], start: Int, width: Int) -> u64 {
  opaque

  decreases width
  claim every k in 0..64 {
    has_bit(result, k) == (k < width and 0 <= start + k < bits.size and bits[start + k])
  }

  if width <= 0 { return 0 }
  lower = number(bits, start, width - 1)
  if width > 64 { return lower }
  is_set = 0 <= start + width - 1 < bits.size and bits[start + width - 1]
  set_bit_if(lower, width - 1, is_set)
  lower | (if is_set { u64(1) <<% (width - 1) } else { 0 })
}

pub spec fn bits_of_bytes(bytes: [u8]) -> [Bool] {
  range_list(0, 8 * bytes.size).map(at => has_bit(bytes[at / 8], at % 8))
}

pub spec fn bits_of_numbers(numbers: [u64], width: Width) -> [Bool] {
  opaque

  claim result.size == numbers.size * width

  range_list(0, numbers.size * width).map(at => has_bit(numbers[at / width], at % width))
}

// The low bits of each number, end to end, and padded with zeros to a whole byte.
pub spec fn run(numbers: [u64], width: Width) -> [u8] {
  range_list(0, (numbers.size * width + 7) / 8)
    .map(at => u8.wrap(number(bits_of_numbers(numbers, width), 8 * at, 8)))
}

// Number `i` of the run that the bytes start with.
pub spec fn field(bytes: [u8], i: Int, width: Int) -> u64 {
  number(bits_of_bytes(bytes), i * width, width)
}

// ## Codes

// A full block has four runs, with code i in run i % 4.
pub spec fn lane(codes: [u64], k: Int) -> [u64] {
  require codes.size == block_size, 0 <= k < 4

  range_list(0, 64).map(j => codes[4 * j + k])
}

// The runs of a full block are interleaved 8 bytes at a time.
pub spec fn code_bytes(codes: [u64], width: Width) -> [u8] {
  opaque

  claim result.size == (codes.size * width + 7) / 8

  if codes.size != block_size { return run(codes, width) }
  range_list(0, 32 * width).map(at => run(lane(codes, at / 8 % 4), width)[at / 32 * 8 + at % 8])
}

pub spec fn lane_bytes(bytes: [u8], k: Int) -> [u8] {
  require 0 <= k < 4

  range_list(0, bytes.size / 32 * 8).map(j => bytes[j / 8 * 32 + 8 * k + j % 8])
}

pub spec fn code_in_lanes(bytes: [u8], i: Int, width: Int) -> u64 {
  opaque

  require i >= 0

  field(lane_bytes(bytes, i % 4), i / 4, width)
}

// Code `i` of a block that has `count`, given just the bytes of its codes.
pub spec fn code(bytes: [u8], count: Int, i: Int, width: Int) -> u64 {
  require i >= 0

  if count == block_size { code_in_lanes(bytes, i, width) } else { field(bytes, i, width) }
}

// ## Forms

// The slope times `i`, rounded down.
pub spec fn height(slope: Slope, i: Int) -> u64 {
  u64.wrap(slope.whole * i) +% u64.wrap(slope.fraction * i / 256)
}

// Item `i` of these values. Differences have no item 0.
pub spec fn item(form: Form, values: [u64], i: Int) -> u64 {
  require form.skipped() <= i < values.size

  match form {
    :constant | :offsets => values[i]
    :differences(_) => values[i] -% values[i - 1]
    :line(slope) => values[i] -% height(slope, i)
  }
}

// Value `i`, given the items.
pub spec fn value(form: Form, items: [u64], i: Int) -> u64 {
  require 0 <= i < items.size

  match form {
    :constant | :offsets => items[i]
    :differences(first) => if i == 0 { first } else { value(form, items, i - 1) +% items[i] }
    :line(slope) => items[i] +% height(slope, i)
  }
}
