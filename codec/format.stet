// Says what FORMAT.md does, in functions that only proofs use. The writer is proved to produce
// these bytes, and the reader to give these values, and proofs/ shows that one undoes the other.

part proofs/bits, proofs/codes, proofs/headers, proofs/blocks, proofs/round_trip

import leb128
import cpu/simd
import ./block {
  Block, Length, from_patch, from_zigzag, min_size, to_patch, to_zigzag, varint_size,
}
import ./fields { Width, block_size, largest, packed_size }
import ./forms { Form, Slope }
import ./offers

// ## Runs

// The number whose bits are those from `start` on, lowest first. Any past the end count as 0.
pub spec fn number(bits: [Bool], start: Int, width: Int) -> u64 {
  opaque

  decreases width
  claim every k in 0..64 {
    has_bit(result, k) == (k < width and 0 <= start + k < bits.size and bits[start + k])
  }

  if width <= 0 { return 0 }
  lower = number(bits, start, width - 1)
  if width > 64 { return lower }
  is_set = 0 <= start + width - 1 < bits.size and bits[start + width - 1]
  set_bit_if(lower, width - 1, is_set)
  lower | (if is_set { u64(1) <<% (width - 1) } else { 0 })
}

pub spec fn bits_of_bytes(bytes: [u8]) -> [Bool] {
  range_list(0, 8 * bytes.size).map(at => has_bit(bytes[at / 8], at % 8))
}

pub spec fn bits_of_numbers(numbers: [u64], width: Width) -> [Bool] {
  opaque

  claim result.size == numbers.size * width

  range_list(0, numbers.size * width).map(at => has_bit(numbers[at / width], at % width))
}

// The low bits of each number, end to end, and padded with zeros to a whole byte.
pub spec fn run(numbers: [u64], width: Width) -> [u8] {
  range_list(0, (numbers.size * width + 7) / 8)
    .map(at => u8.wrap(number(bits_of_numbers(numbers, width), 8 * at, 8)))
}

// Number `i` of the run that the bytes start with.
pub spec fn field(bytes: [u8], i: Int, width: Int) -> u64 {
  number(bits_of_bytes(bytes), i * width, width)
}

// ## Codes

// A full block has four runs, with code i in run i % 4.
pub spec fn lane(codes: [u64], k: Int) -> [u64] {
  require codes.size == block_size, 0 <= k < 4

  range_list(0, 64).map(j => codes[4 * j + k])
}

// The runs of a full block are interleaved 8 bytes at a time.
pub spec fn code_bytes(codes: [u64], width: Width) -> [u8] {
  opaque

  claim result.size == (codes.size * width + 7) / 8

  if codes.size != block_size { return run(codes, width) }
  range_list(0, 32 * width).map(at => run(lane(codes, at / 8 % 4), width)[at / 32 * 8 + at % 8])
}

pub spec fn lane_bytes(bytes: [u8], k: Int) -> [u8] {
  require 0 <= k < 4

  range_list(0, bytes.size / 32 * 8).map(j => bytes[j / 8 * 32 + 8 * k + j % 8])
}

pub spec fn code_in_lanes(bytes: [u8], i: Int, width: Int) -> u64 {
  opaque

  require i >= 0

  field(lane_bytes(bytes, i % 4), i / 4, width)
}

// Code `i` of a block that has `count`, given just the bytes of its codes.
pub spec fn code(bytes: [u8], count: Int, i: Int, width: Int) -> u64 {
  require i >= 0

  if count == block_size { code_in_lanes(bytes, i, width) } else { field(bytes, i, width) }
}

// ## Forms

// The slope times `i`, rounded down.
pub spec fn height(slope: Slope, i: Int) -> u64 {
  u64.wrap(slope.whole * i) +% u64.wrap(slope.fraction * i / 256)
}

// Item `i` of these values. Differences have no item 0.
pub spec fn item(form: Form, values: [u64], i: Int) -> u64 {
  require form.skipped() <= i < values.size

  match form {
    :constant | :offsets => values[i]
    :differences(_) => values[i] -% values[i - 1]
    :line(slope) => values[i] -% height(slope, i)
  }
}

// Value `i`, given the items.
pub spec fn value(form: Form, items: [u64], i: Int) -> u64 {
  require 0 <= i < items.size

  match form {
    :constant | :offsets => items[i]
    :differences(first) => if i == 0 { first } else { value(form, items, i - 1) +% items[i] }
    :line(slope) => items[i] +% height(slope, i)
  }
}

// ## Headers

pub spec fn signed_varint(bits: u64) -> [u8] { leb128.encoding(Int(to_zigzag(bits))) }

pub spec fn form_bytes(form: Form) -> [u8] {
  match form {
    :constant => [u8(0)]
    :offsets => [u8(1)]
    :differences(first) => [u8(2)] + signed_varint(first)
    :line(slope) => [u8(3)] + signed_varint(slope.whole) + [slope.fraction]
  }
}

pub spec fn width_bytes(block: Block) -> [u8] {
  if block.form is :constant { return [] }
  if block.patch_count == 0 { return [u8(block.width), 0] }
  [u8(block.width), block.patch_count, u8(block.patch_width)]
}

pub spec fn header_bytes(block: Block) -> [u8] {
  form_bytes(block.form) + signed_varint(block.base) + width_bytes(block)
}

// Each of these gives what's at a place in the input and where it ends, or none if it's cut short
// or can't be right.

pub spec fn varint_at(input: [u8], at: Int) -> (u64, Int)? {
  claim if result is some((_, end)) { 0 <= at < end <= input.size }

  if at < 0 or at > input.size or leb128.end(input[at..], 0) == 0 { return none }
  (leb128.first(input[at..]), at + leb128.end(input[at..], 0))
}

pub spec fn form_at(input: [u8], at: Int) -> (Form, Int)? {
  claim if result is some((_, end)) { 0 <= at < end <= input.size }

  kind = try input.get(at)
  if kind == 0 { return (Form.constant, at + 1) }
  if kind == 1 { return (Form.offsets, at + 1) }
  (code, end) = try varint_at(input, at + 1)
  if kind == 2 { return (Form.differences(from_zigzag(code)), end) }
  if kind > 3 { return none }
  (Form.line(Slope { whole: from_zigzag(code), fraction: try input.get(end) }), end + 1)
}

pub spec fn header_at(input: [u8], at: Int, count: Length) -> (Block, Int)? {
  claim if result is some((block, end)) {
    block.count == count and 0 <= at and at + min_size <= end <= input.size
  }

  (form, base_start) = try form_at(input, at)
  (base_code, end) = try varint_at(input, base_start)
  base = from_zigzag(base_code)
  if form is :constant { return (Block { form, count, base }, end) }

  (width, patch_count) = (Int(try input.get(end)), try input.get(end + 1))
  if width > 64 { return none }
  if patch_count == 0 { return (Block { form, count, base, width }, end + 2) }

  patch_width = Int(try input.get(end + 2))
  if patch_width == 0 or width + patch_width > 64 { return none }
  (Block { form, count, base, width, patch_count, patch_width }, end + 3)
}

// ## Patches

// The positions before `end` whose distances from the base don't fit in the width.
pub spec fn outliers(distances: [u64], width: Width, end: Int) -> [u8] {
  require 0 <= end <= min(distances.size, block_size)
  decreases end
  claim result.size <= end
  claim every k, position in result { k <= position < end and distances[position] > largest(width) }

  if end == 0 { return [] }
  earlier = outliers(distances, width, end - 1)
  if distances[end - 1] > largest(width) { earlier + [u8(end - 1)] } else { earlier }
}

pub spec fn patches_of(distances: [u64], width: Width) -> [u64] {
  require distances.size <= block_size

  outliers(distances, width, distances.size).map(position => to_patch(distances[position], width))
}

pub spec fn patch_bytes(block: Block, distances: [u64]) -> [u8] {
  require distances.size <= block_size

  outliers(distances, block.width, distances.size)
    + run(patches_of(distances, block.width), block.patch_width)
}

// What the first `n` patches add to the item at a position, given the positions and then the run.
pub spec fn added(block: Block, patches: [u8], position: Int, n: Int) -> u64 {
  require n <= block.patch_count <= patches.size
  decreases n

  if n <= 0 { return 0 }
  earlier = added(block, patches, position, n - 1)
  if patches[n - 1] != position { return earlier }
  earlier +% from_patch(field(patches[block.patch_count..], n - 1, block.patch_width), block.width)
}

// ## Blocks

// Each item less the base, or 0 for a value that has no item.
pub spec fn distances_of(block: Block, values: [u64]) -> [u64] {
  range_list(0, values.size).map(i => {
    if i < block.form.skipped() { u64(0) } else { item(block.form, values, i) -% block.base }
  })
}

// A constant block has a width of 0 and no outliers, so it's just a header.
pub spec fn block_bytes(block: Block, values: [u64]) -> [u8] {
  opaque

  require values.size <= block_size

  distances = distances_of(block, values)
  header_bytes(block) + code_bytes(distances, block.width) + patch_bytes(block, distances)
}

// A block's items, given the bytes of its codes and of its patches.
pub spec fn items(block: Block, codes: [u8], patches: [u8]) -> [u64] {
  require block.patch_count <= patches.size

  range_list(0, block.count).map(i => {
    block.base
      +% code(codes, block.count, i, block.width)
      +% added(block, patches, i, block.patch_count)
  })
}

pub spec fn values(block: Block, codes: [u8], patches: [u8]) -> [u64] {
  require block.patch_count <= patches.size

  range_list(0, block.count).map(i => value(block.form, items(block, codes, patches), i))
}

// The values of the block that starts at `at`, and where it ends.
pub spec fn block_at(input: [u8], at: Int, count: Length) -> ([u64], Int)? {
  opaque

  claim if result is some((found, end)) {
    found.size == count and 0 <= at and at + min_size <= end <= input.size
  }

  (block, codes_start) = try header_at(input, at, count)
  patches_start = codes_start + packed_size(count, block.width)
  end = patches_start + block.patches_size()
  if end > input.size { return none }
  if any k in 0..block.patch_count { input[patches_start + k] >= count } { return none }
  (values(block, input[codes_start..patches_start], input[patches_start..end]), end)
}

// The same for as many blocks as it takes to hold `count` values. Only the last may be short.
pub spec fn blocks_at(input: [u8], at: Int, count: Int) -> ([u64], Int)? {
  opaque

  require count >= 0
  decreases count
  claim if result is some((found, end)) {
    found.size == count and at + min_size * count.ceil_div(block_size) <= end <= max(at, input.size)
  }

  if count == 0 { return ([], at) }
  last_count = (count - 1) % block_size + 1
  (earlier, last_start) = try blocks_at(input, at, count - last_count)
  (last, end) = try block_at(input, last_start, last_count)
  (earlier + last, end)
}

// Whether these are where every `stride`th block starts, which is where the full ones before it
// end.
pub spec fn are_starts(starts: [Size], stride: Size, input: [u8], at: Int) -> Bool {
  every number, start in starts {
    blocks_at(input, at, block_size * (stride * number)) is some((_, end)) and end == start
  }
}

// ## Arrays

pub spec fn preamble_bytes(is_signed: Bool, count: Int) -> [u8] {
  require count >= 0

  [u8(Int(is_signed))] + leb128.encoding(count)
}

// The values of the block that has this number.
pub spec fn chunk(values: [u64], number: Int) -> [u64] {
  start = min(max(block_size * number, 0), values.size)
  values[start..min(start + block_size, values.size)]
}

// Whether each of the values' chunks can be written as the block that has its number.
pub spec fn all_suit(blocks: [Block], given: [u64]) -> Bool {
  blocks.size == given.size.ceil_div(block_size)
    and every i, block in blocks { offers.suits(block, chunk(given, i)) }
}

// The bytes of the blocks from `first` up to `end`.
pub spec fn blocks_bytes(blocks: [Block], values: [u64], first: Int, end: Int) -> [u8] {
  require 0 <= first <= end <= blocks.size
  decreases end

  if end == first { return [] }
  blocks_bytes(blocks, values, first, end - 1)
    + block_bytes(blocks[end - 1], chunk(values, end - 1))
}

// The values of an input that's exactly one array of this type.
pub spec fn decoded(input: [u8], is_signed: Bool) -> [u64]? {
  if input.first() != u8(Int(is_signed)) { return none }
  (count, start) = try varint_at(input, 1)
  (found, end) = try blocks_at(input, start, Int(count))
  if end == input.size { found } else { none }
}

// Whether these bits stand for the same numbers in both types.
pub spec fn fit_both_types(values: [u64]) -> Bool {
  every bits in values { bits < u64(1) << 63 }
}

// The values of an input that's exactly one array of either type, if this type can hold them.
pub spec fn read_as(input: [u8], is_signed: Bool) -> [u64]? {
  if decoded(input, is_signed) is some(own) { return own }
  other = try decoded(input, not is_signed)
  if fit_both_types(other) { other } else { none }
}
