// Writes a block in the way that was chosen for it.

must not panic

part proofs/writer

import leb128
import masks
import cpu/simd512
import ./block { Block, to_patch, to_zigzag, varint_size }
import ./fields { Width, block_size, packed_size }
import ./format
import ./forms
import ./lanes
import ./offers
import ./rows
import ./word { Word, bits_of }

// The type takes a byte, and the count is a varint.
pub const max_preamble_size = 1 + leb128.max_size

pub fn preamble_size(count: Size) -> Size { 1 + varint_size(u64(count)) }

pub fn write_preamble(is_signed: Bool, count: Size, edit output: List<u8>) {
  claim output.size == old output.size + preamble_size(count)
  claim output == old output + format.preamble_bytes(is_signed, count)

  output.push(if is_signed { 1 } else { 0 })
  prove leb128.encoding(u64(count)).size == varint_size(u64(count))
  leb128.put(edit output, u64(count))
}

// Fills the output with the values, which have to be the ones that the block was chosen for.
pub simd fn write_block<T: Word>(block: Block, values: [T], edit output: [u8]) {
  require values.size == block.count, output.size == block.size()
  proved require offers.suits(block, bits_of(values))
  claim output == format.block_bytes(block, bits_of(values))

  spec wanted = format.distances_of(block, bits_of(values))
  proof format.sizes_of_parts(block, bits_of(values))

  simd512.enable()
  rows.fetch_next_block(values)
  codes_start = write_header(block, edit output)
  if block.form is :constant { return }

  var distances = [u64(0); block_size]
  forms.to_items(block.form, values, block.base, edit distances[..block.count])
  prove distances[..block.count] == wanted
  patches_start = codes_start + packed_size(block.count, block.width)
  lanes.pack(distances[..block.count], block.width, edit output[codes_start..patches_start])
  write_patches(block, edit distances, edit output[patches_start..])
}

// The patches take the place of the first distances.
inline fn write_patches(block: Block, edit distances: [u64; block_size], edit output: [u8]) {
  require output.size == block.patches_size()

  spec own = (old distances)[..block.count]
  proved require format.outliers(own, block.width, block.count).size == block.patch_count
  proved require every i in block.count..block_size { distances[i] == 0 }
  claim output == format.patch_bytes(block, own)

  count = Int(block.patch_count)
  if count == 0 { return }

  var positions = [u8(0); block_size]
  proof format.same_outliers(distances[..], own, block.width, block_size)
  find_outliers(distances, block.width, edit positions)
  for i, position in positions[..count] {
    invariant every k in 0..block_size {
      distances[k]
        == if k < i { format.patches_of(own, block.width)[k] } else { (old distances)[k] }
    }

    distances[i] = to_patch(distances[position], block.width)
  }

  output[..count].copy_from(positions[..count])
  fields.pack(distances[..count], block.patch_width, edit output[count..])
}

inline fn find_outliers(
  distances: [u64; block_size],
  width: Width,
  edit positions: [u8; block_size],
) {
  spec wanted = format.outliers(distances[..], width, block_size)
  claim positions[..wanted.size] == wanted

  limit = fields.largest(width)
  var count = 0
  for group in 0..block_size / 64 {
    invariant positions[..count] == format.outliers(distances[..], width, 64 * group)

    start = 64 * group
    too_far = masks.bitmask_x64(k => distances[start + k] > limit)
    proof outliers_by_mask(distances[..], width, start, too_far, 64)
    list_set_bits(too_far, start, edit positions[count..count + 64])
    count += too_far.count_ones()
  }
}

// Lists `start` plus the place of each set bit. It writes eight at a time, however few are left,
// which is quicker than a branch that's hard to predict.
inline fn list_set_bits(mask: u64, start: Size, edit places: [u8]) {
  require places.size == 64, start <= block_size - 64
  claim places[..mask.count_ones()] == set_bits(mask, start, 64)

  var left = mask
  spec var from = 0
  for number in 0..8 {
    invariant is_listed(mask, start, from, left, places, 8 * number)

    for k in 0..8 {
      invariant is_listed(mask, start, from, left, places, 8 * number + k)

      proof next_set_bit(mask, start, from, left)
      places[8 * number + k] = u8.wrap(start + masks.first_set_bit(left))
      spec from = min(masks.first_set_bit(left) + 1, 64)
      left = masks.clear_first_set_bit(left)
    }

    if left == 0 { break }
  }

  prove left == 0
  proof next_set_bit(mask, start, from, left)
}

// Returns how many bytes it wrote.
inline fn write_header(block: Block, edit output: [u8]) -> Size {
  require output.size >= block.header_size()
  claim result == block.header_size() and output[..result] == format.header_bytes(block)

  var at: Size = 1
  match block.form {
    :constant => output[0] = 0
    :offsets => output[0] = 1
    :differences(first) => {
      output[0] = 2
      at += write_varint(to_zigzag(first), edit output[at..])
    }
    :line(slope) => {
      output[0] = 3
      at += write_varint(to_zigzag(slope.whole), edit output[at..])
      output[at] = slope.fraction
      at += 1
    }
  }

  at += write_varint(to_zigzag(block.base), edit output[at..])
  if block.form is :constant { return at }
  output[at] = u8(block.width)
  output[at + 1] = block.patch_count
  if block.patch_count == 0 { return at + 2 }
  output[at + 2] = u8(block.patch_width)
  at + 3
}

inline fn write_varint(number: u64, edit output: [u8]) -> Size {
  require output.size >= varint_size(number)
  claim result == varint_size(number) and output[..result] == leb128.encoding(Int(number))

  proof format.bytes_of_varint(number)
  size = varint_size(number)
  for i in 0..size { output[i] = u8.wrap(number >> (7 * i)) | 0x80 }
  output[size - 1] &= 0x7f
  size
}
