// Writes a block in the way that was chosen for it.

must only panic explicitly

import leb128
import masks
import cpu/filters
import cpu/simd512
import ./block { Block, to_patch, to_zigzag, varint_size }
import ./fields { block_size, packed_size }
import ./format
import ./forms
import ./lanes
import ./rows
import ./word { Word }

pub fn preamble_size(count: Size) -> Size { 1 + varint_size(u64(count)) }

pub fn write_preamble(is_signed: Bool, count: Size, edit output: List<u8>) {
  claim output.size == old output.size + preamble_size(count)
  claim output == old output + format.preamble_bytes(is_signed, count)

  output.push(if is_signed { 1 } else { 0 })
  prove leb128.encoding(u64(count)).size == varint_size(u64(count))
  leb128.put(edit output, u64(count))
}

// Fills the output with the values, which have to be the ones that the block was chosen for.
pub simd fn write_block<T: Word>(block: Block, values: [T], edit output: [u8]) {
  require values.size == block.count, output.size == block.size()

  simd512.enable()
  rows.fetch_next_block(values)
  codes_start = write_header(block, edit output)
  if block.form is :constant { return }

  var distances = [u64(0); block_size]
  forms.to_items(block.form, values, block.base, edit distances[..block.count])
  patches_start = codes_start + packed_size(block.count, block.width)
  lanes.pack(distances[..block.count], block.width, edit output[codes_start..patches_start])
  write_patches(block, edit distances, edit output[patches_start..])
}

// The patches take the place of the first distances.
inline fn write_patches(block: Block, edit distances: [u64; block_size], edit output: [u8]) {
  require output.size == block.patches_size()

  limit = fields.largest(block.width)
  var positions = [u8(0); block_size + 64], count = 0
  for start in 0..block_size by 64 {
    var numbers = [u8(0); 64]
    for k in 0..64 { numbers[k] = u8(start + k) }
    too_far = masks.bitmask_x64(k => distances[start + k] > limit)
    count = filters.append_selected_u8(numbers, too_far, edit positions, count)
  }

  var all_bits = u64(0)
  for i, position in positions[..count] {
    distances[i] = to_patch(distances[position], block.width)
    all_bits |= distances[i]
  }

  // The search works these out in another way. If it were wrong, values would be lost silently.
  if count != block.patch_count or all_bits.bit_width() != block.patch_width {
    panic("a block's patches aren't the ones that were priced")
  }

  output[..count].copy_from(positions[..count])
  fields.pack(distances[..count], block.patch_width, edit output[count..])
}

// Returns how many bytes it wrote.
inline fn write_header(block: Block, edit output: [u8]) -> Size {
  require output.size >= block.header_size()
  claim result == block.header_size() and output[..result] == format.header_bytes(block)

  var at: Size = 1
  match block.form {
    :constant => output[0] = 0
    :offsets => output[0] = 1
    :differences(first) => {
      output[0] = 2
      at += write_varint(to_zigzag(first), edit output[at..])
    }
    :line(slope) => {
      output[0] = 3
      at += write_varint(to_zigzag(slope.whole), edit output[at..])
      output[at] = slope.fraction
      at += 1
    }
  }

  prove output[..at] == format.form_bytes(block.form)
  at += write_varint(to_zigzag(block.base), edit output[at..])
  prove output[..at] == format.form_bytes(block.form) + format.signed_varint(block.base)
  if block.form is :constant { return at }
  output[at] = u8(block.width)
  output[at + 1] = block.patch_count
  if block.patch_count == 0 { return at + 2 }
  output[at + 2] = u8(block.patch_width)
  at + 3
}

inline fn write_varint(number: u64, edit output: [u8]) -> Size {
  require output.size >= varint_size(number)
  claim result == varint_size(number) and output[..result] == leb128.encoding(Int(number))

  proof format.bytes_of_varint(number)
  size = varint_size(number)
  for i in 0..size { output[i] = u8.wrap(number >> (7 * i)) | 0x80 }
  output[size - 1] &= 0x7f
  size
}
