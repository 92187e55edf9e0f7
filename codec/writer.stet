// Writes a block in the way that was chosen for it.

must only panic explicitly

import leb128
import ./block { Block, to_patch, to_zigzag, varint_size }
import ./fields { block_size }
import ./forms
import ./lanes

pub fn preamble_size(count: Size) -> Size { 1 + varint_size(u64(count)) }

pub fn write_preamble(is_signed: Bool, count: Size, edit output: List<u8>) {
  claim output.size == old output.size + preamble_size(count)

  output.push(if is_signed { 1 } else { 0 })
  write_varint(u64(count), edit output)
}

// Appends the values, which have to be the ones that the block was chosen for.
pub fn write_block(block: Block, values: [u64], edit output: List<u8>) {
  require values.size == block.count
  claim output.size == old output.size + block.size()

  write_header(block, edit output)
  if block.form is :constant { return }

  var distances = [u64(0); block_size]
  forms.to_items(block.form, values, edit distances[..block.count])
  for i in block.form.skipped()..block.count { distances[i] -%= block.base }
  lanes.pack(distances[..block.count], block.width, edit output)
  write_patches(block, distances[..block.count], edit output)
}

fn write_patches(block: Block, distances: [u64], edit output: List<u8>) {
  require distances.size <= block_size
  claim output.size == old output.size + block.patches_size()

  var positions = [u8(0); block_size], patches = [u64(0); block_size]
  var count = 0, all_bits = u64(0)
  for i, distance in distances {
    if distance > fields.largest(block.width) {
      positions[count] = u8(i)
      patches[count] = to_patch(distance, block.width)
      all_bits |= patches[count]
      count += 1
    }
  }

  // The search works these out in another way. If it were wrong, values would be lost silently.
  if count != block.patch_count or all_bits.bit_width() != block.patch_width {
    panic("a block's patches aren't the ones that were priced")
  }

  output.extend(positions[..count])
  fields.pack(patches[..count], block.patch_width, edit output)
}

fn write_header(block: Block, edit output: List<u8>) {
  claim output.size == old output.size + block.header_size()

  match block.form {
    :constant => output.push(0)
    :offsets => output.push(1)
    :differences(first) => {
      output.push(2)
      write_varint(to_zigzag(first), edit output)
    }
    :line(slope) => {
      output.push(3)
      write_varint(to_zigzag(slope.whole), edit output)
      output.push(slope.fraction)
    }
  }

  write_varint(to_zigzag(block.base), edit output)
  if block.form is :constant { return }
  output.extend([u8(block.width), block.patch_count])
  if block.patch_count > 0 { output.push(u8(block.patch_width)) }
}

inline fn write_varint(number: u64, edit output: List<u8>) {
  claim output.size == old output.size + varint_size(number)

  prove leb128.encoding(number).size == varint_size(number)
  leb128.put(edit output, number)
}
