// Adds a block's patches to its items.

must not panic

import ./block { Block, from_patch }
import ./fields { block_size }
import ./rows { row_size }
import ./runs
import ./word { Word }

// Adds the patches whose positions begin at `start`, and returns the highest position. There's room
// for a full block's items, so that any byte is a safe position.
pub inline fn add<T: Word>(block: Block, input: [u8], start: Size, edit items: [T]) -> u64 {
  require items.size == block_size, start + block.patches_size() <= input.size

  count = Int(block.patch_count)
  if count == 0 { return 0 }
  if start + count.round_up(row_size) <= input.size and runs.can_read(input, block.patch_width) {
    return add_rows(block, input, start, edit items)
  }

  var highest = u8(0)
  for i, position in input[start..start + count] {
    patch = fields.get(input[start + count..], i, block.patch_width)
    items[position] = T.from_bits(items[position].to_bits() +% from_patch(patch, block.width))
    highest = max(highest, position)
  }

  highest
}

// The last row is filled up with patches of 0, which is quicker than a branch that's hard to
// predict.
inline fn add_rows<T: Word>(block: Block, input: [u8], start: Size, edit items: [T]) -> u64 {
  require items.size == block_size, block.patch_count > 0, runs.can_read(input, block.patch_width)
  require start + Int(block.patch_count).round_up(row_size) <= input.size

  count = Int(block.patch_count)
  var highest = [u64(0); row_size], amounts = [u64(0); row_size]
  for number in 0..count.ceil_div(row_size) {
    patches = runs.row(input, start + count, block.patch_width, number)
    positions = input[start + row_size * number..][..row_size]
    left = count - row_size * number
    for k in 0..row_size {
      amounts[k] = if k < left { from_patch(patches[k], block.width) } else { 0 }
    }

    for k in 0..row_size {
      highest[k] = max(highest[k], if k < left { u64(positions[k]) } else { 0 })
    }

    for k in 0..row_size {
      items[positions[k]] = T.from_bits(items[positions[k]].to_bits() +% amounts[k])
    }
  }

  var most = u64(0)
  for k in 0..row_size { most = max(most, highest[k]) }
  most
}
