// Adds a block's patches to its items.

must not panic

import ./block { Block, from_patch }
import ./fields { block_size }
import ./format
import ./rows { row_size }
import ./runs
import ./word { Word, bits_of }

// Whether the items have had the first `n` of the patches that begin at `start` added to them.
pub spec fn are_added<T: Word>(
  block: Block,
  input: [u8],
  start: Int,
  n: Int,
  before: [u64],
  items: [T],
) -> Bool {
  require 0 <= start, start + block.patches_size() <= input.size, n <= block.patch_count
  require items.size == before.size

  every i in 0..items.size {
    items[i].to_bits()
      == before[i] +% format.added(block, input[start..start + block.patches_size()], i, n)
  }
}

// Adds the patches whose positions begin at `start`, and returns the highest position. There's room
// for a full block's items, so that any byte is a safe position.
pub inline fn add<T: Word>(block: Block, input: [u8], start: Size, edit items: [T]) -> u64 {
  require items.size == block_size, start + block.patches_size() <= input.size
  claim are_added(block, input, start, block.patch_count, bits_of(old items), items)
  claim (result < block.count) == every i in 0..block.patch_count { input[start + i] < block.count }

  count = Int(block.patch_count)
  if count == 0 { return 0 }
  if start + count.round_up(row_size) <= input.size and runs.can_read(input) {
    return add_rows(block, input, start, edit items)
  }

  var highest = u8(0)
  for i, position in input[start..start + count] {
    invariant are_added(block, input, start, i, bits_of(old items), items)

    patch = fields.get(input[start + count..], i, block.patch_width)
    proof {
      patch_in_input(block, input, start, i)
      format.field_in_slice(input, start + count, input.size, i, block.patch_width)
    }

    items[position] = T.from_bits(items[position].to_bits() +% from_patch(patch, block.width))
    highest = max(highest, position)
  }

  highest
}

// The last row is filled up with patches of 0, which is quicker than a branch that's hard to
// predict.
inline fn add_rows<T: Word>(block: Block, input: [u8], start: Size, edit items: [T]) -> u64 {
  require items.size == block_size, block.patch_count > 0, runs.can_read(input)
  require start + Int(block.patch_count).round_up(row_size) <= input.size
  proved require start + block.patches_size() <= input.size
  claim are_added(block, input, start, block.patch_count, bits_of(old items), items)
  claim (result < block.count) == every i in 0..block.patch_count { input[start + i] < block.count }

  count = Int(block.patch_count)
  var highest = [u64(0); row_size], amounts = [u64(0); row_size]
  for number in 0..count.ceil_div(row_size) {
    invariant (every k in 0..row_size { highest[k] < block.count })
      == every j in 0..min(row_size * number, count) { input[start + j] < block.count }

    patches = runs.row(input, start + count, block.patch_width, number)
    positions = input[start + row_size * number..][..row_size]
    left = count - row_size * number
    prove every k in 0..min(left, row_size) {
      patches[k] == format.field(
        input[start..start + block.patches_size()][count..],
        row_size * number + k,
        block.patch_width,
      )
    } by {
      patch_in_input(block, input, start, row_size * number + k)
    }

    for k in 0..row_size {
      amounts[k] = if k < left { from_patch(patches[k], block.width) } else { 0 }
    }

    for k in 0..row_size {
      highest[k] = max(highest[k], if k < left { u64(positions[k]) } else { 0 })
    }

    for k in 0..row_size {
      invariant are_added(
        block,
        input,
        start,
        min(row_size * number + k, count),
        bits_of(old items),
        items,
      )

      items[positions[k]] = T.from_bits(items[positions[k]].to_bits() +% amounts[k])
    }
  }

  var most = u64(0)
  for k in 0..row_size { most = max(most, highest[k]) }
  prove (most < block.count) == every k in 0..row_size { highest[k] < block.count }
  most
}

proof fn patch_in_input(block: Block, input: [u8], start: Int, i: Int) {
  require 0 <= start, start + block.patches_size() <= input.size, 0 <= i < block.patch_count

  spec (run_start, end) = (start + block.patch_count, start + block.patches_size())
  claim (i + 1) * block.patch_width <= 8 * (end - run_start)
  claim format.field(input[start..end][block.patch_count..], i, block.patch_width) == format.number(
    format.bits_of_bytes(input),
    8 * run_start + i * block.patch_width,
    block.patch_width,
  )

  format.field_in_slice(input, run_start, end, i, block.patch_width)
}
