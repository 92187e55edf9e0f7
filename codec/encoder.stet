// Chooses and writes all the blocks of an array, and shares that work among the cores.

// There's no `must` line here, for the reason that intblocks.stet gives.

import parallel
import ./block { Block }
import ./fields { block_size }
import ./format
import ./offers
import ./search
import ./word { Word, bits_of }
import ./writer

// A thread chooses or writes up to this many blocks at a time.
const blocks_per_encoding_part = 32

// Waking threads takes as long as choosing a few blocks, or writing a few dozen.
const min_blocks_to_choose_in_parallel = 8
const min_blocks_to_write_in_parallel = 2 * blocks_per_encoding_part

// Whether a block can hold the values that have its number, and no offer for them is smaller.
pub spec fn is_chosen_for(chosen: Block, values: [u64], number: Int) -> Bool {
  own = format.chunk(values, number)
  offers.suits(chosen, own) and offers.is_cheapest(chosen, own)
}

// Returns the cheapest way to store each block.
pub inline fn choose<T: Word>(values: [T]) -> List<Block> {
  claim result.size == values.size.ceil_div(block_size)
  claim every i, chosen in result { is_chosen_for(chosen, bits_of(values), i) }

  count = values.size.ceil_div(block_size)
  var blocks = List.filled(count, Block { form: :constant, count: 1, base: 0 })
  if count < min_blocks_to_choose_in_parallel {
    choose_part(values, 0, edit blocks)
  } else {
    blocks.parallel_chunks(min(count.ceil_div(4), blocks_per_encoding_part), (first, edit part) => {
      // The proof takes the parts in order, as a plain loop would.
      invariant every i in 0..min(first, blocks.size) {
        is_chosen_for(blocks[i], bits_of(values), i)
      }

      choose_part(values, first, edit part)
    })
  }

  blocks
}

// Chooses the blocks from the one that's numbered `first` on.
fn choose_part<T: Word>(values: [T], first: Size, edit blocks: [Block]) {
  require first + blocks.size <= values.size.ceil_div(block_size)
  claim every i in 0..blocks.size { is_chosen_for(blocks[i], bits_of(values), first + i) }

  for i in 0..blocks.size {
    prove bits_of(values.chunk_up_to(first + i, block_size))
      == format.chunk(bits_of(values), first + i)
    blocks[i] = search.cheapest(values.chunk_up_to(first + i, block_size))
  }
}

// Where the block with this number starts, after the preamble.
spec fn offset_of(blocks: [Block], number: Int) -> Int {
  blocks[..number].sum(chosen => chosen.size())
}

// Fills the output with the blocks that were chosen for these values.
pub inline fn write<T: Word>(blocks: [Block], values: [T], edit output: [u8]) {
  proved require format.all_suit(blocks, bits_of(values))
  proved require output.size == blocks.sum(chosen => chosen.size())
  claim output == format.blocks_bytes(blocks, bits_of(values), 0, blocks.size)

  if blocks.size < min_blocks_to_write_in_parallel {
    write_part(blocks, values, 0, blocks.size, edit output)
  } else {
    write_in_parallel(blocks, values, edit output)
  }
}

fn write_in_parallel<T: Word>(blocks: [Block], values: [T], edit output: [u8]) {
  proved require format.all_suit(blocks, bits_of(values))
  proved require output.size == offset_of(blocks, blocks.size)
  claim output == format.blocks_bytes(blocks, bits_of(values), 0, blocks.size)

  bounds = part_bounds(blocks)
  prove every k in 1..bounds.size { 0 <= bounds[k - 1] <= bounds[k] <= output.size }
  parallel.parts(edit output, bounds, (number, edit part) => {
    invariant output[..bounds[number]]
      == format.blocks_bytes(blocks, bits_of(values), 0, part_start(blocks, number))

    (first, end) = (part_start(blocks, number), part_start(blocks, number + 1))
    proof format.bytes_in_turn(blocks, bits_of(values), first, end)
    write_part(blocks, values, first, end, edit part)
  })
}

// Returns where each part's bytes start, and then where the last one's end.
fn part_bounds(blocks: [Block]) -> List<Int> {
  claim result.size == blocks.size.ceil_div(blocks_per_encoding_part) + 1
  claim every k, bound in result { bound == offset_of(blocks, part_start(blocks, k)) }

  var bounds: List<Int> = [0]
  for number in 0..blocks.size.ceil_div(blocks_per_encoding_part) {
    var end = bounds[number]
    for i in part_start(blocks, number)..part_start(blocks, number + 1) {
      invariant end == offset_of(blocks, i)

      end += blocks[i].size()
    }

    bounds.push(end)
  }

  bounds
}

// Returns the number of the first block of a part that a thread writes.
fn part_start(blocks: [Block], number: Size) -> Size {
  min(number * blocks_per_encoding_part, blocks.size)
}

// Writes the blocks from `first` up to `end`.
fn write_part<T: Word>(blocks: [Block], values: [T], first: Size, end: Size, edit output: [u8]) {
  require first <= end <= blocks.size
  proved require format.all_suit(blocks, bits_of(values))
  proved require output.size == offset_of(blocks, end) - offset_of(blocks, first)
  claim output == format.blocks_bytes(blocks, bits_of(values), first, end)

  var at = 0
  for i in first..end {
    invariant at == offset_of(blocks, i) - offset_of(blocks, first)
    invariant output[..at] == format.blocks_bytes(blocks, bits_of(values), first, i)

    chosen = blocks[i]
    next = at + chosen.size()
    prove bits_of(values.chunk_up_to(i, block_size)) == format.chunk(bits_of(values), i)
    writer.write_block(chosen, values.chunk_up_to(i, block_size), edit output[at..next])
    at = next
  }
}
