// Shares the decoding of a large array among the cores.

part of reader

// A thread decodes this many blocks at a time.
const blocks_per_part = 128

// Fewer values than this don't pay for waking threads. They take less than 1 MiB.
const min_count_to_share = 4 * blocks_per_part * block_size

// Does what `read_blocks` does, on several threads if there's enough work.
pub inline fn Reader.read_in_parallel<T: Word>(edit self, edit values: [T]) fails DecodeError {
  claim (old self).rest(values.size) == if succeeds { some(bits_of(values)) } else { none }

  if values.size < min_count_to_share { return @read_blocks(edit values) }
  @read_parts(@find_starts(values.size, blocks_per_part), blocks_per_part, edit values)
}

// Does the same, into a new list. A damaged count can be huge, so a large list is only made once
// all the blocks have been checked.
pub inline fn Reader.read_list<T: Word>(edit self, count: Size) -> List<T> fails DecodeError {
  claim (old self).rest(count) == if succeeds { some(bits_of(result)) } else { none }

  if count < min_count_to_share {
    var values = List.filled(count, T.from_bits(0))
    @read_blocks(edit values)
    return values
  }

  starts = @find_starts(count, blocks_per_part)
  var values = List.filled(count, T.from_bits(0))
  @read_parts(starts, blocks_per_part, edit values)
  values
}

// Decodes the parts that have these starts, on several threads. `part_blocks` is a parameter so
// that a test can damage every byte of an array that has several parts.
fn Reader.read_parts<T: Word>(self, starts: [Size], part_blocks: Size, edit values: [T]) {
  require 1 <= part_blocks <= blocks_per_part
  require starts.size == values.size.ceil_div(block_size).ceil_div(part_blocks)
  proved require @rest(values.size) is not none
  proved require format.are_starts(starts, part_blocks, @input, @at)
  claim @rest(values.size) == bits_of(values)

  part_size = part_blocks * block_size
  spec count = values.size
  spec whole = @rest(count) else []
  values.parallel_chunks(part_size, (first, edit part) => {
    invariant every i in 0..min(first, count) { values[i].to_bits() == whole[i] }

    number = first / part_size
    proof {
      prove first == number * part_size
      prove first == block_size * (part_blocks * number)
      format.blocks_alone(@input, @at, count, first, first + part.size)
    }

    Reader.new(@input, starts[number]).read_checked_blocks(edit part)
  })
}
