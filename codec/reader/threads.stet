// Shares the decoding of a large array among the cores.

part of reader

// A thread decodes this many blocks at a time. That's more than the encoder gives one, since a
// block is decoded several times as fast.
const blocks_per_decoding_part = 128

// Fewer values than this don't pay for waking threads. They take less than 1 MiB.
const min_count_to_share = 4 * blocks_per_decoding_part * block_size

// Returns where each thread's part of the rest of the input starts, or none if there are too few
// values to share. Finding the parts checks every block, so once this succeeds it's safe to make
// room for the values: either the count is true, or it's small.
pub inline fn Reader.find_parts(self, count: Size) -> List<Size>? fails DecodeError {
  claim if fails { @rest(count) is none }
  claim if succeeds and result is some(starts) {
    @are_in_bounds(starts, blocks_per_decoding_part, count)
      and @can_read_parts(starts, blocks_per_decoding_part, count)
  }

  if count < min_count_to_share { return none }
  @find_starts(count, stride: blocks_per_decoding_part)
}

// Does what `read_to_end` does, on several threads if `find_parts` found parts for them.
pub inline fn Reader.read_parts<T: Word>(edit self, parts: List<Size>?, edit values: [T])
    fails DecodeError {
  require if parts is some(starts) {
    @are_in_bounds(starts, blocks_per_decoding_part, values.size)
  }

  proved require if parts is some(starts) {
    @can_read_parts(starts, blocks_per_decoding_part, values.size)
  }

  claim (old self).rest(values.size) == if succeeds { some(bits_of(values)) } else { none }

  starts = parts else return @read_to_end(edit values)
  @read_on_threads(starts, blocks_per_decoding_part, edit values)
}

// This is kept apart from `can_read_parts`, since a user's release has to prove the threads'
// indexes without the help of claims about the format.
pub inline fn Reader.are_in_bounds(self, starts: [Size], part_blocks: Size, count: Size) -> Bool {
  part_blocks >= 1
    and starts.size == count.ceil_div(block_size).ceil_div(part_blocks)
    and starts.all(start => start <= @input.size)
}

// Whether the rest of the input is sound, and its parts start at these places.
pub spec fn Reader.can_read_parts(self, starts: [Size], part_blocks: Size, count: Size) -> Bool {
  @rest(count) is not none and format.are_starts(starts, part_blocks, @input, @at)
}

// `part_blocks` is a parameter so that a test can use tiny parts, and damage each of their bytes.
fn Reader.read_on_threads<T: Word>(self, starts: [Size], part_blocks: Size, edit values: [T]) {
  require 1 <= part_blocks <= blocks_per_decoding_part
  require @are_in_bounds(starts, part_blocks, values.size)
  proved require @can_read_parts(starts, part_blocks, values.size)
  claim @rest(values.size) == bits_of(values)

  part_size = part_blocks * block_size
  spec count = values.size
  spec whole = @rest(count) else []
  values.parallel_chunks(part_size, (first, edit part) => {
    invariant every i in 0..min(first, count) { values[i].to_bits() == whole[i] }

    number = first / part_size
    proof {
      prove first == number * part_size
      prove first == block_size * (part_blocks * number)
      format.blocks_alone(@input, @at, count, first, first + part.size)
    }

    Reader.new(@input, starts[number]).read_without_failing(edit part)
  })
}
