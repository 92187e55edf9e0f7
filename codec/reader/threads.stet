// Shares the decoding of a large array among the cores.

part of reader

// A thread decodes this many blocks at a time.
const blocks_per_part = 128

// Fewer values than this don't pay for waking threads. They take less than 1 MiB.
const min_count_to_share = 4 * blocks_per_part * block_size

// Does what `read_blocks` does, on several threads if there's enough work.
pub inline fn Reader.read_in_parallel<T: Word>(edit self, edit values: [T]) fails DecodeError {
  claim (old self).rest(values.size) == if succeeds { some(bits_of(values)) } else { none }

  if values.size < min_count_to_share { return @read_blocks(edit values) }
  @read_parts(@find_parts(values.size, blocks_per_part), edit values, blocks_per_part)
}

// Does the same, into a new list. A damaged count can be huge, so a large list is only made once
// all the blocks have been checked.
pub inline fn Reader.read_list<T: Word>(edit self, count: Size) -> List<T> fails DecodeError {
  claim (old self).rest(count) == if succeeds { some(bits_of(result)) } else { none }

  if count < min_count_to_share {
    var values = List.filled(count, T.from_bits(0))
    @read_blocks(edit values)
    return values
  }

  parts = @find_parts(count, blocks_per_part)
  var values = List.filled(count, T.from_bits(0))
  @read_parts(parts, edit values, blocks_per_part)
  values
}

// The format has no index, so this goes through the headers to find where each part starts. The
// last part has whatever is left. It fails wherever `read_blocks` would, and in the same way.
fn Reader.find_parts(self, count: Size, part_blocks: Size) -> List<Reader> fails DecodeError {
  require 1 <= part_blocks <= blocks_per_part
  claim succeeds == (@rest(count) is not none)
  claim if succeeds { result.size == count / (part_blocks * block_size) + 1 }
  claim if succeeds { @has_parts(result, part_blocks * block_size) }

  part_size = part_blocks * block_size
  var source = copy self, parts = List<Reader>()
  for number in 0..count / part_size {
    invariant parts.size == number and source.is_after(self, number * part_size)

    // Each part that's been found starts where the ones before it end.
    invariant @has_parts(parts, part_size)

    // This part's whole blocks follow the earlier ones, and the array can't be read without it.
    proof {
      prove (number + 1) * part_size <= count
      prove number * part_size == block_size * (number * part_blocks)
      format.blocks_in_turn(@input, @at, number * part_size, part_size)
      format.blocks_in_turn(@input, @at, (number + 1) * part_size, count - (number + 1) * part_size)
    }

    parts.push(source)
    source.skip_full_blocks(part_blocks)
  }

  // The array is its full parts and then what's left.
  left = count - parts.size * part_size
  proof {
    prove count - left == block_size * (parts.size * part_blocks)
    format.blocks_in_turn(@input, @at, count - left, left)
    format.blocks_in_turn(@input, source.at, left / block_size * block_size, left % block_size)
  }

  parts.push(source)
  source.skip_full_blocks(left / block_size)
  source.check_last_block(left % block_size)
  parts
}

// Whether each reader is at the start of its part of the rest of the input.
spec fn Reader.has_parts(self, parts: [Reader], part_size: Int) -> Bool {
  every k, part in parts { part.is_after(self, k * part_size) }
}

// Decodes the parts that `find_parts` found, on several threads.
fn Reader.read_parts<T: Word>(self, parts: [Reader], edit values: [T], part_blocks: Size) {
  require 1 <= part_blocks <= blocks_per_part
  require parts.size == values.size / (part_blocks * block_size) + 1
  proved require @rest(values.size) is not none and @has_parts(parts, part_blocks * block_size)
  claim @rest(values.size) == bits_of(values)

  part_size = part_blocks * block_size
  spec count = values.size
  spec whole = @rest(count) else []
  values.parallel_chunks(part_size, (start, edit part) => {
    invariant every i in 0..min(start, count) { values[i].to_bits() == whole[i] }

    proof {
      prove start == start / part_size * part_size
      prove start == block_size * (start / part_size * part_blocks)
      format.blocks_alone(@input, @at, count, start, start + part.size)
    }

    parts[start / part_size].read_checked_blocks(edit part)
  })
}
