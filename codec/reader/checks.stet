// Checks an array without keeping its values: that its blocks are sound, and that they fit a type.

part of reader

// The format has no index, so this goes through the headers in the rest of the input, and returns
// where every `stride`th block starts. It fails wherever `read_to_end` would, and in the same way.
pub inline fn Reader.find_starts(self, count: Size, stride: Size) -> List<Size> fails DecodeError {
  require stride >= 1
  claim succeeds == (@rest(count) is not none)
  claim if succeeds { result.size == count.ceil_div(block_size).ceil_div(stride) }
  claim if succeeds { result.all(start => start <= @input.size) }
  claim if succeeds { format.are_starts(result, stride, @input, @at) }

  full_count = count / block_size
  (stride_count, left) = (full_count / stride, full_count % stride)
  var starts = List<Size>.filled(count.ceil_div(block_size).ceil_div(stride), 0), source = copy self
  for number in 0..stride_count {
    invariant source.is_after(self, block_size * (stride * number))
    invariant format.are_starts(starts[..number], stride, @input, @at)

    // This proves the `where` on View without the help of claims, as a user's release requires.
    invariant starts.all(start => start <= @input.size)

    proof format.next_blocks(
      @input,
      @at,
      count,
      block_size * (stride * number),
      block_size * stride,
    )
    starts[number] = source.at
    source.skip_full_blocks(stride)
  }

  // The array is its whole strides, then any more full blocks, and then any short one.
  proof {
    format.next_blocks(@input, @at, count, block_size * (stride * stride_count), block_size * left)
    format.blocks_in_turn(@input, @at, block_size * full_count, count % block_size)
  }

  if stride_count < starts.size { starts[stride_count] = source.at }
  if left > 0 { source.skip_full_blocks(left) }
  source.check_last_block(count % block_size)
  starts
}

// Whether this is where the other reader would be after reading this many values.
spec fn Reader.is_after(self, other: Reader, count: Int) -> Bool {
  count >= 0
    and @input == other.input
    and format.blocks_at(@input, other.at, count) is some((_, end))
    and end == @at
}

// Fails wherever `read_full_blocks` would, and in the same way.
simd fn Reader.skip_full_blocks(edit self, count: Size) fails DecodeError {
  claim @input == old @input
  claim if succeeds {
    @is_after(old self, block_size * count)
  } else {
    format.blocks_at(@input, old @at, block_size * count) is none
  }

  var source = copy self
  for number in 0..count {
    invariant source.is_after(self, block_size * number)

    proof format.one_block(@input, source.at, block_size)
    proof format.next_blocks(@input, @at, block_size * count, block_size * number, block_size)
    start = source.at
    block = source.read_header(block_size)
    _ = source.advance(packed_size(block_size, block.width))
    _ = source.advance(block.patches_size())

    // Neighboring blocks tend to be about the same size, so this is near a later header.
    guess = source.at + 6 * (source.at - start)
    for line in -1..=1 { source.input.prefetch(guess + 64 * line) }
  }

  @at = source.at
}

// Checks what follows the full blocks. A short block can't be skipped, since it may have a patch
// beyond its end.
inline fn Reader.check_last_block(edit self, count: Size) fails DecodeError {
  require count < block_size
  claim succeeds == ((old self).rest(count) is not none)

  var values = [u64(0); block_size]
  @read_to_end(edit values[..count])
}

// Fails wherever `read_to_end` would, and in the same way. Only after that does it fail for a value
// that one of the types can't hold.
pub fn Reader.check_fit(self, count: Size) fails DecodeError {
  claim if @rest(count) is some(values) {
    if format.fit_both_types(values) { succeeds } else { fails :wrong_type }
  } else {
    fails
  }

  var source = copy self
  fits = source.next_blocks_fit(count)
  if source.at < @input.size { fail :trailing_bytes(source.at) }
  if not fits { fail :wrong_type }
}

// Decodes this many values without keeping them, and returns whether both types can hold them all.
simd fn Reader.next_blocks_fit(edit self, count: Size) -> Bool fails DecodeError {
  claim @input == old @input
  claim if format.blocks_at(@input, old @at, count) is some((found, end)) {
    succeeds and end == @at and result == format.fit_both_types(found)
  } else {
    fails
  }

  simd512.enable()
  var values = [u64(0); block_size], fits = true
  for number in 0..count.ceil_div(block_size) {
    invariant format.blocks_at(@input, old @at, min(block_size * number, count))
        is some((found, end))
      and end == @at
      and fits == format.fit_both_types(found)

    size = min(block_size, count - block_size * number)
    proof format.next_blocks(@input, old @at, count, block_size * number, size)
    @read_next(edit values[..size])
    if has_top_bit(values[..size]) { fits = false }
  }

  fits
}

// There's no early return, so that the loop can use vectors.
inline fn has_top_bit(values: [u64]) -> Bool {
  claim result == not format.fit_both_types(values)

  var all_bits = u64(0)
  for bits in values { all_bits |= bits }

  all_bits >= u64(1) << 63
}
