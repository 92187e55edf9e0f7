// Reads parts of an encoded array, by decoding just the blocks that they're in.

must only panic explicitly

import ../intblocks { DecodeError, ReadError }  // Users can only export them from a pub module.
import ./fields { block_size }
import ./format
import ./reader { Reader }
import ./word { Word, bits_of }

// An array whose bytes have all been checked. It borrows them, so they can't change, and it keeps 8
// bytes for each block. Reading doesn't change it, so threads can share one.
pub type View<T: Word> { input: [u8], block_starts: List<Size>, pub readonly count: Size }
  where block_starts.size == count.ceil_div(block_size), block_starts.all(at => at <= input.size)
  claim format.read_as(@input, T.is_signed) is some(bits) and bits.size == @count
  claim format.varint_at(@input, 1) is some((_, at))
    and format.are_starts(@block_starts, 1, @input, at)

// The bits of each value that a whole decode gives.
pub spec fn View.bits(self) -> [u64] { format.read_as(@input, T.is_signed) else [] }

// Returns a view of the blocks that follow the preamble, which the source has just read.
pub fn of_rest<T: Word>(source: Reader, count: Size) -> View<T> fails DecodeError {
  proved require format.varint_at(source.input, 1) == (u64(count), Int(source.at))
  proved require source.rest(count) == format.read_as(source.input, T.is_signed)
  claim source.rest(count) == if succeeds { some(result.bits()) } else { none }

  block_starts = source.find_starts(count, stride: 1)
  View { input: source.input, block_starts, count }
}

pub fn View.value_at(self, position: Int) -> T fails ReadError {
  claim if 0 <= position < @count {
    succeeds and result.to_bits() == @bits()[position]
  } else {
    fails :bad_position(_)
  }

  if not (0 <= position < @count) { fail :bad_position(position) }
  var values = [T.from_bits(0); block_size]
  @read_block(position / block_size, edit values)
  values[position % block_size]
}

// Reads the values from `start` up to but not including `end` into the start of the buffer. If it
// fails, the buffer is untouched.
pub fn View.read_range(self, start: Int, end: Int, edit buffer: [T]) fails ReadError {
  claim if not (0 <= start <= end <= @count) {
    fails :bad_range
  } else if end - start > buffer.size {
    fails :buffer_too_small(_)
  } else {
    succeeds
  }

  claim if succeeds { bits_of(buffer[..end - start]) == @bits()[start..end] }
  claim if succeeds {
    identical(buffer[end - start..], (old buffer)[end - start..])
  }

  claim if fails { identical(buffer, old buffer) }

  if not (0 <= start <= end <= @count) { fail :bad_range }
  if end - start > buffer.size { fail :buffer_too_small(end - start) }
  @read_from(start, edit buffer[..end - start])
}

// Whole blocks are decoded straight into `values`, and only the two ends are copied.
fn View.read_from(self, start: Size, edit values: [T]) {
  require start + values.size <= @count
  claim bits_of(values) == @bits()[start..start + values.size]

  head_end = min(start.round_up(block_size) - start, values.size)
  tail_start = values.size - (values.size - head_end) % block_size
  if head_end > 0 { @read_inside_block(start, edit values[..head_end]) }
  if head_end < tail_start {
    @read_blocks((start + head_end) / block_size, edit values[head_end..tail_start])
  }

  if tail_start < values.size {
    @read_inside_block(start + tail_start, edit values[tail_start..])
  }
}

fn View.read_inside_block(self, start: Size, edit values: [T]) {
  require start < start + values.size <= @count, start % block_size + values.size <= block_size
  claim bits_of(values) == @bits()[start..start + values.size]

  var whole = [T.from_bits(0); block_size]
  @read_block(start / block_size, edit whole)
  values.copy_from(whole[start % block_size..][..values.size])
}

// Reads the value at each position into the start of the buffer. If it fails, the buffer is
// untouched. Any order will do, but a block is decoded each time that the positions move into it.
pub fn View.read_positions(self, positions: [Int], edit buffer: [T]) fails ReadError {
  claim if positions.any(position => not (0 <= position < @count)) {
    fails :bad_position(_)
  } else if positions.size > buffer.size {
    fails :buffer_too_small(_)
  } else {
    succeeds
  }

  claim if succeeds {
    every i, position in positions { buffer[i].to_bits() == @bits()[position] }
  }

  claim if succeeds {
    identical(buffer[positions.size..], (old buffer)[positions.size..])
  }

  claim if fails { identical(buffer, old buffer) }

  for position in positions {
    if not (0 <= position < @count) { fail :bad_position(position) }
  }

  if positions.size > buffer.size { fail :buffer_too_small(positions.size) }
  var cache = Cache<T>.new()
  for i, position in positions {
    invariant cache.is_of(self)

    buffer[i] = T.from_bits(@cached_bits(position, edit cache))
  }
}

// If the values never decrease, returns the first position from `start` on whose value is at least
// the target, or the count if there's none. Otherwise it may not be the first, but the value before
// it is still less than the target, unless it's the start.
pub fn View.search<T: Word + Ordered>(self, target: T, start: Int = 0) -> Size fails ReadError {
  claim if 0 <= start <= @count { succeeds } else { fails :bad_position(_) }
  claim if succeeds { start <= result <= @count }
  claim if succeeds { result == @count or T.from_bits(@bits()[result]) >= target }
  claim if succeeds { result == start or T.from_bits(@bits()[result - 1]) < target }

  if not (0 <= start <= @count) { fail :bad_position(start) }
  var cache = Cache<T>.new(), low: Size = start, high = @count
  while low < high {
    invariant cache.is_of(self)
    invariant start <= low <= high <= @count
    invariant high == @count or T.from_bits(@bits()[high]) >= target
    invariant low == start or T.from_bits(@bits()[low - 1]) < target

    middle = (low + high) / 2
    value = T.from_bits(@cached_bits(middle, edit cache))
    if value < target { low = middle + 1 } else { high = middle }
  }

  low
}

// The block that was decoded last. Each call has its own, so that the view never changes.
type Cache<T: Word> { number: Size?, values: [T; block_size] }

inline fn Cache.new() -> Cache<T> { Cache { number: none, values: [T.from_bits(0); block_size] } }

spec fn Cache.is_of(self, view: View<T>) -> Bool {
  if @number is some(number) { view.is_block(number, @values) } else { true }
}

// This returns bits and not a T because `stet add` proves `search` for any Word, and can't assume
// that values with the same bits are equal.
inline fn View.cached_bits(self, position: Size, edit cache: Cache<T>) -> u64 {
  require position < @count
  proved require cache.is_of(self)
  claim cache.is_of(self) and result == @bits()[position]

  number = position / block_size
  if cache.number != number {
    @read_block(number, edit cache.values)
    cache.number = number
  }

  cache.values[position % block_size].to_bits()
}

// Whether the values start with those of the block that has this number.
spec fn View.is_block(self, number: Size, values: [T; block_size]) -> Bool {
  every position in block_size * number..min(block_size * (number + 1), @bits().size) {
    values[position % block_size].to_bits() == @bits()[position]
  }
}

// Decodes one block into the start of `values`.
fn View.read_block(self, number: Size, edit values: [T; block_size]) {
  require number < @block_starts.size
  claim @is_block(number, values)

  @read_blocks(number, edit values[..min(block_size, @count - block_size * number)])
}

// Decodes as many whole blocks as there's room for, from the one that's numbered `first` on.
fn View.read_blocks(self, first: Size, edit values: [T]) {
  spec end = block_size * first + values.size

  require first < @block_starts.size
  proved require end == @count or (end < @count and values.size % block_size == 0)
  claim bits_of(values) == @bits()[block_size * first..end]

  proof if format.varint_at(@input, 1) is some((_, at)) {
    format.blocks_alone(@input, at, @count, block_size * first, end)
  }

  Reader.new(@input, @block_starts[first]).read_without_failing(edit values)
}
