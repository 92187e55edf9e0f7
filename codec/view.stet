// Reads parts of an encoded array, by decoding just the blocks that they're in.

must only panic explicitly

import ./fields { block_size }
import ./format
import ./reader { DecodeError, Reader }
import ./word { Word, bits_of }

pub type ReadError = bad_position(Int)

ReadError is Shown {
  fn text(self) -> Text {
    match self {
      :bad_position(position) => "position {position} is outside the array"
    }
  }
}

// An array whose bytes have all been checked. It borrows them, so they can't change, and it keeps 8
// bytes for each block. Reading doesn't change it, so threads can share one.
pub type View<T: Word> { input: [u8], block_starts: List<Size>, pub readonly count: Size }
  where block_starts.size == count.ceil_div(block_size), block_starts.all(at => at <= input.size)
  claim format.decoded(@input, T.is_signed) is some(bits) and bits.size == @count
  claim format.varint_at(@input, 1) is some((_, at))
    and format.are_starts(@block_starts, @input, at)

// The bits of each value that a whole decode gives.
pub spec fn View.bits(self) -> [u64] { format.decoded(@input, T.is_signed) else [] }

// Returns a view of the blocks that follow the preamble, which the source has just read.
pub fn of_rest<T: Word>(take source: Reader, count: Size) -> View<T> fails DecodeError {
  block_starts = source.find_blocks(count)
  View { input: source.input, block_starts, count }
}

pub fn View.value_at(self, position: Int) -> T fails ReadError {
  claim if 0 <= position < @count {
    succeeds and result.to_bits() == @bits()[position]
  } else {
    fails :bad_position(_)
  }

  if not (0 <= position < @count) { fail :bad_position(position) }
  var values = [T.from_bits(0); block_size]
  @read_block(position / block_size, edit values)
  values[position % block_size]
}

// Decodes one block into the start of `values`.
fn View.read_block(self, number: Size, edit values: [T; block_size]) {
  require number < @block_starts.size
  claim every i in 0..min(block_size, @count - block_size * number) {
    values[i].to_bits() == @bits()[block_size * number + i]
  }

  @read_blocks(number, edit values[..min(block_size, @count - block_size * number)])
}

// Decodes as many whole blocks as there's room for, from the one that's numbered `first` on.
fn View.read_blocks(self, first: Size, edit values: [T]) {
  spec end = block_size * first + values.size

  require first < @block_starts.size
  proved require end == @count or (end < @count and values.size % block_size == 0)
  claim bits_of(values) == @bits()[block_size * first..end]

  Reader.new(@input, @block_starts[first]).read_checked_blocks(edit values)
}
