// Reads parts of an encoded array, by decoding just the blocks that they're in.

must only panic explicitly

import ./fields { block_size }
import ./format
import ./reader { DecodeError, Reader }
import ./word { Word }

// An array whose bytes have all been checked. It borrows them, so they can't change, and it keeps 8
// bytes for each block. Reading doesn't change it, so threads can share one.
pub type View<T: Word> { input: [u8], block_starts: List<Size>, pub readonly count: Size }
  where block_starts.size == count.ceil_div(block_size)
  claim format.decoded(@input, T.is_signed) is some(bits) and bits.size == @count
  claim format.varint_at(@input, 1) is some((_, at))
    and format.are_starts(@block_starts, @input, at)

// The bits of each value that a whole decode gives.
pub spec fn View.bits(self) -> [u64] { format.decoded(@input, T.is_signed) else [] }

// Returns a view of the blocks that follow the preamble, which the source has just read.
pub fn of_rest<T: Word>(take source: Reader, count: Size) -> View<T> fails DecodeError {
  block_starts = source.find_blocks(count)
  View { input: source.input, block_starts, count }
}
