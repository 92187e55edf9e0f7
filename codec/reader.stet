// Reads an array from bytes that may be damaged. This file keeps the place in them, and each part
// does one job from there.

must only panic explicitly

part reader/headers, reader/blocks, reader/checks, reader/threads

import leb128
import cpu/simd
import cpu/simd512
import ../intblocks { DecodeError }  // Users can only export a failure from a pub module.
import ./block { Block, Length, from_zigzag }
import ./fields { Width, block_size, packed_size }
import ./format
import ./forms { Form, Slope }
import ./lanes
import ./patches
import ./rows { Row, RowNumber, row_size }
import ./runs
import ./word { Word, bits_of }

pub type Reader { pub readonly input: [u8], pub readonly at: Size } where at <= input.size

pub fn Reader.new(input: [u8], at: Size = 0) -> Reader {
  require at <= input.size

  Reader { input, at }
}

// The values that the rest of the input has, if it's exactly the blocks for this many.
pub spec fn Reader.rest(self, count: Int) -> [u64]? {
  require count >= 0

  (values, end) = try format.blocks_at(@input, @at, count)
  if end == @input.size { values } else { none }
}

// Moves past a part of the input. Returns all the bytes from that part on, since a field can be
// read with a single load if there's room after it.
inline fn Reader.advance(edit self, size: Size) -> [u8] fails DecodeError {
  rest = @input[@at..]
  if size > rest.size { fail :truncated(@at) }
  @at += size
  rest
}
