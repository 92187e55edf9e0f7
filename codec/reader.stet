// Reads blocks from bytes that may be damaged.

must not panic

import leb128
import ./block { Block, Form, Length, from_zigzag }
import ./fields { Width, block_size, packed_size }
import ./lanes
import ./word { Word }

// A number in a case is the offset in the input of the part that's wrong.
pub type DecodeError = truncated(Size) | malformed(Size)

DecodeError is Shown {
  fn text(self) -> Text {
    match self {
      :truncated(offset) => "the input ends inside the part that starts at byte {offset}"
      :malformed(offset) => "the part that starts at byte {offset} can't be right"
    }
  }
}

pub type Reader { input: [u8], at: Size } where at <= input.size

pub fn Reader.new(input: [u8]) -> Reader { Reader { input, at: 0 } }

// Decodes the next block, which has as many values as there's room for.
pub fn Reader.read_block<T: Word>(edit self, edit values: [T]) fails DecodeError {
  require 1 <= values.size <= block_size

  block = @read_header(values.size)
  packed = @advance(packed_size(block.count, block.width))
  lanes.unpack(packed, block.width, block.base, edit values)
}

inline fn Reader.read_header(edit self, count: Length) -> Block fails DecodeError {
  start = @at
  form: Form = match @read_byte() {
    0 => :constant
    1 => :offsets
    else => fail :malformed(start)
  }

  base = from_zigzag(@read_varint())
  if form is :constant { return Block { form, count, base } }

  width = Width.of(@read_byte()) else fail :malformed(start)
  Block { form, count, base, width }
}

inline fn Reader.read_byte(edit self) -> u8 fails DecodeError { @advance(1)[0] }

inline fn Reader.read_varint(edit self) -> u64 fails DecodeError {
  var end: Int = @at
  number = leb128.read(@input, edit end) else {
    // It takes all of max_size bytes to make a number that's too large.
    if @input.size - @at < leb128.max_size { fail :truncated(@at) }
    fail :malformed(@at)
  }

  @at = end
  number
}

// Moves past a part of the input. Returns all the bytes from that part on, since a field can be
// read with a single load if there's room after it.
inline fn Reader.advance(edit self, size: Size) -> [u8] fails DecodeError {
  rest = @input[@at..]
  if size > rest.size { fail :truncated(@at) }
  @at += size
  rest
}
