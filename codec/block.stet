// Says how one block is stored, and what that costs. FORMAT.md has the order of its bytes.

must not panic

import leb128
import ./fields { Width, block_size, packed_size }

pub type Length = Int where 1 <= it <= block_size

// The bytes in the smallest block, which is a constant near 0.
pub const min_size = 2

// How a block's values are turned into items, which are then stored as distances from its base.
pub type Form =
  | constant  // Every value is the base.
  | offsets   // The items are the values.

pub data Block { form: Form, count: Length, base: u64, width: Width = 0 }
  where form is not :constant or width == 0

// Returns the bytes that the block takes in all.
pub fn Block.size(self) -> Size { @header_size() + packed_size(@count, @width) }

fn Block.header_size(self) -> Size {
  1 + signed_size(@base) + match @form {
    :constant => 0
    :offsets => 1
  }
}

// Returns the bytes that a number takes in LEB128.
pub fn varint_size(number: u64) -> Size { (max(number.bit_width(), 1) + 6) / 7 }

fn signed_size(bits: u64) -> Size { varint_size(to_zigzag(bits)) }

// Reads the bits as a signed number, and returns a code that's small if that's near 0.
pub inline fn to_zigzag(bits: u64) -> u64 { leb128.zigzag(Int.wrap(bits)) }

pub inline fn from_zigzag(code: u64) -> u64 { u64.wrap(leb128.from_zigzag(code)) }
