// Says how one block is stored, and what that costs. FORMAT.md has the order of its bytes.

must not panic

import leb128
import ./fields { Count, Width, block_size, packed_size }
import ./forms { Form }

pub type Length = Int where 1 <= it <= block_size

// The bytes in the smallest block, which is a constant near 0.
pub const min_size = 2

// A line's header is the longest, with two varints and five single bytes.
const max_header_size = 2 * leb128.max_size + 5

// No block is larger, since each value has at most a code of 8 bytes, and a patch of 8 with a byte
// for its position.
pub const max_size = max_header_size + (8 + 8 + 1) * block_size

// Each item is stored as its distance from the base. One that doesn't fit in the width keeps its
// low bits with the others, and has a patch for the rest.
pub data Block {
  form: Form,
  count: Length,
  base: u64,
  width: Width = 0,
  patch_count: u8 = 0,
  patch_width: Width = 0,
}
  where form is not :constant or (width == 0 and patch_count == 0),
    (patch_count == 0) == (patch_width == 0) and width + patch_width <= 64

// Returns the bytes that the block takes in all.
pub fn Block.size(self) -> Size {
  @header_size() + packed_size(@count, @width) + @patches_size()
}

// No block of this width takes fewer bytes, if it isn't constant and its patches are at least this
// many and this wide.
pub fn least_size(count: Length, width: Width, patch_count: Count, patch_width: Width) -> Size {
  4 + packed_size(count, width) + patch_count + packed_size(patch_count, patch_width)
}

// Each patch has a byte for its position.
pub fn Block.patches_size(self) -> Size { @patch_count + packed_size(@patch_count, @patch_width) }

pub fn Block.header_size(self) -> Size {
  1 + signed_size(@base) + match @form {
    :constant => 0
    :offsets => @widths_size()
    :differences(first) => signed_size(first) + @widths_size()
    :line(slope) => signed_size(slope.whole) + 1 + @widths_size()
  }
}

// The width and the number of patches take a byte each, and so does the patches' width, if any.
fn Block.widths_size(self) -> Size {
  if @patch_count == 0 { 2 } else { 3 }
}

// Returns the bits of a distance that are beyond the width, or 0 if it fits. They're read as a
// signed number, so that an outlier below the base costs as little as one above it.
pub inline fn to_patch(distance: u64, width: Width) -> u64 {
  if width == 64 { 0 } else { leb128.zigzag(Int.wrap(distance) >> width) }
}

// Returns what a patch adds to the low bits of its distance.
pub inline fn from_patch(patch: u64, width: Width) -> u64 {
  require width < 64

  from_zigzag(patch) <<% width
}

// Returns the bytes that a number takes in LEB128.
pub fn varint_size(number: u64) -> Size { (max(number.bit_width(), 1) + 6) / 7 }

fn signed_size(bits: u64) -> Size { varint_size(to_zigzag(bits)) }

// Reads the bits as a signed number, and returns a code that's small if that's near 0.
pub inline fn to_zigzag(bits: u64) -> u64 { leb128.zigzag(Int.wrap(bits)) }

pub inline fn from_zigzag(code: u64) -> u64 { u64.wrap(leb128.from_zigzag(code)) }
