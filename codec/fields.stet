// Packs numbers of any one width end to end, lowest bit first.

must not panic

import ./format

// A position in a block has to fit in a byte.
pub const block_size = 256

pub type Count = Int where 0 <= it <= block_size
pub type Width = Int where 0 <= it <= 64

// Returns the largest number that fits in the width, which is also the mask for its bits.
pub inline fn largest(width: Width) -> u64 {
  if width == 0 { 0 } else { u64.max_value() >> (64 - width) }
}

pub fn packed_size(count: Count, width: Width) -> Size { (count * width + 7) / 8 }

// Fills the output with the low bits of each number, and pads the last byte with zeros.
pub simd fn pack(numbers: [u64], width: Width, edit output: [u8]) {
  require numbers.size <= block_size, output.size == packed_size(numbers.size, width)
  claim output == format.run(numbers, width)

  if width == 0 { return }

  mask = largest(width)
  var pending = u64(0), pending_bits = 0, at: Size = 0
  for i, number in numbers {
    invariant 8 * at + pending_bits == i * width
    invariant pending == format.number(format.bits_of_numbers(numbers, width), 8 * at, pending_bits)
    invariant every k in 0..at { output[k] == format.run(numbers, width)[k] }

    proof format.packing_step(numbers, i, width, 8 * at, pending_bits)
    field = number & mask
    pending |= field <<% pending_bits
    if pending_bits + width < 64 {
      pending_bits += width
    } else {
      proof format.bytes_of_word(numbers, width, at, 64)
      output.store_le64(at, pending)
      at += 8

      // This takes two shifts, since the total may be 64.
      pending = (field >> 1) >> (63 - pending_bits)
      pending_bits = pending_bits + width - 64
    }
  }

  proof format.bytes_of_word(numbers, width, at, pending_bits)
  output[at..].copy_from(pending.le_bytes()[..(pending_bits + 7) / 8])
}

// Returns the number at the index. It's quickest if `packed` goes on for 8 bytes past that number.
pub inline fn get(packed: [u8], index: Count, width: Width) -> u64 {
  require (index + 1) * width <= 8 * packed.size
  claim result == format.field(packed, index, width)

  at = index * width / 8
  shift = index * width % 8
  proof {
    format.word_of_bytes(packed[at..].load_le64_padded(), packed, at)
    format.field_in_words(format.bits_of_bytes(packed), 8 * at, shift, width, 8)
    if shift + width > 64 { format.byte_is_number(packed, at + 8) }
  }

  var field = packed[at..].load_le64_padded() >> shift
  if shift + width > 64 { field |= u64(packed[at + 8]) <<% (64 - shift) }
  field & largest(width)
}
