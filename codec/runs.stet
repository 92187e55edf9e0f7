// Reads a run of fields a row at a time. Eight fields fill a whole number of bytes, so every row of
// a run is unpacked by the same shuffle of bytes and the same shifts.

must not panic

import ./fields { Width }
import ./format
import ./rows { Row, RowNumber, row_size }

// The bytes that are loaded for each row.
pub const window_size = 64

// For each field of a row, the 8 bytes that start with its lowest bit, and where that bit is.
type Layout { picks: [u8; window_size], shifts: Row, mask: u64 }

const layouts: List<Layout> = List.filled_by(65, width => {
  var layout = Layout {
    picks: [0; window_size],
    shifts: [0; row_size],
    mask: fields.largest(width),
  }

  for k in 0..window_size { layout.picks[k] = u8(k / 8 * width / 8 + k % 8) }
  for k in 0..row_size { layout.shifts[k] = u64(k * width % 8) }
  layout
})

pub inline fn can_read(input: [u8]) -> Bool { input.size >= window_size }

// Returns a row of the run that begins at `start`. Fields past the end of the input are arbitrary.
pub inline fn row(input: [u8], start: Size, width: Width, number: RowNumber) -> Row {
  require can_read(input)
  claim every k in 0..row_size {
    if (row_size * number + k + 1) * width <= 8 * (input.size - start) {
      result[k] == format.number(
        format.bits_of_bytes(input),
        8 * start + (row_size * number + k) * width,
        width,
      )
    }
  }

  // Near the end of the input, the window stays where it is and the picks move instead.
  at = start + number * width
  from = min(at, input.size - window_size)
  layout = layouts[width]
  var window = [u8(0); window_size], picked = [u8(0); window_size], codes = [u64(0); row_size]
  for k in 0..window_size { window[k] = input[from + k] }
  for k in 0..window_size {
    picked[k] = window[(layout.picks[k] +% u8.wrap(at - from)) & 63]
  }

  proof layout_of(width)

  for k in 0..row_size {
    codes[k] = picked.load_le64(8 * k) >> Int(layout.shifts[k] & 7)
  }

  // A wide field can be spread over 9 bytes, and then its last is the next field's first.
  if width > 58 {
    for k in 0..row_size { codes[k] |= overhang(picked, k, Int(layout.shifts[k] & 7)) }
  }

  for k in 0..row_size { codes[k] &= layout.mask }

  prove every k in 0..row_size { codes[k] == picked_code(picked, width, k) }
  prove every k in 0..row_size {
    if (k + 1) * width <= 8 * (input.size - at) {
      codes[k] == format.number(format.bits_of_bytes(input), 8 * at + k * width, width)
    }
  } by {
    picked_field(input, at, from, width, picked, k)
  }

  codes
}

// Returns the next field's word, moved up to where this field's ends once it has been shifted down.
inline fn overhang(picked: [u8], k: Int, shift: Int) -> u64 {
  require picked.size == window_size, 0 <= k < row_size, 0 <= shift < 8

  // This takes two shifts, since the total may be 64.
  (picked.load_le64(8 * ((k + 1) % row_size)) <<% 1) <<% (63 - shift)
}

spec fn picked_code(picked: [u8], width: Width, k: Int) -> u64 {
  require picked.size == window_size, 0 <= k < row_size

  low = picked.load_le64(8 * k) >> (k * width % 8)
  (if width > 58 { low | overhang(picked, k, k * width % 8) } else { low }) & fields.largest(width)
}

proof fn layout_of(width: Width) {
  claim layouts[width].mask == fields.largest(width)
  claim every k in 0..window_size { layouts[width].picks[k] == k / 8 * width / 8 + k % 8 }
  claim every k in 0..row_size { layouts[width].shifts[k] == k * width % 8 }
}

// The bytes that were picked for a field have all of its bits, if it's inside the input.
proof fn picked_field(input: [u8], at: Size, from: Size, width: Width, picked: [u8], k: Int) {
  require can_read(input), from == min(at, input.size - window_size), picked.size == window_size
  require 0 <= k < row_size, (k + 1) * width <= 8 * (input.size - at)
  require every j in 0..window_size {
    if at + j / 8 * width / 8 + j % 8 < min(input.size, from + window_size) {
      picked[j] == input[at + j / 8 * width / 8 + j % 8]
    }
  }

  spec shift = k * width % 8
  claim picked_code(picked, width, k)
    == format.number(format.bits_of_bytes(input), 8 * at + k * width, width)

  spec (first, bits) = (at + k * width / 8, format.bits_of_bytes(picked))
  spec (word, next) = (picked.load_le64(8 * k), picked.load_le64(8 * ((k + 1) % row_size)))
  format.loaded_word(picked, 8 * k)
  only_a_byte_overhangs(word >> shift, next, shift, width)
  if shift + width <= 64 {
    format.part_of_number(bits, 64 * k, 64, shift, width)
    format.number_in_same_bytes(picked, 8 * k, input, first, (shift + width + 7) / 8, shift, width)
  } else {
    nine_bytes(width, k)
    format.number_in_same_bytes(picked, 8 * k, input, first, 8, 0, 64)
    prove picked[8 * (k + 1)] == input[first + 8]
    format.byte_is_number(input, first + 8)
    format.field_in_words(format.bits_of_bytes(input), 8 * first, shift, width, 8)
  }
}

// A field that's spread over 9 bytes is wide, and ends in the byte where another of its row starts.
proof fn nine_bytes(width: Width, k: Int) {
  require k is 0 | 1 | 2 | 3 | 4 | 5 | 6 | 7, k * width % 8 + width > 64
  claim width > 58 and k < 7 and (k + 1) * width / 8 == k * width / 8 + 8
  claim k * width / 8 + 8 < window_size
}

proof fn only_a_byte_overhangs(low: u64, next: u64, shift: Int, width: Width) {
  require 0 <= shift < 8

  spec needed = if shift + width > 64 { u64(u8.wrap(next)) <<% (64 - shift) } else { u64(0) }
  claim (low | ((next <<% 1) <<% (63 - shift))) & fields.largest(width)
    == (low | needed) & fields.largest(width) by bits
}
