// Reads a run of fields a row at a time. Eight fields fill a whole number of bytes, so every row of
// a run is unpacked by the same shuffle of bytes and the same shifts.

must not panic

import ./fields { Width }
import ./format
import ./rows { Row, RowNumber, row_size }

// The bytes that are loaded for each row.
const window_size = 64

// For each field of a row, the 8 bytes that start with its lowest bit, and where that bit is.
type Layout { picks: [u8; window_size], shifts: Row, mask: u64 }

const layouts: List<Layout> = List.filled_by(65, width => {
  var layout = Layout {
    picks: [0; window_size],
    shifts: [0; row_size],
    mask: fields.largest(width),
  }

  for k in 0..window_size { layout.picks[k] = u8(k / 8 * width / 8 + k % 8) }
  for k in 0..row_size { layout.shifts[k] = u64(k * width % 8) }
  layout
})

// A field of 59, 61, 62 or 63 bits can be spread over 9 bytes.
pub inline fn can_read(input: [u8], width: Width) -> Bool {
  input.size >= window_size and (width <= 58 or width % 4 == 0)
}

// Returns a row of the run that begins at `start`. Fields past the end of the input are arbitrary.
pub inline fn row(input: [u8], start: Size, width: Width, number: RowNumber) -> Row {
  require can_read(input, width)
  claim every k in 0..row_size {
    if (row_size * number + k + 1) * width <= 8 * (input.size - start) {
      result[k] == format.number(
        format.bits_of_bytes(input),
        8 * start + (row_size * number + k) * width,
        width,
      )
    }
  }

  // Near the end of the input, the window stays where it is and the picks move instead.
  at = start + number * width
  from = min(at, input.size - window_size)
  layout = layouts[width]
  var window = [u8(0); window_size], picked = [u8(0); window_size], codes = [u64(0); row_size]
  for k in 0..window_size { window[k] = input[from + k] }
  for k in 0..window_size {
    picked[k] = window[(layout.picks[k] +% u8.wrap(at - from)) & 63]
  }

  proof layout_of(width)

  for k in 0..row_size {
    codes[k] = (picked.load_le64(8 * k) >> Int(layout.shifts[k] & 7)) & layout.mask
  }

  prove every k in 0..row_size {
    codes[k] == (picked.load_le64(8 * k) >> (k * width % 8)) & fields.largest(width)
  }

  prove every k in 0..row_size {
    if (k + 1) * width <= 8 * (input.size - at) {
      codes[k] == format.number(format.bits_of_bytes(input), 8 * at + k * width, width)
    }
  } by {
    picked_field(input, at, from, width, picked, k)
  }

  codes
}

proof fn layout_of(width: Width) {
  claim layouts[width].mask == fields.largest(width)
  claim every k in 0..window_size { layouts[width].picks[k] == k / 8 * width / 8 + k % 8 }
  claim every k in 0..row_size { layouts[width].shifts[k] == k * width % 8 }
}

// The bytes that were picked for a field have all of its bits, if it's inside the input.
proof fn picked_field(input: [u8], at: Size, from: Size, width: Width, picked: [u8], k: Int) {
  require can_read(input, width),
    from == min(at, input.size - window_size),
    picked.size == window_size
  require 0 <= k < row_size, (k + 1) * width <= 8 * (input.size - at)
  require every j in 0..window_size {
    if at + j / 8 * width / 8 + j % 8 < min(input.size, from + window_size) {
      picked[j] == input[at + j / 8 * width / 8 + j % 8]
    }
  }

  spec shift = k * width % 8
  spec size = (shift + width + 7) / 8
  claim (picked.load_le64(8 * k) >> shift) & fields.largest(width)
    == format.number(format.bits_of_bytes(input), 8 * at + k * width, width)

  format.loaded_word(picked, 8 * k)
  format.part_of_number(format.bits_of_bytes(picked), 64 * k, 64, shift, width)
  format.number_in_same_bytes(picked, 8 * k, input, at + k * width / 8, size, shift, width)
}
