// Reads a run of fields a row at a time. Eight fields fill a whole number of bytes, so every row of
// a run is unpacked by the same shuffle of bytes and the same shifts.

must not panic

import ./fields { Width }
import ./rows { Row, RowNumber, row_size }

// The bytes that are loaded for each row.
const window_size = 64

// For each field of a row, the 8 bytes that start with its lowest bit, and where that bit is.
type Layout { picks: [u8; window_size], shifts: Row, mask: u64 }

const layouts: List<Layout> = List.filled_by(65, width => {
  var layout = Layout {
    picks: [0; window_size],
    shifts: [0; row_size],
    mask: fields.largest(width),
  }

  for k in 0..window_size { layout.picks[k] = u8(k / 8 * width / 8 + k % 8) }
  for k in 0..row_size { layout.shifts[k] = u64(k * width % 8) }
  layout
})

// A field of 59, 61, 62 or 63 bits can be spread over 9 bytes.
pub inline fn can_read(input: [u8], width: Width) -> Bool {
  input.size >= window_size and (width <= 58 or width % 4 == 0)
}

// Returns a row of the run that begins at `start`. Fields past the end of the input are arbitrary.
pub inline fn row(input: [u8], start: Size, width: Width, number: RowNumber) -> Row {
  require can_read(input, width)

  // Near the end of the input, the window stays where it is and the picks move instead.
  at = start + number * width
  from = min(at, input.size - window_size)
  layout = layouts[width]
  var window = [u8(0); window_size], picked = [u8(0); window_size], codes = [u64(0); row_size]
  for k in 0..window_size { window[k] = input[from + k] }
  for k in 0..window_size {
    picked[k] = window[(layout.picks[k] +% u8.wrap(at - from)) & 63]
  }

  for k in 0..row_size {
    codes[k] = (picked.load_le64(8 * k) >> Int(layout.shifts[k] & 7)) & layout.mask
  }

  codes
}
