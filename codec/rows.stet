// Moves values in rows of eight, which fill a cache line, and a vector on the widest processors.

must not panic

import lanes
import ./fields { block_size }
import ./word { Word }

pub const row_size = 8
pub const row_count = block_size / row_size

pub type Row = [u64; row_size]
pub type RowNumber = Int where 0 <= it < row_count

// The values in 4 KB.
const page_size = 512

pub inline fn load<T: Word>(values: [T], number: RowNumber) -> Row {
  require row_size * (number + 1) <= values.size
  claim every k in 0..row_size { result[k] == values[row_size * number + k].to_bits() }

  var row = [u64(0); row_size]
  for k in 0..row_size { row[k] = values[row_size * number + k].to_bits() }
  row
}

pub inline fn store<T: Word>(row: Row, number: RowNumber, edit values: [T]) {
  require row_size * (number + 1) <= values.size
  claim every i in 0..values.size {
    values[i].to_bits()
      == if i / row_size == number { row[i % row_size] } else { (old values)[i].to_bits() }
  }

  for k in 0..row_size { values[row_size * number + k] = T.from_bits(row[k]) }
}

// Fetches half a block's worth of the values ahead into the cache, since a large array takes twice
// as long if each store has to wait for its own line. The processor's own prefetching works on each
// page of 4 KB separately, so going through four pages side by side keeps more lines on their way.
pub inline fn fetch_ahead<T: Word>(values: [T], block_number: Size, half: Int) {
  require 0 <= half <= 1, block_number <= values.size / block_size

  group_size = 4 * page_size
  start =
    (block_number / 8 + 1) * group_size + block_number % 8 * 8 * row_size + half * 4 * row_size
  if start + 3 * page_size >= values.size { return }
  for line in 0..4 {
    for page in 0..4 { values.prefetch(start + page * page_size + line * row_size) }
  }
}

// Sets the values from each row in turn, and drops what doesn't fit of the last.
pub inline fn fill<T: Word>(edit values: [T], row_at: fn(Int) -> Row) {
  require 1 <= values.size <= block_size

  last = (values.size - 1) / row_size
  for number in 0..last { store(row_at(number), number, edit values) }
  store_last(row_at(last), last, edit values)
}

inline fn store_last<T: Word>(row: Row, number: RowNumber, edit values: [T]) {
  require row_size * number < values.size <= row_size * (number + 1)
  claim every i in 0..values.size {
    values[i].to_bits()
      == if i / row_size == number { row[i % row_size] } else { (old values)[i].to_bits() }
  }

  var typed = [T.from_bits(0); row_size]
  for k in 0..row_size { typed[k] = T.from_bits(row[k]) }
  lanes.store_partial(
    edit values,
    row_size * number,
    values.size - row_size * number,
    typed,
    T.from_bits(0),
  )
}

pub inline fn add(a: Row, b: Row) -> Row {
  claim every k in 0..row_size { result[k] == a[k] +% b[k] }

  var sums = [u64(0); row_size]
  for k in 0..row_size { sums[k] = a[k] +% b[k] }
  sums
}

// Fetches the block after this one into the cache.
pub inline fn fetch_next_block<T: Word>(values: [T]) {
  if values.size < block_size { return }
  for number in 0..row_count { values.prefetch(block_size + row_size * number) }
}
