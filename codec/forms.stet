// The ways of turning a block's values into items that lie close together, and back again.

must not panic

part proofs/sums

import cpu/simd512
import ./fields { block_size }
import ./format
import ./rows { Row, RowNumber, row_count, row_size }
import ./word { Word, bits_of }

pub type Form =
  | constant          // Every value is the base.
  | offsets           // The items are the values.
  | differences(u64)  // Each item is a value less the one before it. This has the first value.
  | line(Slope)       // Each item is a value less the height of a line that starts at 0.

// How far a line rises with each value. The fraction is in 256ths, and without one a line could be
// out by 128 at the end of a block.
pub data Slope { whole: u64, fraction: u8 }

// Returns how much higher the line is `run` places after the position.
pub inline fn Slope.rise(self, position: u8, run: u8) -> u64 {
  claim result == format.height(self, position + run) -% format.height(self, position)

  left_over = (u64(@fraction) * u64(position)) & 255
  @whole *% u64(run) +% ((left_over + u64(@fraction) * u64(run)) >> 8)
}

// Returns how many values at the start of a block are in its header, and so have no item.
pub fn Form.skipped(self) -> Size {
  claim result <= 1

  if self is :differences(_) { 1 } else { 0 }
}

// Sets each value's item, less the base, and leaves the places of those that are skipped as they
// were.
pub inline fn to_items<T: Word>(form: Form, values: [T], base: u64, edit items: [u64]) {
  require items.size == values.size, 1 <= values.size <= block_size
  claim every i in 0..items.size {
    items[i]
      == if i < form.skipped() {
        (old items)[i]
      } else {
        format.item(form, bits_of(values), i) -% base
      }
  }

  match form {
    :constant | :offsets => for i, value in values { items[i] = value.to_bits() -% base }
    :differences(_) => for i in 1..values.size {
      items[i] = values[i].to_bits() -% values[i - 1].to_bits() -% base
    }
    :line(slope) => {
      var heights = Heights.new(slope, base)
      rows.fill(edit items, number => {
        invariant heights.is_at(slope, base, number)
        invariant every i in 0..row_size * number { items[i] == base +% format.height(slope, i) }

        heights.next()
      })

      for i, value in values {
        invariant every j in 0..items.size {
          items[j]
            == if j < i {
              format.item(form, bits_of(values), j) -% base
            } else {
              base +% format.height(slope, j)
            }
        }

        items[i] = value.to_bits() -% items[i]
      }
    }
  }
}

// Whether the first `count` values are the ones that the form makes of the items.
pub spec fn has_values<T: Word>(values: [T], count: Int, form: Form, items: [u64]) -> Bool {
  count <= min(values.size, items.size)
    and every i in 0..count { values[i].to_bits() == format.value(form, items, i) }
}

spec fn is_row(row: Row, number: Int, form: Form, items: [u64]) -> Bool {
  0 <= number < items.size / row_size and every i in row_size * number..row_size * (number + 1) {
    row[i % row_size] == format.value(form, items, i)
  }
}

// Sets the values of a block of any length, given a way to get each row of its items.
pub inline fn write_values<T: Word>(form: Form, edit values: [T], items: fn(RowNumber) -> Row) {
  require 1 <= values.size <= block_size

  spec all_items = range_list(0, block_size).map(i => items(i / row_size)[i % row_size])
  claim every wanted: List<u64> {
    if wanted.size == values.size
        and every i in 0..values.size { items(i / row_size)[i % row_size] == wanted[i] } {
      has_values(values, values.size, form, wanted)
    }
  } by {
    prove every i in 0..values.size {
      format.value(form, all_items, i) == format.value(form, wanted, i)
    } by {
      format.same_items_give_same_value(form, all_items, wanted, i)
    }
  }

  match form {
    :constant | :offsets => rows.fill(edit values, number => {
      invariant has_values(values, row_size * number, form, all_items)

      items(number)
    })
    :differences(first) => {
      var sums = RunningSums.new(first, items(0)[0])
      rows.fill(edit values, number => {
        invariant has_values(values, row_size * number, form, all_items)
        invariant sums.is_at(first, all_items, number)

        proof sums_keep_up(sums, items(number), first, all_items, number)
        row = sums.next(items(number))
        prove is_row(row, number, form, all_items)
        row
      })

      prove has_values(values, values.size, form, all_items)
    }
    :line(slope) => {
      var heights = Heights.new(slope, 0)
      rows.fill(edit values, number => {
        invariant has_values(values, row_size * number, form, all_items)
        invariant heights.is_at(slope, 0, number)

        row = rows.add(items(number), heights.next())
        prove is_row(row, number, form, all_items)
        row
      })

      prove has_values(values, values.size, form, all_items)
    }
  }

  prove has_values(values, values.size, form, all_items)
}

// Replaces each item of a full block of differences with its value.
pub simd fn add_up<T: Word>(first: u64, edit items: [T]) {
  require items.size == block_size
  claim has_values(items, block_size, :differences(first), bits_of(old items))

  simd512.enable()
  var sums = RunningSums.new(first, items[0].to_bits())
  for number in 0..row_count {
    invariant has_values(items, row_size * number, :differences(first), bits_of(old items))
    invariant every i in row_size * number..block_size {
      items[i].to_bits() == (old items)[i].to_bits()
    }

    proof sums_keep_up(sums, rows.load(items, number), first, bits_of(old items), number)
    rows.store(sums.next(rows.load(items, number)), number, edit items)
  }
}

// The last row's sums of the 1, 2 and 4 items that end at each place, and of all the items so far.
type RunningSums {
  ones: Row = [0; row_size],
  twos: Row = [0; row_size],
  fours: Row = [0; row_size],
  totals: Row,
}

// The item in the first place doesn't count, so the totals start that much lower.
inline fn RunningSums.new(first_value: u64, first_item: u64) -> RunningSums {
  RunningSums { totals: [first_value -% first_item; row_size] }
}

// Each total is the one a row before it plus 8 items, so only one addition waits for the last row.
inline fn RunningSums.next(edit self, items: Row) -> Row {
  claim @follows(old self, items) and result == @totals

  twos = add_earlier<1>(@ones, items)
  fours = add_earlier<2>(@twos, twos)
  eights = add_earlier<4>(@fours, fours)
  for k in 0..row_size { @totals[k] +%= eights[k] }
  @ones = items
  @twos = twos
  @fours = fours
  @totals
}

// Adds to each number the one that's `gap` places before it, which may be in the row before.
inline fn add_earlier<gap>(before: Row, row: Row) -> Row {
  require 0 < gap < row_size
  claim every k in 0..row_size { result[k] == row[k] +% earlier(before, row, k, gap) }

  var sums = [u64(0); row_size]
  for k in 0..row_size {
    sums[k] = row[k] +% (if k < gap { before[k + row_size - gap] } else { row[k - gap] })
  }

  sums
}

// Sets each value of a full block to the base plus the line's height.
pub simd fn draw_line<T: Word>(slope: Slope, base: u64, edit values: [T]) {
  require values.size == block_size
  claim every i in 0..block_size { values[i].to_bits() == base +% format.height(slope, i) }

  simd512.enable()
  var heights = Heights.new(slope, base)
  for number in 0..row_count {
    invariant heights.is_at(slope, base, number)
    invariant every i in 0..row_size * number {
      values[i].to_bits() == base +% format.height(slope, i)
    }

    rows.store(heights.next(), number, edit values)
  }
}

// Adds the line's height to each item of a full block.
pub simd fn add_line<T: Word>(slope: Slope, edit items: [T]) {
  require items.size == block_size
  claim every i in 0..block_size {
    items[i].to_bits() == (old items)[i].to_bits() +% format.height(slope, i)
  }

  simd512.enable()
  var heights = Heights.new(slope, 0)
  for number in 0..row_count {
    invariant heights.is_at(slope, 0, number)
    invariant every i in 0..block_size {
      items[i].to_bits()
        == (old items)[i].to_bits()
          +% (if i < row_size * number { format.height(slope, i) } else { 0 })
    }

    rows.store(rows.add(rows.load(items, number), heights.next()), number, edit items)
  }
}

// A line's heights, a row at a time. Multiplying 64-bit vectors is slow, so it steps along instead.
type Heights { slope: Slope, wholes: Row, fractions: Row }

// Whether this is the row that comes next.
spec fn Heights.is_at(self, slope: Slope, start: u64, number: Int) -> Bool {
  @slope == slope and every k in 0..row_size {
    @wholes[k] == start +% u64.wrap(slope.whole * (row_size * number + k))
      and @fractions[k] == slope.fraction * (row_size * number + k)
  }
}

inline fn Heights.new(slope: Slope, start: u64) -> Heights {
  claim result.is_at(slope, start, 0)

  var wholes = [u64(0); row_size], fractions = [u64(0); row_size]
  for k in 0..row_size { wholes[k] = start +% slope.whole *% u64(k) }
  for k in 0..row_size { fractions[k] = u64(slope.fraction) * u64(k) }
  Heights { slope, wholes, fractions }
}

inline fn Heights.next(edit self) -> Row {
  claim @slope == old @slope and every k in 0..row_size {
    result[k] == (old @wholes)[k] +% ((old @fractions)[k] >> 8)
      and @wholes[k] == (old @wholes)[k] +% @slope.whole *% row_size
      and @fractions[k] == (old @fractions)[k] +% u64(@slope.fraction) * row_size
  }

  var heights = [u64(0); row_size]
  for k in 0..row_size { heights[k] = @wholes[k] +% (@fractions[k] >> 8) }
  for k in 0..row_size { @wholes[k] +%= @slope.whole *% row_size }
  for k in 0..row_size { @fractions[k] +%= u64(@slope.fraction) * row_size }
  heights
}
