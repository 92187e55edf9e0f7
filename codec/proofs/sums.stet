// Why adding up in steps of 1, 2, 4 and 8 places gives a running total.

part of forms

// Value `i` of a block of differences. Before the block, it's the first value less the first item.
spec fn total(first: u64, items: [u64], i: Int) -> u64 {
  if 0 <= i < items.size {
    format.value(:differences(first), items, i)
  } else {
    first -% (items.first() else 0)
  }
}

// Whether each place of the row has the sum of the `size` items that end there.
spec fn has_sums(row: Row, size: Int, first: u64, items: [u64], number: Int) -> Bool {
  every k in 0..row_size {
    row[k]
      == total(first, items, row_size * number + k)
        -% total(first, items, row_size * number + k - size)
  }
}

// Whether this is the row that comes next.
spec fn RunningSums.is_at(self, first: u64, items: [u64], number: Int) -> Bool {
  has_sums(@ones, 1, first, items, number - 1)
    and has_sums(@twos, 2, first, items, number - 1)
    and has_sums(@fours, 4, first, items, number - 1)
    and every k in 0..row_size {
      @totals[k] == total(first, items, row_size * (number - 1) + k)
    }
}

spec fn earlier(before: Row, row: Row, k: Int, gap: Int) -> u64 {
  require 0 <= k < row_size, 0 < gap < row_size

  if k < gap { before[k + row_size - gap] } else { row[k - gap] }
}

spec fn RunningSums.follows(self, before: RunningSums, row: Row) -> Bool {
  @ones == row and every k in 0..row_size {
    @twos[k] == row[k] +% earlier(before.ones, row, k, 1)
      and @fours[k] == @twos[k] +% earlier(before.twos, @twos, k, 2)
      and @totals[k] == before.totals[k] +% (@fours[k] +% earlier(before.fours, @fours, k, 4))
  }
}

proof fn sums_double(before: Row, row: Row, size: Int, first: u64, items: [u64], number: Int) {
  require 0 < size < row_size
  require has_sums(before, size, first, items, number - 1),
    has_sums(row, size, first, items, number)
  claim every k in 0..row_size {
    row[k] +% earlier(before, row, k, size)
      == total(first, items, row_size * number + k)
        -% total(first, items, row_size * number + k - 2 * size)
  }
}

proof fn sums_keep_up(before: RunningSums, row: Row, first: u64, items: [u64], number: Int) {
  require 0 <= number, row_size * (number + 1) <= items.size, before.is_at(first, items, number)
  require every k in 0..row_size { row[k] == items[row_size * number + k] }
  claim every after: RunningSums {
    if after.follows(before, row) { after.is_at(first, items, number + 1) }
  } by {
    prove has_sums(row, 1, first, items, number)
    sums_double(before.twos, after.twos, 2, first, items, number)
  }
}
