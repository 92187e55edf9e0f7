import ./block { to_patch }

test "a window can pass the largest item and go on to the smallest" {
  circle = Circle.new([1, u64.max_value(), 0, 40])
  expect circle.fullest_window(2)
    == Window { base: u64.max_value(), patch_count: 1, patch_width: 5 }
}

test "repeated items aren't counted twice" {
  circle = Circle.new([5, 5, 5, 9, 900])
  expect circle.fullest_window(0).patch_count == 2
}

// If a bound were too high, the search could pass over the cheapest width.
test "no base beats the bounds" (first: u64, rest: List<u64>, other_base: u64, width: Width) {
  items = [first].list() + rest.first_items(block_size - 1)
  bounds = Circle.new(items).bounds()
  for base in items + [other_base] {
    patches = items.map(item => to_patch(item -% base, width)).filter(patch => patch != 0)
    expect patches.size >= bounds.least_patch_count(width)
    if patches.max() is some(largest) {
      expect largest.bit_width() >= bounds.least_patch_width(width)
    }
  }
}
