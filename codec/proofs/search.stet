// Why the forms that the search passes over are too costly.

part of search

spec fn are_offered(forms_by_rank: [Form; 3], values: [u64]) -> Bool {
  2 <= values.size <= block_size
    and forms_by_rank[0] is :offsets
    and forms_by_rank[1] == offers.line(values)
    and forms_by_rank[2] == :differences(values[0])
}

// Whether no width of this form would store the values in fewer bytes.
spec fn beats(size: Int, form: Form, values: [u64]) -> Bool {
  offers.can_offer(form, offers.items_of(form, values))
    and offers.is_unbeaten(size, form, offers.items_of(form, values))
}

proof fn full_width_suits(block: Block, values: [u64]) {
  require block.form is :offsets, block.width == 64, block.count == values.size
  claim offers.suits(block, values)
}

proof fn header_is_a_floor(form: Form, values: [u64]) {
  require form is not :constant, 2 <= values.size <= block_size
  claim beats(Block { form, count: values.size, base: 0 }.size(), form, values)
}

proof fn level_is_no_cheaper(size: Int, values: [u64]) {
  require beats(size, :offsets, values)
  claim beats(size, level, values)

  spec items = offers.items_of(:offsets, values)
  prove offers.items_of(level, values) == items
  prove every width in 0..=64 { size <= offers.offer(level, items, width).size() } by {
    spec (plain, lined) = (offers.offer(:offsets, items, width), offers.offer(level, items, width))
    prove plain.size() <= lined.size()
  }
}

proof fn constant_is_cheapest(values: [u64]) {
  require 1 <= values.size <= block_size, every value in values { value == values[0] }

  spec constant = Block { form: :constant, count: values.size, base: values[0] }
  claim offers.suits(constant, values) and offers.is_cheapest(constant, values)

  prove offers.items_of(:constant, values) == values and offers.items_of(:offsets, values) == values
  offers.patches_fit(values, values[0], 0)
  if values.size > 1 {
    prove every width in 0..=64 {
      constant.size() <= offers.offer(:offsets, values, width).size()
    }

    spec sorted = numbers.sorted_copy(offers.rises(values))
    prove sorted[values.size / 2 / 2] == 0 by {
      permutation_has_same_items(sorted, offers.rises(values))
    }

    prove offers.line(values) == level
    level_is_no_cheaper(constant.size(), values)
  }
}

// In each form, the distance between a pair of items follows from how much the values rise.

proof fn pairs_of_offsets(found: Pairs, values: [u64]) {
  require 2 <= values.size <= block_size, found.count == values.size / 2
  require every i in 0..found.count {
    found.width_of(i) == pairs.gap_width(u64.wrap(offers.rises(values)[i]))
  }

  claim found.are_a_floor(:offsets, offers.items_of(:offsets, values))

  pairs.pairs_are_a_floor(found, :offsets, offers.items_of(:offsets, values), values.size / 2)
}

proof fn pairs_of_line(found: Pairs, slope: Slope, values: [u64]) {
  spec (half, rises, items) =
    (values.size / 2, offers.rises(values), offers.items_of(:line(slope), values))

  require 2 <= values.size <= block_size, found.count == half
  require every i in 0..half {
    found.width_of(i) == pairs.gap_width(u64.wrap(rises[i]) -% slope.rise(u8(i), u8(half)))
  }

  claim found.are_a_floor(:line(slope), items)

  prove every i in 0..half {
    items[i + half] -% items[i] == u64.wrap(rises[i]) -% slope.rise(u8(i), u8(half))
  }

  pairs.pairs_are_a_floor(found, :line(slope), items, half)
}

proof fn pairs_of_differences(found: Pairs, values: [u64]) {
  spec (half, rises) = (values.size / 2, offers.rises(values))

  require 2 <= values.size <= block_size, found.count == half - 1
  require every i in 0..half - 1 {
    found.width_of(i) == pairs.gap_width(u64.wrap(rises[i + 1] -% rises[i]))
  }

  spec items = offers.items_of(:differences(values[0]), values)
  claim found.are_a_floor(:differences(values[0]), items)

  prove every i in 0..half - 1 {
    items[i + half] -% items[i] == u64.wrap(rises[i + 1] -% rises[i])
  }

  pairs.pairs_are_a_floor(found, :differences(values[0]), items, half)
}
