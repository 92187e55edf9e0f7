// Says what FORMAT.md offers for a block, in functions that only proofs use. They try every base
// and look at every item, and share none of the search's shortcuts.

part proofs/offers

import sorted/numbers
import ./block { Block, to_patch, to_zigzag }
import ./fields { Width, block_size, largest, packed_size }
import ./format
import ./forms { Form, Slope }

// How many items are less than 2^width from the base, going up and wrapping round.
pub spec fn held(items: [u64], base: u64, width: Width) -> Int {
  items.count(item => item -% base <= largest(width))
}

// The least width that holds every item's patch.
pub spec fn patch_width(items: [u64], base: u64, width: Width) -> Width {
  opaque

  claim every item in items { to_patch(item -% base, width).bit_width() <= result }
  claim result == 0 or any item in items { to_patch(item -% base, width).bit_width() == result }

  last = items.last() else return 0
  max(patch_width(items[..items.size - 1], base, width), to_patch(last -% base, width).bit_width())
}

// Whether the block has room for just the patches that these items need.
pub spec fn is_priced_for(block: Block, items: [u64]) -> Bool {
  block.count == items.size + block.form.skipped()
    and block.patch_count == items.size - held(items, block.base, block.width)
    and block.patch_width == patch_width(items, block.base, block.width)
}

// Whether a base holds more items than another, or as many and is no higher.
pub spec fn is_as_good(items: [u64], base: u64, other: u64, width: Width) -> Bool {
  held(items, base, width) > held(items, other, width)
    or (held(items, base, width) == held(items, other, width) and base <= other)
}

pub spec fn is_best_base(items: [u64], base: u64, width: Width) -> Bool {
  items.has(base) and every other in items { is_as_good(items, base, other, width) }
}

spec fn best_base_among(bases: [u64], items: [u64], width: Width) -> u64 {
  opaque

  require bases.size >= 1
  claim bases.has(result) and every other in bases { is_as_good(items, result, other, width) }

  last = bases[bases.size - 1]
  if bases.size == 1 { return last }
  earlier = best_base_among(bases[..bases.size - 1], items, width)
  if is_as_good(items, earlier, last, width) { earlier } else { last }
}

pub spec fn can_offer(form: Form, items: [u64]) -> Bool {
  form is not :constant and 1 <= items.size <= block_size - form.skipped()
}

// The block that's offered for a form's items at one width.
pub spec fn offer(form: Form, items: [u64], width: Width) -> Block {
  opaque

  require can_offer(form, items)
  claim result.form == form and result.width == width
  claim is_best_base(items, result.base, width) and is_priced_for(result, items)

  base = best_base_among(items, items, width)
  patches_fit(items, base, width)
  Block {
    form,
    count: items.size + form.skipped(),
    base,
    width,
    patch_count: u8(items.size - held(items, base, width)),
    patch_width: patch_width(items, base, width),
  }
}

// Whether no width of this form takes fewer bytes than that.
pub spec fn is_unbeaten(size: Int, form: Form, items: [u64]) -> Bool {
  require can_offer(form, items)

  every width in 0..=64 { size <= offer(form, items, width).size() }
}

// Whether a search has either an offer of this size, which is under its limit, or nothing yet.
pub spec fn is_best_so_far(limit: Int, best: Block?, size: Int, form: Form, items: [u64]) -> Bool {
  require can_offer(form, items)

  if best is some(found) {
    found == offer(form, items, found.width) and size == found.size() and size < limit
  } else {
    size == limit
  }
}

// Whether this is the form's cheapest offer, or is none because no offer is under the limit.
pub spec fn is_cheapest_under(limit: Int, best: Block?, form: Form, items: [u64]) -> Bool {
  require can_offer(form, items)

  size = if best is some(found) { Int(found.size()) } else { limit }
  is_best_so_far(limit, best, size, form, items) and is_unbeaten(size, form, items)
}

pub spec fn items_of(form: Form, values: [u64]) -> [u64] {
  range_list(form.skipped(), values.size).map(i => format.item(form, values, i))
}

// Whether these values can be written as this block.
pub spec fn suits(block: Block, values: [u64]) -> Bool {
  values.size == block.count
    and is_priced_for(block, items_of(block.form, values))
    and if block.form is :differences(first) { first == values[0] } else { true }
}

// How much the values rise in half a block, from each place in the first half.
pub spec fn rises(values: [u64]) -> [Int] {
  range_list(0, values.size / 2).map(i => Int.wrap(values[i + values.size / 2] -% values[i]))
}

// The line that's offered has the median rise.
pub spec fn line(values: [u64]) -> Form {
  opaque

  require 2 <= values.size <= block_size
  claim result is :line(_)

  run = values.size / 2
  rise = numbers.sorted_copy(rises(values))[run / 2]
  :line(Slope {
    whole: u64.wrap(rise.floor_div(run)),
    fraction: u8(rise.floor_mod(run) * 256 / run),
  })
}

// Whether nothing that's offered for these values takes fewer bytes than the block.
pub spec fn is_cheapest(block: Block, values: [u64]) -> Bool {
  opaque

  require 1 <= values.size <= block_size

  size = block.size()
  constant = Block { form: :constant, count: values.size, base: values[0] }
  if values.all(value => value == values[0]) and constant.size() < size { return false }
  if values.size == 1 { return true }

  differences = Form.differences(values[0])
  is_unbeaten(size, :offsets, items_of(:offsets, values))
    and is_unbeaten(size, line(values), items_of(line(values), values))
    and is_unbeaten(size, differences, items_of(differences, values))
}
