// Lemmas about bases, and the patches that they leave.

part of offers

// The bits that every item's distance from the base needs, as a zigzag code.
pub spec fn reach(items: [u64], base: u64) -> Width {
  claim every item in items { to_zigzag(item -% base).bit_width() <= result }
  claim result == 0 or any item in items { to_zigzag(item -% base).bit_width() == result }

  last = items.last() else return 0
  max(reach(items[..items.size - 1], base), to_zigzag(last -% base).bit_width())
}

pub proof fn width_of_either(a: u64, b: u64) {
  claim (a | b).bit_width() == max(a.bit_width(), b.bit_width()) by bits
}

pub proof fn width_of_patch(distance: u64, width: Width) {
  claim if distance <= largest(width) {
    to_patch(distance, width) == 0 and to_zigzag(distance).bit_width() <= width + 1
  } else {
    to_patch(distance, width).bit_width() == max(to_zigzag(distance).bit_width() - width, 1)
  } by bits
}

// One pass gives the patches' width for every width of code.
pub proof fn patches_fit(items: [u64], base: u64, width: Width) {
  decreases items.size
  claim if held(items, base, width) == items.size {
    patch_width(items, base, width) == 0 and reach(items, base) <= width + 1
  } else {
    width < 64 and patch_width(items, base, width) == max(reach(items, base) - width, 1)
  }

  claim if items.has(base) { held(items, base, width) >= 1 }

  if items.last() is some(last) {
    patches_fit(items[..items.size - 1], base, width)
    width_of_patch(last -% base, width)
  }
}

// No base has a smaller reach than two less than another item's.
pub proof fn reaches_are_close(items: [u64], a: u64, b: u64) {
  require items.has(a)
  claim reach(items, b) >= reach(items, a) - 2

  prove every item in items {
    to_zigzag(item -% a).bit_width() - 2
      <= max(to_zigzag(item -% b).bit_width(), to_zigzag(a -% b).bit_width())
  } by {
    width_of_difference(item -% b, a -% b)
  }
}

pub proof fn wider_is_larger(a: u64, b: u64) {
  claim if a <= b { a.bit_width() <= b.bit_width() } by bits
}

// Two signed numbers of n bits are less than 2^n apart, the shorter way round.
pub proof fn width_of_difference(a: u64, b: u64) {
  spec gap = min(a -% b, b -% a)
  spec widest = max(to_zigzag(a).bit_width(), to_zigzag(b).bit_width())
  claim gap.bit_width() <= widest and to_zigzag(a -% b).bit_width() <= widest + 1

  size_of_zigzag(a)
  prove gap <= max(to_zigzag(a), to_zigzag(b))
  width_of_zigzag(a -% b)
}

proof fn size_of_zigzag(a: u64) {
  claim to_zigzag(a) == if a < 1 << 63 { 2 * a } else { 2 * ((1 << 64) - a) - 1 }
}

proof fn width_of_zigzag(a: u64) {
  claim to_zigzag(a).bit_width() <= min(a, 0 -% a).bit_width() + 1 by bits
}

pub proof fn order_is_ignored(a: [u64], b: [u64], base: u64, width: Width) {
  require is_permutation(a, b)
  claim held(a, base, width) == held(b, base, width) and reach(a, base) == reach(b, base)
}

// There's only one best base.
pub proof fn is_the_offer(block: Block, items: [u64]) {
  require can_offer(block.form, items), is_priced_for(block, items)
  require is_best_base(items, block.base, block.width)
  claim block == offer(block.form, items, block.width)

  spec other = offer(block.form, items, block.width).base
  prove is_as_good(items, block.base, other, block.width)
    and is_as_good(items, other, block.base, block.width)
}

// A floor under the patches gives a floor under the size.
pub proof fn size_is_at_least(block: Block, patch_count: Int, patch_width: Int) {
  require block.form is not :constant, 0 <= patch_count <= block.patch_count, patch_width >= 0
  require patch_count == 0 or patch_width <= block.patch_width

  spec bare = Block { form: block.form, count: block.count, base: 0 }
  claim bare.header_size() >= 4
  claim block.size()
    >= bare.header_size()
      + packed_size(block.count, block.width)
      + (if patch_count == 0 { 0 } else { 1 + patch_count + (patch_count * patch_width + 7) / 8 })

  prove patch_count * patch_width <= block.patch_count * block.patch_width
}

// The first place that has the same number as this one, in a sorted list.
pub spec fn first_twin<T: Exact>(xs: [T], at: Int) -> Int {
  require 0 <= at < xs.size
  decreases at
  claim 0 <= result <= at and identical(xs[result], xs[at])
  claim result == 0 or not identical(xs[result - 1], xs[at])

  if at > 0 and identical(xs[at - 1], xs[at]) { first_twin(xs, at - 1) } else { at }
}

// The first item that's at or after a base, going up and wrapping round.
spec fn nearest(items: [u64], base: u64) -> u64 {
  require items.size >= 1
  claim items.has(result) and every item in items { result -% base <= item -% base }

  last = items[items.size - 1]
  if items.size == 1 { return last }
  earlier = nearest(items[..items.size - 1], base)
  if earlier -% base <= last -% base { earlier } else { last }
}

// No base leaves fewer patches than the one that's offered, even if it isn't an item.
pub proof fn offer_is_small(items: [u64], base: u64, width: Width) {
  require can_offer(:offsets, items)

  spec offered = offer(:offsets, items, width)
  claim offered.size()
    <= 14 + packed_size(items.size, width) + 9 * (items.size - held(items, base, width))

  spec first = nearest(items, base)

  prove held(items, base, width) <= held(items, first, width)
  prove is_as_good(items, offered.base, first, width)
}
