// Puts a quick floor under the patches that a form needs, which rules most forms out unsorted.
//
// Each item in the first half of a block is paired with one in the second. If the two are too far
// apart for a width, at least one of them has a patch, whatever the base.

must only panic explicitly

part proofs/pairs

import ./block { Block }
import ./fields { Count, Width, block_size, largest }
import ./forms { Form }
import ./offers
import ./tally

pub const max_count = block_size / 2

pub type PairNumber = Int where 0 <= it < max_count

pub type Pairs {
  widths: [u8; max_count],  // The bits in each pair's distance, the shorter way round.
  pub readonly count: Count,
  pub readonly total_width: Size,  // The form for which this is lowest is probably the cheapest.
  pub readonly widest: Width,
}
  claim @count <= max_count and every i in @count..max_count { @widths[i] == 0 }
  claim @widest == 0 or @widths[..].has(u8(@widest))

pub spec fn Pairs.width_of(self, i: PairNumber) -> Int { @widths[i] }

pub spec fn Pairs.wider_than(self, width: Int) -> Int {
  claim 0 <= result <= max_count

  @widths[..].count(own => own > width)
}

// Whether each pair is an item and the one `gap` places after it, and no item is in two.
pub spec fn Pairs.are_of(self, items: [u64], gap: Int) -> Bool {
  @count <= gap
    and @count + gap <= items.size
    and every i in 0..@count { @width_of(i) == gap_width(items[i + gap] -% items[i]) }
}

// Whether the block has at least the patches that the pairs say.
pub spec fn Pairs.are_under(self, block: Block) -> Bool {
  block.patch_count >= @wider_than(block.width)
    and (block.patch_count == 0 or block.patch_width >= @widest - block.width)
}

pub spec fn Pairs.are_a_floor(self, form: Form, items: [u64]) -> Bool {
  offers.can_offer(form, items)
    and every width in 0..=64 { @are_under(offers.offer(form, items, width)) }
}

pub inline fn gap_width(distance: u64) -> Width { min(distance, 0 -% distance).bit_width() }

// No item may be in two pairs. A few distances from `count` on are asked for too, and are ignored.
pub inline fn Pairs.new(count: Count, distance_of: fn(PairNumber) -> u64) -> Pairs {
  require count <= max_count
  claim result.count == count
  claim every i in 0..count { result.width_of(i) == gap_width(distance_of(i)) }

  var widths = [u8(0); max_count]
  for group in 0..count.ceil_div(32) {
    invariant every i in 0..32 * group { widths[i] == gap_width(distance_of(i)) }

    for k in 0..32 {
      widths[32 * group + k] = u8(gap_width(distance_of(32 * group + k)))
    }
  }

  for i in 0..max_count {
    widths[i] = if u8(i) < u8(count) { widths[i] } else { 0 }
  }

  var total_width = u16(0), widest = u8(0)
  for width in widths { total_width += u16(width) }
  for width in widths { widest = max(widest, width) }
  Pairs { widths, count, total_width, widest }
}

pub inline fn Pairs.least_patch_count(self, width: Width) -> Count {
  claim result == @wider_than(width)

  limit = u8(width)
  tally.count(@widths, own => own > limit)
}

// An item's low bits and its patch make a signed distance from the base, and two such distances
// that have n bits are less than 2^n apart. This only applies if there are patches.
pub inline fn Pairs.least_patch_width(self, width: Width) -> Width { max(@widest - width, 1) }
