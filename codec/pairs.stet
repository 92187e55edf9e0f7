// Puts a quick floor under the patches that a form needs, which rules most forms out unsorted.
//
// Each item in the first half of a block is paired with one in the second. If the two are too far
// apart for a width, at least one of them has a patch, whatever the base.

must only panic explicitly

import masks
import ./fields { Count, Width, block_size }

pub const max_count = block_size / 2

pub type PairNumber = Int where 0 <= it < max_count

pub type Pairs {
  widths: [u8; max_count],  // The bits in each pair's distance, the shorter way round.
  pub readonly count: Count,
  pub readonly total_width: Size,  // The form for which this is lowest is probably the cheapest.
  widest: Width,
}

// No item may be in two pairs. A few distances from `count` on are asked for too, and are ignored.
pub inline fn Pairs.new(count: Count, distance_of: fn(PairNumber) -> u64) -> Pairs {
  require count <= max_count

  var widths = [u8(0); max_count]
  for group in 0..count.ceil_div(32) {
    for k in 0..32 {
      distance = distance_of(32 * group + k)
      widths[32 * group + k] = u8(min(distance, 0 -% distance).bit_width())
    }
  }

  for i in 0..max_count {
    widths[i] = if u8(i) < u8(count) { widths[i] } else { 0 }
  }

  var total_width = u16(0), widest = u8(0)
  for width in widths { total_width += u16(width) }
  for width in widths { widest = max(widest, width) }
  Pairs { widths, count, total_width, widest }
}

pub inline fn Pairs.least_patch_count(self, width: Width) -> Count {
  limit = u8(width)
  masks.bitmask_x64(k => @widths[k] > limit).count_ones()
    + masks.bitmask_x64(k => @widths[64 + k] > limit).count_ones()
}

// An item's low bits and its patch make a signed distance from the base, and two such distances
// that have n bits are less than 2^n apart. This only applies if there are patches.
pub inline fn Pairs.least_patch_width(self, width: Width) -> Width { max(@widest - width, 1) }
