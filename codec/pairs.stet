// Puts a quick floor under the patches that a form needs, which rules most forms out unsorted.
//
// Each item in the first half of a block is paired with one in the second. If the two are too far
// apart for a width, at least one of them has a patch, whatever the base.

must only panic explicitly

import masks
import cpu/simd512
import ./fields { Count, Width, block_size }

pub type Pairs {
  widths: [u8; block_size / 2],  // The bits in each pair's distance, the shorter way round.
  pub readonly count: Count,
  pub readonly total_width: Size,  // The form for which this is lowest is probably the cheapest.
  widest: Width,
}

pub inline fn Pairs.new(items: [u64]) -> Pairs {
  require items.size <= block_size

  count = items.size / 2
  var widths = [u8(0); block_size / 2]
  simd512.enable()
  lows = items[..count]
  highs = items[count..2 * count]
  for i in 0..count {
    distance = highs[i] -% lows[i]
    widths[i] = u8(min(distance, 0 -% distance).bit_width())
  }

  var total_width = u16(0), widest = u8(0)
  for width in widths { total_width +%= u16(width) }
  for width in widths { widest = max(widest, width) }
  Pairs { widths, count, total_width, widest }
}

pub inline fn Pairs.least_patch_count(self, width: Width) -> Count {
  limit = u8(width)
  masks.bitmask_x64(k => @widths[k] > limit).count_ones()
    + masks.bitmask_x64(k => @widths[64 + k] > limit).count_ones()
}

// An item's low bits and its patch make a signed distance from the base, and two such distances
// that have n bits are less than 2^n apart. This only applies if there are patches.
pub inline fn Pairs.least_patch_width(self, width: Width) -> Width { max(@widest - width, 1) }
