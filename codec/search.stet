// Finds the cheapest way to store a block.
//
// Each form is offered at each width, with the base that leaves the fewest patches. Distances wrap,
// so the items lie on a circle of 2^64 numbers, and a width is a window of 2^width numbers on it.
// Once the items are sorted, one pass finds where the window holds the most of them.

must only panic explicitly

import sorted/numbers
import ./block { Block, Length, to_zigzag }
import ./fields { Width, block_size }
import ./forms { Form, Slope }

pub fn cheapest(values: [u64]) -> Block {
  require 1 <= values.size <= block_size

  // Every other form would have to store this value too, and has a longer header.
  count = values.size
  if values.all(value => value == values[0]) {
    return Block { form: :constant, count, base: values[0] }
  }

  // This is what's offered for offsets at the full width.
  var best = Block { form: :offsets, count, base: values.min() else never, width: 64 }

  // A tie goes to the earlier form, which is the quicker to decode.
  offer(:offsets, values, edit best)
  offer(:line(fit_slope(values)), values, edit best)
  offer(:differences(values[0]), values, edit best)
  best
}

// Returns the median of the slopes between values that are half a block apart. Outliers hardly move
// it, where one would tilt a least-squares line, or a line through the two ends.
fn fit_slope(values: [u64]) -> Slope {
  require 2 <= values.size <= block_size

  run = values.size / 2
  var rises = [0; block_size / 2]
  for i in 0..run { rises[i] = Int.wrap(values[i + run] -% values[i]) }
  numbers.sort_ints(edit rises[..run])
  rise = rises[run / 2]
  Slope { whole: u64.wrap(rise.floor_div(run)), fraction: u8(rise.floor_mod(run) * 256 / run) }
}

// Replaces `best` if this form is cheaper at some width.
fn offer(form: Form, values: [u64], edit best: Block) {
  require form is not :constant, 2 <= values.size <= block_size

  var items = [u64(0); block_size]
  forms.to_items(form, values, edit items[..values.size])
  circle = Circle.new(items[form.skipped()..values.size])
  var window = circle.fullest_window(64)
  for width in reverse 0..=64 {
    // A window stays the fullest for as long as its items fit.
    if width < window.width {
      // A narrower one can't have fewer patches, so most widths are ruled out without a search.
      fewest_patches = circle.count - window.held
      if block.least_size(values.size, width, fewest_patches) >= best.size() { continue }
      window = circle.fullest_window(width)
    }

    patch_count = u8(circle.count - window.held)
    patch_width = if patch_count == 0 { 0 } else { max(window.reach - width, 1) }
    candidate = Block {
      form,
      count: values.size,
      base: window.base,
      width,
      patch_count,
      patch_width,
    }

    if candidate.size() < best.size() { best = candidate }
  }
}

// The items in order, twice over, so that a window can pass the largest and go on to the smallest.
type Circle { items: [u64; 2 * block_size], count: Length }

type Window {
  base: u64,
  held: Length,  // How many items it holds.
  width: Width,  // The bits that those items' distances need.
  reach: Width,  // The bits that every item's distance needs, as a signed number.
}

fn Circle.new(items: [u64]) -> Circle {
  require 1 <= items.size <= block_size

  count = items.size
  var twice = [u64(0); 2 * block_size]
  twice[..count].copy_from(items)
  numbers.sort_u64s(edit twice[..count])
  twice.copy_items(0, count, count)
  Circle { items: twice, count }
}

// Returns the window that starts at an item and holds the most. A tie goes to the lowest base.
fn Circle.fullest_window(self, width: Width) -> Window {
  limit = fields.largest(width)
  var best_start = 0, held = 1
  for start in 0..@count {
    while held < @count and @items[start + held] -% @items[start] <= limit {
      // From a repeated item, going all the way round to its twin would look like no distance.
      if start > 0 and @items[start] == @items[start - 1] { break }
      best_start = start
      held += 1
    }
  }

  base = @items[best_start]
  span = @items[best_start + held - 1] -% base
  Window { base, held, width: span.bit_width(), reach: reach_from(base, @items[..@count]) }
}

simd fn reach_from(base: u64, items: [u64]) -> Width {
  var all_bits = u64(0)
  for item in items { all_bits |= to_zigzag(item -% base) }
  all_bits.bit_width()
}
