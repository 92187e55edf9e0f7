// Finds the cheapest way to store a block.
//
// Each form is offered at each width, with the base that leaves the fewest patches. Finding that
// base is the slow part, so a width is passed over if even a lower bound on its price is too high.

must only panic explicitly

import ./block { Block, Length }
import ./circle { Bounds, Circle, Window }
import ./fields { Width, block_size }
import ./forms { Form, Slope }
import ./median

pub fn cheapest(values: [u64]) -> Block {
  require 1 <= values.size <= block_size
  claim result.count == values.size

  // Every other form would have to store this value too, and has a longer header.
  count = values.size
  if values.all(value => value == values[0]) {
    return Block { form: :constant, count, base: values[0] }
  }

  // This is what's offered for offsets at the full width.
  var best = Block { form: :offsets, count, base: values.min() else never, width: 64 }

  // A tie goes to the earlier form, which is the quicker to decode.
  offer(:offsets, values, edit best)
  offer(:line(fit_slope(values)), values, edit best)
  offer(:differences(values[0]), values, edit best)
  best
}

// Returns the median of the slopes between values that are half a block apart. Outliers hardly move
// it, where one would tilt a least-squares line, or a line through the two ends.
fn fit_slope(values: [u64]) -> Slope {
  require 2 <= values.size <= block_size

  run = values.size / 2
  var rises = [0; block_size / 2]
  for i in 0..run { rises[i] = Int.wrap(values[i + run] -% values[i]) }
  rise = median.of(rises[..run])
  Slope { whole: u64.wrap(rise.floor_div(run)), fraction: u8(rise.floor_mod(run) * 256 / run) }
}

// Replaces `best` if this form is cheaper at some width.
fn offer(form: Form, values: [u64], edit best: Block) {
  require form is not :constant, 2 <= values.size <= block_size
  claim best.count == values.size or best.count == old best.count

  var items = [u64(0); block_size]
  forms.to_items(form, values, edit items[..values.size])
  circle = Circle.new(items[form.skipped()..values.size])
  offers = Offers { form, count: values.size, circle, bounds: circle.bounds() }

  // Starting with a likely width brings `best` down early, which rules out most of the others.
  likely_width = offers.bounds.likely_width()
  offers.try_width(likely_width, edit best)
  for width in 0..=64 {
    if fields.packed_size(values.size, width) >= best.size() { break }
    if width != likely_width { offers.try_width(width, edit best) }
  }
}

// What's needed to price one form of a block at any width.
type Offers { form: Form, count: Length, circle: read Circle, bounds: Bounds }
  where form is not :constant

inline fn Offers.try_width(self, width: Width, edit best: Block) {
  if @least_size(width) >= best.size() { return }

  Window { base, patch_count, patch_width } = @circle.fullest_window(width)
  candidate = Block { form: @form, count: @count, base, width, patch_count, patch_width }
  if candidate.size() < best.size() { best = candidate }
}

fn Offers.least_size(self, width: Width) -> Size {
  patch_count = @bounds.least_patch_count(width)
  block.least_size(@count, width, patch_count, @bounds.least_patch_width(width))
}
