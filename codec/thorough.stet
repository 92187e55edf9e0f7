// Finds a form's cheapest width by sorting its items in full. This settles what quick.stet can't.

must only panic explicitly

import ./block { Block, Length }
import ./circle { Bounds, Circle, Window }
import ./fields { Width, block_size }
import ./forms { Form }
import ./offers

// Returns the form's cheapest block, if that's smaller than the limit.
pub fn cheapest(form: Form, items: [u64], limit: Size) -> Block? {
  require form is not :constant, 1 <= items.size <= block_size - form.skipped()
  claim if result is some(found) { found.count == items.size + form.skipped() }
  claim offers.is_cheapest_under(limit, result, form, items)

  count = items.size + form.skipped()
  circle = Circle.new(items)
  bounds = circle.bounds()

  // The usual width wins a tie. Starting with it also rules out most of the others.
  usual = bounds.likely_width()
  var best = offer_under(limit, form, circle, bounds, count, usual)
  var to_beat = if best is some(found) { found.size() } else { limit }
  for width in 0..65 {
    invariant offers.is_best_so_far(limit, best, to_beat, form, items)
    invariant every tried in 0..=64 {
      if tried < width or tried == usual { to_beat <= offers.offer(form, items, tried).size() }
    }

    if fields.packed_size(count, width) >= to_beat {
      prove every wider in width..=64 { to_beat <= offers.offer(form, items, wider).size() } by {
        prove count * width <= count * wider
      }

      break
    }

    if width == usual { continue }
    if offer_under(to_beat, form, circle, bounds, count, width) is some(found) {
      (best, to_beat) = (found, found.size())
    }
  }

  best
}

// Returns what's offered at this width, if that's smaller than the limit.
inline fn offer_under(
  limit: Size,
  form: Form,
  circle: Circle,
  bounds: Bounds,
  count: Length,
  width: Width,
) -> Block? {
  require form is not :constant
  proved require count == circle.given.size + form.skipped() and bounds.are_true_of(circle.given)

  spec offered = offers.offer(form, circle.given, width)
  claim if result is some(found) {
    found == offered and found.size() < limit
  } else {
    limit <= offered.size()
  }

  (least_count, least_width) = (bounds.least_patch_count(width), bounds.least_patch_width(width))
  proof {
    offers.patches_fit(circle.given, offered.base, width)
    offers.size_is_at_least(offered, least_count, least_width)
  }

  if block.least_size(count, width, least_count, least_width) >= limit { return none }

  Window { base, patch_count, patch_width } = circle.fullest_window(width)
  candidate = Block { form, count, base, width, patch_count, patch_width }
  proof offers.is_the_offer(candidate, circle.given)
  if candidate.size() < limit { candidate } else { none }
}
