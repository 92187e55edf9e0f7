// Finds a form's cheapest width by sorting its items in full. This settles what quick.stet can't.

must only panic explicitly

import ./block { Block }
import ./circle { Circle, Window }
import ./fields { block_size }
import ./forms { Form }
import ./offers

// Returns the form's cheapest block, if that's smaller than the limit.
pub fn cheapest(form: Form, items: [u64], limit: Size) -> Block? {
  require form is not :constant, 1 <= items.size <= block_size - form.skipped()
  claim if result is some(found) { found.count == items.size + form.skipped() }
  claim offers.is_cheapest_under(limit, result, form, items)

  count = items.size + form.skipped()
  circle = Circle.new(items)
  bounds = circle.bounds()
  var best: Block? = none, to_beat = limit

  // The usual width wins a tie. Starting with it also rules out most of the others.
  for turn in -1..65 {
    invariant offers.is_best_so_far(limit, best, to_beat, form, items)
    invariant every tried in 0..=64 {
      if tried < turn or (turn >= 0 and tried == bounds.likely_width()) {
        to_beat <= offers.offer(form, items, tried).size()
      }
    }

    width = if turn < 0 { bounds.likely_width() } else { turn }
    if turn >= 0 and fields.packed_size(count, width) >= to_beat {
      prove every wider in width..=64 { to_beat <= offers.offer(form, items, wider).size() } by {
        prove count * width <= count * wider
      }

      break
    }

    if turn == bounds.likely_width() { continue }

    least_patch_count = bounds.least_patch_count(width)
    spec offered = offers.offer(form, items, width)
    proof {
      offers.patches_fit(items, offered.base, width)
      offers.size_is_at_least(offered, least_patch_count, bounds.least_patch_width(width))
    }

    if block.least_size(count, width, least_patch_count, bounds.least_patch_width(width))
        >= to_beat {
      continue
    }

    Window { base, patch_count, patch_width } = circle.fullest_window(width)
    candidate = Block { form, count, base, width, patch_count, patch_width }
    proof offers.is_the_offer(candidate, items)
    if candidate.size() < to_beat { (best, to_beat) = (candidate, candidate.size()) }
  }

  best
}
