// Finds a form's cheapest width by sorting its items in full. This settles what quick.stet can't.

must only panic explicitly

import ./block { Block }
import ./circle { Circle, Window }
import ./fields { block_size }
import ./forms { Form }

// Returns the form's cheapest block, if that's smaller than the limit.
pub fn cheapest(form: Form, items: [u64], limit: Size) -> Block? {
  require form is not :constant, 1 <= items.size <= block_size - form.skipped()
  claim if result is some(found) { found.count == items.size + form.skipped() }

  count = items.size + form.skipped()
  circle = Circle.new(items)
  bounds = circle.bounds()
  var best: Block? = none, to_beat = limit

  // The usual width wins a tie. Starting with it also rules out most of the others.
  for turn in -1..=64 {
    width = if turn < 0 { bounds.likely_width() } else { turn }
    if turn >= 0 and fields.packed_size(count, width) >= to_beat { break }
    if turn == bounds.likely_width() { continue }

    least_patch_count = bounds.least_patch_count(width)
    if block.least_size(count, width, least_patch_count, bounds.least_patch_width(width))
        >= to_beat {
      continue
    }

    Window { base, patch_count, patch_width } = circle.fullest_window(width)
    candidate = Block { form, count, base, width, patch_count, patch_width }
    if candidate.size() < to_beat { (best, to_beat) = (candidate, candidate.size()) }
  }

  best
}
