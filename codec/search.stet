// Finds the cheapest way to store a block.
//
// Each form is offered at each width, with the base that leaves the fewest patches. Finding that
// base is the slow part, so the likeliest form goes first, and a width is passed over if even a
// lower bound on its price is too high.

must only panic explicitly

import cpu/simd512
import ./block { Block }
import ./fields { block_size }
import ./forms { Form, Slope }
import ./median
import ./pairs { Pairs }
import ./quick
import ./word { Word }

pub simd fn cheapest<T: Word>(chunk: [T]) -> Block {
  require 1 <= chunk.size <= block_size
  claim result.count == chunk.size

  simd512.enable()
  count = chunk.size
  first = chunk[0].to_bits()
  var items = [[u64(0); block_size]; 3], lowest = first, unequal_bits = u64(0)
  for i, value in chunk {
    items[0][i] = value.to_bits()
    lowest = min(lowest, value.to_bits())
    unequal_bits |= value.to_bits() ^ first
  }

  // Every other form would have to store this value too, and has a longer header.
  if unequal_bits == 0 { return Block { form: :constant, count, base: first } }

  slope = fit_slope(items[0][..count])
  forms.to_items(:line(slope), chunk, edit items[1][..count])
  forms.to_items(:differences(first), chunk, edit items[2][..count])

  // A tie goes to the earlier form, which is the quicker to decode.
  offered = [Form.offsets, :line(slope), :differences(first)]
  pairs = [
    Pairs.new(items[0][..count]),
    Pairs.new(items[1][..count]),
    Pairs.new(items[2][1..count]),
  ]
  var likeliest = 0
  for rank in 1..3 {
    if pairs[rank].total_width < pairs[likeliest].total_width { likeliest = rank }
  }

  // This is what's offered for offsets at the full width.
  var best = Block { form: :offsets, count, base: lowest, width: 64 }, best_rank = 0
  for turn in 0..3 {
    rank = (likeliest + turn) % 3
    form = offered[rank]

    // A level line has the same items as offsets, and a longer header.
    if form == :line(Slope { whole: 0, fraction: 0 }) { continue }

    limit = best.size() + Int(rank < best_rank)
    if quick.cheapest(form, items[rank][form.skipped()..count], pairs[rank], limit) is some(found) {
      (best, best_rank) = (found, rank)
    }
  }

  best
}

// Returns the median of the slopes between values that are half a block apart. Outliers hardly move
// it, where one would tilt a least-squares line, or a line through the two ends.
inline fn fit_slope(values: [u64]) -> Slope {
  require 2 <= values.size <= block_size

  run = values.size / 2
  var rises = [0; block_size / 2]
  for i in 0..run { rises[i] = Int.wrap(values[i + run] -% values[i]) }
  rise = median.of(rises[..run])
  Slope { whole: u64.wrap(rise.floor_div(run)), fraction: u8(rise.floor_mod(run) * 256 / run) }
}
