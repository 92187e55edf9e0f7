// Finds the cheapest way to store a block.
//
// Each form is offered at each width, with the base that leaves the fewest patches. Finding that
// base is the slow part, so the likeliest form goes first, and a width is passed over if even a
// lower bound on its price is too high.

must only panic explicitly

import cpu/simd512
import ./block { Block }
import ./fields { block_size }
import ./forms { Form, Slope }
import ./median
import ./pairs { Pairs }
import ./quick
import ./rows
import ./thorough
import ./word { Word }

pub simd fn cheapest<T: Word>(chunk: [T]) -> Block {
  require 1 <= chunk.size <= block_size
  claim result.count == chunk.size

  simd512.enable()
  rows.fetch_next_block(chunk)
  count = chunk.size
  first = chunk[0].to_bits()

  // Every other form would have to store this value too, and has a longer header.
  if chunk.all(value => value.to_bits() == first) {
    return Block { form: :constant, count, base: first }
  }

  // Each form's pairs follow from how much the values rise in half a block.
  half = count / 2
  var rises = [0; pairs.max_count + 1]
  for i in 0..half {
    rises[i] = Int.wrap(chunk[i + half].to_bits() -% chunk[i].to_bits())
  }

  slope = fit_slope(rises[..half])

  // A tie goes to the earlier form, which is the quicker to decode.
  forms_by_rank = [Form.offsets, :line(slope), :differences(first)]
  if count <= max_tiny_count { return cheapest_of_few(chunk, forms_by_rank) }

  pairs_by_rank = [
    Pairs.new(half, i => u64.wrap(rises[i])),
    Pairs.new(half, i => u64.wrap(rises[i]) -% slope.rise(u8(i), u8(half))),
    Pairs.new(half - 1, i => u64.wrap(rises[i + 1] -% rises[i])),
  ]

  var likeliest = 0
  for rank in 1..3 {
    if pairs_by_rank[rank].total_width < pairs_by_rank[likeliest].total_width { likeliest = rank }
  }

  // No base has a longer code than this one, so offsets at the full width take no more than this.
  var best = Block { form: :offsets, count, base: 1 << 63, width: 64 }, best_rank = 3
  var best_size = best.size(), items = [u64(0); block_size]
  for turn in 0..3 {
    rank = (likeliest + turn) % 3
    form = forms_by_rank[rank]
    limit = best_size + Int(rank < best_rank)

    // A level line has the same items as offsets, and a longer header.
    if form == :line(Slope { whole: 0, fraction: 0 }) { continue }
    if not quick.has_chance(form, count, pairs_by_rank[rank], limit) { continue }

    forms.to_items(form, chunk, 0, edit items[..count])
    if quick.cheapest(form, items[form.skipped()..count], pairs_by_rank[rank], limit)
        is some(found) {
      (best, best_size, best_rank) = (found, found.size(), rank)
    }
  }

  if best_size < 8 * count { return best }

  // Offsets at the full width win any tie.
  unpacked = at_full_width(chunk)
  if unpacked.size() <= best_size { unpacked } else { best }
}

// So few items are sorted sooner than their pairs and keys are worked out.
const max_tiny_count = 8

inline fn cheapest_of_few<T: Word>(chunk: [T], forms_by_rank: [Form; 3]) -> Block {
  require 2 <= chunk.size <= max_tiny_count
  claim result.count == chunk.size

  var best = at_full_width(chunk), items = [u64(0); max_tiny_count]
  for form in forms_by_rank {
    if Block { form, count: chunk.size, base: 0 }.size() >= best.size() { continue }

    forms.to_items(form, chunk, 0, edit items[..chunk.size])
    best = thorough.cheapest(form, items[form.skipped()..chunk.size], best.size()) else best
  }

  best
}

inline fn at_full_width<T: Word>(chunk: [T]) -> Block {
  require 1 <= chunk.size <= block_size

  var lowest = u64.max_value()
  for value in chunk { lowest = min(lowest, value.to_bits()) }
  Block { form: :offsets, count: chunk.size, base: lowest, width: 64 }
}

// Returns the median of the slopes between values that are half a block apart. Outliers hardly move
// it, where one would tilt a least-squares line, or a line through the two ends.
inline fn fit_slope(rises: [Int]) -> Slope {
  require 1 <= rises.size <= pairs.max_count

  run = rises.size
  rise = median.of(rises)
  Slope { whole: u64.wrap(rise.floor_div(run)), fraction: u8(rise.floor_mod(run) * 256 / run) }
}
