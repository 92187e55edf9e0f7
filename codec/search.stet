// Finds the cheapest way to store a block.
//
// Each form is offered at each width, with the base that leaves the fewest patches. Finding that
// base is the slow part, so the likeliest form goes first, and a width is passed over if even a
// lower bound on its price is too high.

must not panic

part proofs/search

import cpu/simd512
import sorted/numbers
import ./block { Block }
import ./fields { block_size }
import ./format
import ./forms { Form, Slope }
import ./median
import ./offers
import ./pairs { Pairs }
import ./proofs/counts
import ./quick
import ./rows
import ./thorough
import ./word { Word, bits_of, lowest_bits }

pub simd fn cheapest<T: Word>(chunk: [T]) -> Block {
  require 1 <= chunk.size <= block_size
  claim result.count == chunk.size
  claim offers.suits(result, bits_of(chunk))
  claim offers.is_cheapest(result, bits_of(chunk))

  spec values = bits_of(chunk)
  simd512.enable()
  rows.fetch_next_block(chunk)
  count = chunk.size
  first = chunk[0].to_bits()

  // Every other form would have to store this value too, and has a longer header.
  if chunk.all(value => value.to_bits() == first) {
    proof constant_is_cheapest(values)
    return Block { form: :constant, count, base: first }
  }

  // Each form's pairs follow from how much the values rise in half a block.
  half = count / 2
  var rises = [0; pairs.max_count + 1]
  for i in 0..half {
    rises[i] = Int.wrap(chunk[i + half].to_bits() -% chunk[i].to_bits())
  }

  prove rises[..half] == offers.rises(values)
  slope = fit_slope(rises[..half], proof_only(values))

  // A tie goes to the earlier form, which is the quicker to decode.
  forms_by_rank = [Form.offsets, :line(slope), :differences(first)]
  prove not values.all(value => value == values[0])
  if count <= max_tiny_count { return cheapest_of_few(chunk, forms_by_rank) }

  pairs_by_rank = [
    Pairs.new(half, i => u64.wrap(rises[i])),
    Pairs.new(half, i => u64.wrap(rises[i]) -% slope.rise(u8(i), u8(half))),
    Pairs.new(half - 1, i => u64.wrap(rises[i + 1] -% rises[i])),
  ]

  proof {
    pairs_of_offsets(pairs_by_rank[0], values)
    pairs_of_line(pairs_by_rank[1], slope, values)
    pairs_of_differences(pairs_by_rank[2], values)
  }

  cheapest_of_many(chunk, forms_by_rank, pairs_by_rank)
}

inline fn cheapest_of_many<T: Word>(
  chunk: [T],
  forms_by_rank: [Form; 3],
  pairs_by_rank: [Pairs; 3],
) -> Block {
  require 2 <= chunk.size <= block_size

  spec values = bits_of(chunk)
  proved require are_offered(forms_by_rank, values)
  proved require every rank, form in forms_by_rank {
    pairs_by_rank[rank].are_a_floor(form, offers.items_of(form, values))
  }

  claim result.count == chunk.size and offers.suits(result, values)
  claim every form in forms_by_rank { beats(result.size(), form, values) }

  count = chunk.size
  var likeliest = 0
  for rank in 1..3 {
    if pairs_by_rank[rank].total_width < pairs_by_rank[likeliest].total_width { likeliest = rank }
  }

  // No base has a longer code than this one, so offsets at the full width take no more than this.
  // It isn't one of the offers, so it has no rank, and loses a tie to any form.
  var best = Block { form: :offsets, count, base: 1 << 63, width: 64 }, best_rank: Int? = none
  var best_size = best.size(), items = [u64(0); block_size]
  proof full_width_suits(best, values)
  for turn in 0..3 {
    invariant offers.suits(best, values) and best_size == best.size()
    invariant every earlier in 0..turn {
      forms_by_rank[(likeliest + earlier) % 3] == level
        or beats(best_size, forms_by_rank[(likeliest + earlier) % 3], values)
    }

    rank = (likeliest + turn) % 3
    form = forms_by_rank[rank]
    wins_a_tie = if best_rank is some(other) { rank < other } else { true }
    limit = best_size + Int(wins_a_tie)

    // A level line has the same items as offsets, and a longer header.
    if form == level { continue }
    spec wanted = offers.items_of(form, values)
    if not quick.has_chance(form, count, pairs_by_rank[rank], limit, proof_only(wanted)) {
      continue
    }

    forms.to_items(form, chunk, 0, edit items[..count])
    prove items[form.skipped()..count] == wanted
    if quick.cheapest(form, items[form.skipped()..count], pairs_by_rank[rank], limit)
        is some(found) {
      (best, best_size, best_rank) = (found, found.size(), rank)
    }
  }

  prove every form in forms_by_rank { form == level or beats(best_size, form, values) }

  proof level_is_no_cheaper(best_size, values)
  prove every form in forms_by_rank { beats(best_size, form, values) }
  if best_size < 8 * count { return best }

  // Offsets at the full width win any tie.
  unpacked = at_full_width(chunk)
  if unpacked.size() > best_size { return best }

  unpacked
}

const level = Form.line(Slope { whole: 0, fraction: 0 })

// So few items are sorted sooner than their pairs and keys are worked out.
const max_tiny_count = 8

inline fn cheapest_of_few<T: Word>(chunk: [T], forms_by_rank: [Form; 3]) -> Block {
  require 2 <= chunk.size <= max_tiny_count

  spec values = bits_of(chunk)
  proved require are_offered(forms_by_rank, values)
  claim result.count == chunk.size and offers.suits(result, values)
  claim every form in forms_by_rank { beats(result.size(), form, values) }

  var best = at_full_width(chunk), items = [u64(0); max_tiny_count]
  for rank, form in forms_by_rank {
    invariant every earlier in 0..rank { beats(best.size(), forms_by_rank[earlier], values) }

    proof header_is_a_floor(form, values)
    if Block { form, count: chunk.size, base: 0 }.size() >= best.size() { continue }

    forms.to_items(form, chunk, 0, edit items[..chunk.size])
    prove items[form.skipped()..chunk.size] == offers.items_of(form, values)
    best = thorough.cheapest(form, items[form.skipped()..chunk.size], best.size()) else best
  }

  best
}

inline fn at_full_width<T: Word>(chunk: [T]) -> Block {
  require 1 <= chunk.size <= block_size
  claim offers.suits(result, bits_of(chunk))

  Block { form: :offsets, count: chunk.size, base: lowest_bits(chunk), width: 64 }
}

// Returns the median of the slopes between values that are half a block apart. Outliers hardly move
// it, where one would tilt a least-squares line, or a line through the two ends.
inline fn fit_slope(rises: [Int], values: ProofOnly<List<u64>>) -> Slope {
  require 1 <= rises.size <= pairs.max_count
  proved require values.size <= block_size and rises == offers.rises(values)
  claim offers.line(values) == :line(result)

  run = rises.size
  rise = median.of(rises)
  proof {
    counts.rank_in_sorted(numbers.sorted_copy(rises), rises, run / 2)
    counts.only_one_has_rank(rises, rise, numbers.sorted_copy(rises)[run / 2], run / 2)
  }

  Slope { whole: u64.wrap(rise.floor_div(run)), fraction: u8(rise.floor_mod(run) * 256 / run) }
}
