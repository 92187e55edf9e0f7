// Finds a form's cheapest width, nearly always without sorting its items in full.

must not panic

part proofs/quick

import masks
import cpu/simd512
import ./block { Block, Length, to_zigzag }
import ./circle
import ./fields { Count, Width, block_size, packed_size }
import ./forms { Form }
import ./offers
import ./pairs { Pairs }
import ./sketch { Shift, Sketch }
import ./thorough
import ./word { lowest_bits }

// A size in bytes. No block comes near this limit, even with a patch for every item.
pub type Limit = Int where 0 <= it <= 32 * block_size

// Returns false if the pairs alone show that no width is under the limit.
pub inline fn has_chance(
  form: Form,
  count: Length,
  pairs: Pairs,
  limit: Limit,
  items: ProofOnly<List<u64>>,
) -> Bool {
  require form is not :constant
  proved require count == items.size + form.skipped() and pairs.are_a_floor(form, items)
  claim result or offers.is_unbeaten(limit, form, items)

  var search = Search.new(form, count, pairs, limit, items)
  search.next_width() is not none
}

// Returns what `thorough.cheapest` does.
pub simd fn cheapest(form: Form, items: [u64], pairs: Pairs, limit: Limit) -> Block? {
  require form is not :constant, 1 <= items.size <= block_size - form.skipped()
  proved require pairs.are_a_floor(form, items)
  claim if result is some(found) { found.count == items.size + form.skipped() }
  claim offers.is_cheapest_under(limit, result, form, items)

  simd512.enable()
  var search = Search.new(form, items.size + form.skipped(), pairs, limit, proof_only(items))
  _ = try search.next_width()
  center = middle_of(items[0], items[items.size / 2], items[items.size - 1])

  // If most items are the same, that one is the base at width 0, and often nothing else comes
  // close.
  if search.is_open(0) and 4 * pairs.least_patch_count(0) < 3 * pairs.count {
    candidate = search.block_at(items, center, 0)
    if 2 * Int(candidate.patch_count) < items.size {
      proof majority_is_best(items, center)
      search.consider(candidate)
      if search.next_width() is none { return search.best }
    }
  }

  keys = Sketch.new(items, center, shift_for(pairs))
  search.try_widths(items, keys) catch _ { return thorough.cheapest(form, items, limit) }
  search.best
}

// Returns the one that's between the others, so that a single outlier isn't chosen.
inline fn middle_of(a: u64, b: u64, c: u64) -> u64 {
  claim result == a or result == b or result == c

  (to_b, to_c) = (Int.wrap(b -% a), Int.wrap(c -% a))
  a +% u64.wrap(max(min(to_b, to_c), min(max(to_b, to_c), 0)))
}

// The keys reach 2^(key_width - 1) steps each way from their center. A shift is chosen to make that
// eight times a typical pair's distance. Four times will do if it saves having a shift, since keys
// without one are exact. These only affect how often the keys settle the search, and not its
// answer.
const typical_shifted_width = sketch.key_width - 4
const max_unshifted_width = sketch.key_width - 3

// Returns the least shift that's enough for half of the pairs.
inline fn shift_for(pairs: Pairs) -> Shift {
  if not are_mostly_wider(pairs, max_unshifted_width) { return 0 }

  // This is a binary search for the largest shift that isn't enough.
  var shift = 0
  for step in [32, 16, 8, 4, 2, 1] {
    if shift + step < sketch.max_shift
        and are_mostly_wider(pairs, typical_shifted_width + shift + step) {
      shift += step
    }
  }

  shift + 1
}

inline fn are_mostly_wider(pairs: Pairs, width: Width) -> Bool {
  2 * pairs.least_patch_count(width) > pairs.count
}

// The keys are too coarse to give the answer.
type Unsettled {}

type Search {
  form: Form,
  count: Length,
  pairs: read Pairs,
  least_header: Size,
  to_beat: Limit,
  best: Block? = none,
  is_tied: Bool = false,
  open_widths: u64 = u64.max_value(),  // A bit for each width below 64 that's still to be tried.
  is_full_width_open: Bool = true,
  given: ProofOnly<List<u64>>,
  limit: ProofOnly<Int>,
} where best is none or best?.count == count
  claim @pairs.are_a_floor(@form, @given) and @count == @given.size + @form.skipped()
  claim @least_header == Block { form: @form, count: @count, base: 0 }.header_size()
  claim offers.is_best_so_far(@limit, @best, @to_beat, @form, @given)

  // No width is closed if it would beat the best so far.
  claim every width in 0..=64 {
    has_bit(@open_widths, width)
      or (width == 64 and @is_full_width_open)
      or @to_beat <= offers.offer(@form, @given, width).size()
  }

inline fn Search.new(
  form: Form,
  count: Length,
  pairs: Pairs,
  limit: Limit,
  given: ProofOnly<List<u64>>,
) -> Search {
  proved require count == given.size + form.skipped() and pairs.are_a_floor(form, given)

  least_header = Block { form, count, base: 0 }.header_size()
  Search { form, count, pairs, least_header, to_beat: limit, given, limit: proof_only(limit) }
}

inline fn Search.is_open(self, width: Width) -> Bool {
  if width == 64 { @is_full_width_open } else { (@open_widths >> width) & 1 == 1 }
}

inline fn Search.close(edit self, width: Width) {
  proved require @to_beat <= @price(width)
  claim every other in 0..=64 {
    @is_open(other) == ((old self).is_open(other) and other != width)
  }

  claim @still_open() <= (old self).still_open() - Int((old self).is_open(width))

  if width == 64 { @is_full_width_open = false } else { @open_widths &= ~(u64(1) << width) }
}

// Returns the narrowest open width that the pairs don't rule out.
inline fn Search.next_width(edit self) -> Width? {
  claim if result is some(width) { @is_open(width) } else { @is_over() }
  claim @still_open() <= (old self).still_open()

  loop {
    decreases @still_open()

    width = @open_widths.trailing_zeros()
    room = @room(width)
    prove every narrower in 0..width { not has_bit(@open_widths, narrower) }
    if room < 0 or not @is_open(width) {
      prove every wider in width..=64 { @to_beat <= @price(wider) } by {
        if room < 0 { no_room(self, width, wider) }
      }

      return none
    }

    patch_count = @pairs.least_patch_count(width)
    if patch_count * @patch_bits(width) <= 8 * max(room - 1, 0) { return width }
    proof too_many_patches(self, width, patch_count)
    @close(width)
  }
}

// Closes each width below `end` that's too costly with this many patches.
inline fn Search.rule_out(edit self, end: Width, patch_count: Length) {
  proved require every width in 0..end { patch_count <= @patches_at(width) }
  claim @still_open() <= (old self).still_open()

  (count, patches) = (u16(@count), u16(patch_count))
  widest = u16(@pairs.least_patch_width(0))
  room = u16(max(@room(0) - 1, 0))
  var sizes = [u16(0); 64]
  for k in 0..64 {
    width = u16(k)
    patch_bits = 8 + max(widest, width + 1) - width
    sizes[k] = ((count * width + 7) >> 3) + ((patches * patch_bits + 7) >> 3)
  }

  too_costly = masks.bitmask_x64(k => sizes[k] > room)
  prove every width in 0..end {
    if has_bit(too_costly, width) { @to_beat <= @price(width) }
  } by {
    prove sizes[width] == packed_size(@count, width) + (patch_count * @patch_bits(width) + 7) / 8
    if @room(width) < 0 {
      no_room(self, width, width)
    } else {
      too_many_patches(self, width, patch_count)
    }
  }

  @open_widths &= ~(too_costly & fields.largest(end))
}

// Returns the bytes that are left for patches in a block that wins, or ties with this form's best.
inline fn Search.room(self, width: Width) -> Int {
  @to_beat - Int(@best is none) - @least_header - packed_size(@count, width)
}

// Returns the fewest bits that a patch could take, with its position.
inline fn Search.patch_bits(self, width: Width) -> Int { 8 + @pairs.least_patch_width(width) }

// Returns how many items a window has to hold to have a chance.
inline fn Search.least_held(self, items: [u64], width: Width) -> Length {
  max(items.size - 8 * max(@room(width) - 1, 0) / @patch_bits(width), 1)
}

inline fn Search.try_widths(edit self, items: [u64], keys: Sketch) fails Unsettled {
  proved require items == @given and items == keys.given
  claim if succeeds { @is_over() }

  // Starting with the usual width rules out most of the others.
  most = circle.usually_held(items.size)
  usual = keys.least_width(most)
  @rule_out(usual, items.size - most + 1)
  var next: Width? = if @is_open(usual) and @room(usual) >= 0 { usual } else { @next_width() }
  while next is some(width) {
    decreases @still_open()
    invariant if next is some(open) { @is_open(open) } else { @is_over() }

    @settle(items, keys, width, if width >= usual { most } else { 1 })
    next = @next_width()
  }

  if @is_tied { fail Unsettled {} }
}

// Tries a width if it has a chance, and closes it. A window that wide probably holds `likely`
// items.
inline fn Search.settle(edit self, items: [u64], keys: Sketch, width: Width, likely: Length)
    fails Unsettled {
  proved require items == @given and items == keys.given and @is_open(width)
  claim if succeeds { @still_open() < (old self).still_open() }

  spec offer = offers.offer(@form, @given, width)
  prove @pairs.are_under(offer)
  at_least = @least_held(items, width)
  at_most = items.size - @pairs.least_patch_count(width)
  if at_least > at_most {
    proof too_few_held(self, width)
    return @close(width)
  }

  needed = keys.least_width(at_least)
  if needed > width {
    proof too_few_held(self, width)
    @close(width)
    return @rule_out(needed, items.size - at_least + 1)
  }

  held = keys.most_held(width, likely.clamp(at_least, at_most), at_most)
  prove every base in items { offers.held(items, base, width) <= held } by {
    prove offers.is_as_good(items, offer.base, base, width)
  }

  @try_width(items, keys, width, held)
  if held < at_most {
    prove every narrower in 0..width { items.size - held <= @patches_at(narrower) } by {
      narrower_holds_no_more(items, offers.offer(@form, items, narrower).base, narrower, width)
    }

    @rule_out(width, items.size - held)
  }
}

inline fn Search.try_width(edit self, items: [u64], keys: Sketch, width: Width, held: Length)
    fails Unsettled {
  proved require items == @given and items == keys.given and @is_open(width)
  proved require every base in items { offers.held(items, base, width) <= held }
  claim if succeeds { @still_open() < (old self).still_open() }

  base = if width == 64 {
    lowest_bits(items)
  } else {
    keys.lowest_base(items, width, held) else fail Unsettled {}
  }

  candidate = @block_at(items, base, width)
  if candidate.patch_count != items.size - held { fail Unsettled {} }
  @consider(candidate)
}

inline fn Search.consider(edit self, candidate: Block) {
  require candidate.count == @count
  proved require candidate.form == @form and offers.is_priced_for(candidate, @given)
  proved require offers.is_best_base(@given, candidate.base, candidate.width)
  claim @still_open() <= (old self).still_open() - Int((old self).is_open(candidate.width))

  proof offers.is_the_offer(candidate, @given)
  size = candidate.size()
  if size < @to_beat {
    (@best, @to_beat, @is_tied) = (candidate, size, false)
  } else if size == @to_beat and @best is not none {
    @is_tied = true
  }

  @close(candidate.width)
}

// Returns the block that has this base, which is one of the items.
inline fn Search.block_at(self, items: [u64], base: u64, width: Width) -> Block {
  proved require items == @given and items.has(base)
  claim result.form == @form and result.base == base and result.width == width
  claim offers.is_priced_for(result, items)

  limit = fields.largest(width)
  var patch_count = 0, all_bits = u64(0)
  for i, item in items {
    invariant patch_count == i - offers.held(items[..i], base, width)
    invariant all_bits.bit_width() == offers.reach(items[..i], base)

    proof offers.width_of_either(all_bits, to_zigzag(item -% base))
    patch_count += Int(item -% base > limit)
    all_bits |= to_zigzag(item -% base)
  }

  proof offers.patches_fit(items, base, width)

  // The base has no patch, so the count fits in a byte.
  prove 0 <= patch_count < block_size

  // A patch for an item just below the base is -1, which still takes a bit.
  patch_width = if patch_count == 0 { 0 } else { max(all_bits.bit_width() - width, 1) }
  Block { form: @form, count: @count, base, width, patch_count: u8(patch_count), patch_width }
}
