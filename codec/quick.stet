// Finds a form's cheapest width, nearly always without sorting its items in full.

must only panic explicitly

import masks
import cpu/simd512
import ./block { Block, Length, to_zigzag }
import ./fields { Count, Width, block_size, packed_size }
import ./forms { Form }
import ./pairs { Pairs }
import ./sketch { Shift, Sketch }
import ./thorough

// A size in bytes. No block comes near this limit, even with a patch for every item.
pub type Limit = Int where 0 <= it <= 32 * block_size

// Returns false if the pairs alone show that no width is under the limit.
pub inline fn has_chance(form: Form, count: Length, pairs: Pairs, limit: Limit) -> Bool {
  require form is not :constant

  var search = Search.new(form, count, pairs, limit)
  search.next_width() is not none
}

// Returns what `thorough.cheapest` does.
pub simd fn cheapest(form: Form, items: [u64], pairs: Pairs, limit: Limit) -> Block? {
  require form is not :constant, 1 <= items.size <= block_size - form.skipped()
  claim if result is some(found) { found.count == items.size + form.skipped() }

  simd512.enable()
  var search = Search.new(form, items.size + form.skipped(), pairs, limit)
  _ = try search.next_width()
  center = middle_of(items[0], items[items.size / 2], items[items.size - 1])

  // If most items are the same, that one is the base at width 0, and often nothing else comes
  // close.
  if search.is_open(0) and 4 * pairs.least_patch_count(0) < 3 * pairs.count {
    candidate = search.block_at(items, center, 0)
    if 2 * Int(candidate.patch_count) < items.size {
      search.consider(candidate)
      if search.next_width() is none { return search.best }
    }
  }

  keys = Sketch.new(items, center, shift_for(pairs))
  search.try_widths(items, keys) catch _ { return thorough.cheapest(form, items, limit) }
  search.best
}

// Returns the one that's between the others, so that a single outlier isn't chosen.
inline fn middle_of(a: u64, b: u64, c: u64) -> u64 {
  (to_b, to_c) = (Int.wrap(b -% a), Int.wrap(c -% a))
  a +% u64.wrap(max(min(to_b, to_c), min(max(to_b, to_c), 0)))
}

// Returns the least shift that leaves room in the keys for several times a typical pair's distance.
inline fn shift_for(pairs: Pairs) -> Shift {
  if 2 * pairs.least_patch_count(12) <= pairs.count { return 0 }

  var shift = 0
  for step in [32, 16, 8, 4, 2, 1] {
    if shift + step < 49 and 2 * pairs.least_patch_count(11 + shift + step) > pairs.count {
      shift += step
    }
  }

  shift + 1
}

// The keys are too coarse to give the answer.
type Unsettled {}

type Search {
  form: Form,
  count: Length,
  pairs: read Pairs,
  least_header: Size,
  to_beat: Limit,
  best: Block? = none,
  is_tied: Bool = false,
  open_widths: u64 = u64.max_value(),  // A bit for each width below 64 that's still to be tried.
  is_full_width_open: Bool = true,
} where best is none or best?.count == count

inline fn Search.new(form: Form, count: Length, pairs: Pairs, limit: Limit) -> Search {
  least_header = Block { form, count, base: 0 }.header_size()
  Search { form, count, pairs, least_header, to_beat: limit }
}

inline fn Search.is_open(self, width: Width) -> Bool {
  if width == 64 { @is_full_width_open } else { (@open_widths >> width) & 1 == 1 }
}

inline fn Search.close(edit self, width: Width) {
  if width == 64 { @is_full_width_open = false } else { @open_widths &= ~(u64(1) << width) }
}

// Returns the narrowest open width that the pairs don't rule out.
inline fn Search.next_width(edit self) -> Width? {
  // Each pass closes a width.
  for _ in 0..=64 {
    width = @open_widths.trailing_zeros()
    room = @room(width)
    if room < 0 or not @is_open(width) { return none }

    patch_count = @pairs.least_patch_count(width)
    if patch_count * @patch_bits(width) <= 8 * max(room - 1, 0) { return width }
    @close(width)
  }

  none
}

// Closes each width below `end` that's too costly with this many patches.
inline fn Search.rule_out(edit self, end: Width, patch_count: Length) {
  (count, patches) = (u16(@count), u16(patch_count))
  widest = u16(@pairs.least_patch_width(0))
  room = u16(max(@room(0) - 1, 0))
  var sizes = [u16(0); 64]
  for k in 0..64 {
    width = u16(k)
    patch_bits = 8 + max(widest, width + 1) - width
    sizes[k] = ((count * width + 7) >> 3) + ((patches * patch_bits + 7) >> 3)
  }

  too_costly = masks.bitmask_x64(k => sizes[k] > room)
  @open_widths &= ~(too_costly & fields.largest(end))
}

// Returns the bytes that are left for patches in a block that wins, or ties with this form's best.
inline fn Search.room(self, width: Width) -> Int {
  @to_beat - Int(@best is none) - @least_header - packed_size(@count, width)
}

// Returns the fewest bits that a patch could take, with its position.
inline fn Search.patch_bits(self, width: Width) -> Int { 8 + @pairs.least_patch_width(width) }

// Returns how many items a window has to hold to have a chance.
inline fn Search.least_held(self, items: [u64], width: Width) -> Length {
  max(items.size - 8 * max(@room(width) - 1, 0) / @patch_bits(width), 1)
}

inline fn Search.try_widths(edit self, items: [u64], keys: Sketch) fails Unsettled {
  // Starting with the usual width rules out most of the others.
  most = (7 * items.size).ceil_div(8)
  usual = keys.least_width(most)
  @rule_out(usual, items.size - most + 1)
  var next: Width? = if @is_open(usual) and @room(usual) >= 0 { usual } else { @next_width() }
  for _ in 0..=64 {
    width = next else break
    @close(width)
    at_least = @least_held(items, width)
    at_most = items.size - @pairs.least_patch_count(width)
    if at_least <= at_most {
      needed = keys.least_width(at_least)
      if needed <= width {
        known = if width >= usual { most.clamp(at_least, at_most) } else { at_least }
        held = keys.most_held(width, known, at_most)
        @try_width(items, keys, width, held)
        if held < at_most { @rule_out(width, items.size - held) }
      } else {
        @rule_out(needed, items.size - at_least + 1)
      }
    }

    next = @next_width()
  }

  if @is_tied { fail Unsettled {} }
}

inline fn Search.try_width(edit self, items: [u64], keys: Sketch, width: Width, held: Length)
    fails Unsettled {
  base = if width == 64 {
    var lowest = u64.max_value()
    for item in items { lowest = min(lowest, item) }
    lowest
  } else {
    keys.lowest_base(items, width, held) else fail Unsettled {}
  }

  candidate = @block_at(items, base, width)
  if candidate.patch_count != items.size - held { fail Unsettled {} }
  @consider(candidate)
}

inline fn Search.consider(edit self, candidate: Block) {
  require candidate.count == @count

  @close(candidate.width)
  size = candidate.size()
  if size < @to_beat {
    (@best, @to_beat, @is_tied) = (candidate, size, false)
  } else if size == @to_beat and @best is not none {
    @is_tied = true
  }
}

// Returns the block that has this base, which is one of the items.
inline fn Search.block_at(self, items: [u64], base: u64, width: Width) -> Block {
  limit = fields.largest(width)
  var patch_count = 0, all_bits = u64(0)
  for item in items {
    patch_count += Int(item -% base > limit)
    all_bits |= to_zigzag(item -% base)
  }

  // A patch for an item just below the base is -1, which still takes a bit.
  patch_width = if patch_count == 0 { 0 } else { max(all_bits.bit_width() - width, 1) }
  Block {
    form: @form,
    count: @count,
    base,
    width,
    patch_count: u8.of(patch_count) else panic("a base isn't one of its block's items"),
    patch_width,
  }
}
