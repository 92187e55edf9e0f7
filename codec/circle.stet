// Finds the base that leaves the fewest patches.
//
// Distances wrap, so a block's items lie on a circle of 2^64 numbers, and a width is a window of
// 2^width numbers on it. Once the items are sorted, one pass finds where the window holds the most.

must only panic explicitly

part proofs/circle

import sorted/numbers
import ./block { Length, to_zigzag }
import ./fields { Count, Width, block_size }
import ./offers
import ./proofs/counts

// The items in order, twice over, so that a window can pass the largest and go on to the smallest.
pub type Circle {
  items: [u64; 2 * block_size],
  count: Length,
  pub readonly given: ProofOnly<List<u64>>,
}
  claim @given.size == @count and is_permutation(@items[..@count], @given)
  claim every j in 0..@count {
    every i in 0..j { @items[i] <= @items[j] }
  }
  claim every i in @count..2 * @count { @items[i] == @items[i - @count] }

pub inline fn Circle.new(items: [u64]) -> Circle {
  require 1 <= items.size <= block_size
  claim result.given == items

  count = items.size
  var laps = [u64(0); 2 * block_size]
  laps[..count].copy_from(items)
  numbers.sort_u64s(edit laps[..count])
  laps.copy_items(0, count, count)
  Circle { items: laps, count, given: proof_only(items) }
}

// A base, and the patches for the items that are too far from it.
pub data Window { base: u64, patch_count: u8, patch_width: Width }
  where (patch_count == 0) == (patch_width == 0)

// Returns the window that starts at an item and holds the most. A tie goes to the lowest base.
pub simd fn Circle.fullest_window(self, width: Width) -> Window {
  claim width + result.patch_width <= 64
  claim offers.is_best_base(@given, result.base, width)
  claim result.patch_count == @count - offers.held(@given, result.base, width)
  claim result.patch_width == offers.patch_width(@given, result.base, width) by {
    offers.patches_fit(@given, result.base, width)
  }

  proof has_each_item(self)
  if width == 64 or @count == 1 {
    return Window { base: @items[0], patch_count: 0, patch_width: 0 }
  }

  limit = fields.largest(width)
  var base = @items[0], held = 1
  for start in 0..@count {
    invariant 1 <= held < @count and @given.has(base)
    invariant if start == 0 {
      base == @items[0] and held == 1
    } else {
      base <= @items[start - 1] and held == offers.held(@given, base, width)
    }

    invariant every earlier in 0..start { offers.is_as_good(@given, base, @items[earlier], width) }

    first = @items[start]
    proof if start == 0 or first != @items[start - 1] { window_is_a_run(self, start, width) }
    if @items[start + held] -% first > limit { continue }

    // From a repeated item, going all the way round to its twin would look like no distance.
    if start > 0 and first == @items[start - 1] { continue }

    base = first
    spec most_so_far = held
    while held < @count and @items[start + held] -% first <= limit { held += 1 }

    prove held == @held_from(start, width) and held > most_so_far
    if held == @count { return Window { base, patch_count: 0, patch_width: 0 } }
  }

  // A patch for an item just below the base is -1, which still takes a bit.
  Window { base, patch_count: u8(@count - held), patch_width: max(@reach(base) - width, 1) }
}

// Returns the bits that every item's distance from the base needs, as a zigzag code.
simd fn Circle.reach(self, base: u64) -> Width {
  claim result == offers.reach(@given, base) by {
    offers.order_is_ignored(@items[..@count], @given, base, 0)
  }

  var all_bits = u64(0)
  for i, item in @items[..@count] {
    invariant all_bits.bit_width() == offers.reach(@items[..@count][..i], base)

    proof offers.width_of_either(all_bits, to_zigzag(item -% base))
    all_bits |= to_zigzag(item -% base)
  }

  all_bits.bit_width()
}

// FORMAT.md's usual width is the narrowest that holds this many of a form's items, and it wins a
// tie. The quick and the thorough search have to give the same block, so both start from this.
pub inline fn usually_held(count: Length) -> Length { (7 * count).ceil_div(8) }

// What's known about the patches at every width, whatever the base.
pub type Bounds { most: Share, half: Share, few: Share, least_reach: Width }

// A window that's narrower than `width` leaves at least `patch_count` items out.
type Share { width: Width, patch_count: Count }

spec fn Share.is_true_of(self, items: [u64]) -> Bool {
  every width in 0..@width {
    every base in items { items.size - offers.held(items, base, width) >= @patch_count }
  }
}

pub spec fn Bounds.are_true_of(self, items: [u64]) -> Bool {
  @most.is_true_of(items)
    and @half.is_true_of(items)
    and @few.is_true_of(items)
    and every base in items { offers.reach(items, base) >= @least_reach }
}

pub fn Circle.bounds(self) -> Bounds {
  claim result.are_true_of(@given)

  proof has_each_item(self)
  prove every base in @given {
    offers.reach(@given, base) >= offers.reach(@given, @items[0]) - 2
  } by {
    offers.reaches_are_close(@given, @items[0], base)
  }

  Bounds {
    most: @share(usually_held(@count)),
    half: @share(@count.ceil_div(2)),
    few: @share(@count.ceil_div(16)),
    // Any base is at least half as far from one of two items as they are from each other. That's
    // one bit less, and a zigzag code can be a bit shorter again in the other direction.
    least_reach: max(@reach(@items[0]) - 2, 0),
  }
}

// Finds the narrowest window that holds this many items. Repeated items can make the answer too
// narrow, which only weakens the bound.
simd fn Circle.share(self, held: Length) -> Share {
  require held <= @count
  claim result.is_true_of(@given)

  var span = u64.max_value()
  for start in 0..@count { span = min(span, @items[start + held - 1] -% @items[start]) }
  prove every width in 0..span.bit_width() {
    every base in @given { offers.held(@given, base, width) < held }
  } by {
    no_window_is_narrower(self, held, span, base, width)
  }

  Share { width: span.bit_width(), patch_count: @count - held + 1 }
}

pub fn Bounds.likely_width(self) -> Width { @most.width }

pub fn Bounds.least_patch_count(self, width: Width) -> Count {
  if width < @few.width { return @few.patch_count }
  if width < @half.width { return @half.patch_count }
  if width < @most.width { @most.patch_count } else { 0 }
}

// This only applies if there are patches.
pub fn Bounds.least_patch_width(self, width: Width) -> Width { max(@least_reach - width, 1) }
