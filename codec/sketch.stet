// Finds the base that leaves the fewest patches, as a Circle does, from keys of 15 bits that are
// many times quicker to sort than the items.
//
// The keys lie on a small circle, in the items' order. They measure from an origin in steps of
// 2^shift, and all the items that are out of range share the last key. So no two keys are further
// apart than their items, and no window holds more items than the keys say that it could. A window
// that's checked against the items, and does hold that many, has to be the fullest.

must not panic

part proofs/sketch

import ./block { Length }
import ./fields { Width, block_size }
import ./network { keys_per_row }
import ./offers
import ./proofs/counts

pub const key_width = 15
const key_count = 1 << key_width
const last_key = key_count - 1

// With the largest shift, the keys go all the way round.
pub const max_shift = 64 - key_width
pub type Shift = Int where 0 <= it <= max_shift

// `keys` has them in order, and then again with `key_count` added, for a second lap.
pub type Sketch {
  keys: [u16; 2 * block_size + keys_per_row],
  count: Length,
  origin: u64,
  shift: Shift,
  pub readonly given: ProofOnly<List<u64>>,
}
  claim @given.size == @count and @origin & fields.largest(@shift) == 0
  claim network.is_in_order(@keys[..@count])
  claim is_permutation(@keys[..@count], keys_of(@given, @origin, @shift))
  claim every i in 0..2 * @count {
    if i < @count { @keys[i] <= last_key } else { @keys[i] == @keys[i - @count] + key_count }
  }

spec fn keys_of(items: [u64], origin: u64, shift: Shift) -> [u16] {
  items.map(item => key_of(item, origin, shift))
}

// Whether every window of this width holds fewer items than that.
pub spec fn Sketch.holds_fewer(self, width: Width, held: Int) -> Bool {
  every base in @given { offers.held(@given, base, width) < held }
}

// Any center and shift give right answers. They're most useful if the range takes in most items.
pub inline fn Sketch.new(items: [u64], center: u64, shift: Shift) -> Sketch {
  require 1 <= items.size <= block_size
  claim result.given == items

  // No key's step may pass through 0, so that the lowest base as an unsigned number can be found.
  count = items.size
  origin = ((center >> shift) -% key_count / 2) <<% shift
  var keys = [u16(last_key); 2 * block_size + keys_per_row]
  for i, item in items { keys[i] = key_of(item, origin, shift) }
  prove keys[..count] == keys_of(items, origin, shift)
  network.sort(edit keys, count)
  spec lap = keys[..count]

  // Going backward, a row's second lap never lands on keys that have yet to be copied.
  for number in reverse 0..count.ceil_div(keys_per_row) {
    invariant every i in 0..count { keys[i] == lap[i] }
    invariant every i in count + number * keys_per_row..2 * count {
      keys[i] == lap[i - count] + key_count
    }

    var row = [u16(0); keys_per_row]
    for k in 0..keys_per_row { row[k] = keys[number * keys_per_row + k] | key_count }
    for k in 0..keys_per_row { keys[count + number * keys_per_row + k] = row[k] }
  }

  prove keys[..count] == lap
  Sketch { keys, count, origin, shift, given: proof_only(items) }
}

inline fn key_of(item: u64, origin: u64, shift: Shift) -> u16 {
  u16(min((item -% origin) >> shift, last_key))
}

// Returns a width such that no narrower window holds this many items.
pub inline fn Sketch.least_width(self, held: Length) -> Width {
  require held <= @count
  claim every width in 0..result { @holds_fewer(width, held) }

  span = u64(@least_of_windows(held, (first, last) => last -% first))

  // The first window stays in the first lap, so the least span is under a lap.
  prove span <= @span(0, held) and span <= last_key
  prove every width in 0..width_for(span, @shift) {
    every base in @given { offers.held(@given, base, width) < held }
  } by {
    too_narrow(span, @shift, width)
    window_shows_in_keys(self, base, width, held)
  }

  width_for(span, @shift)
}

// Items whose keys are `span` apart are more than `span - 1` steps apart.
inline fn width_for(span: u64, shift: Shift) -> Width {
  require span <= last_key

  if span <= 1 { return Int(span) }
  if shift == 0 { span.bit_width() } else { (span - 1).bit_width() + shift }
}

// Returns how far apart the keys of a window's items can be.
inline fn key_limit(width: Width, shift: Shift) -> u16 {
  u16(min((fields.largest(width) >> shift) + u64(Int(width > 0 and shift > 0)), last_key))
}

// Returns the most items that a window could hold, if that's known to be within these limits.
pub inline fn Sketch.most_held(self, width: Width, at_least: Length, at_most: Length) -> Length {
  require at_least <= at_most <= @count
  claim at_least <= result <= at_most and (result == at_most or @holds_fewer(width, result + 1))

  var low = at_least, high = at_most
  while low < high {
    invariant at_least <= low <= high <= at_most
      and (high == at_most or @holds_fewer(width, high + 1))

    middle = (low + high + 1) / 2
    does_fit = @least_width(middle) <= width
    low = if does_fit { middle } else { low }
    high = if does_fit { high } else { middle - 1 }
  }

  low
}

// Returns the lowest item from which a window could hold this many. Returns none if there's no
// such item, or it may be among those that are out of range.
pub inline fn Sketch.lowest_base(self, items: [u64], width: Width, held: Length) -> u64? {
  require held <= @count
  proved require items == @given
  claim if result is some(base) {
    items.has(base)
      and every other in items { offers.held(items, other, width) < held or base <= other }
  }

  limit = key_limit(width, @shift)
  zero = key_of(0, @origin, @shift)
  above_zero = @least_of_windows(held, (first, last) => {
    if last -% first <= limit { (first -% zero) & last_key } else { u16.max_value() }
  })

  key = (zero +% above_zero) & last_key
  if key == last_key or above_zero == u16.max_value() { return none }

  prove every other in items {
    if offers.held(items, other, width) >= held {
      key_gap(zero, key) <= key_gap(zero, key_of(other, @origin, @shift))
    }
  } by {
    window_shows_in_keys(self, other, width, held)
  }

  base = @lowest_with_key(items, key)
  prove every other in items { offers.held(items, other, width) < held or base <= other } by {
    lower_item_has_lower_key(other, base, @origin, @shift)
  }

  base
}

inline fn Sketch.lowest_with_key(self, items: [u64], key: u16) -> u64 {
  require key < last_key
  proved require any item in items { key_of(item, @origin, @shift) == key }
  claim items.has(result) and key_of(result, @origin, @shift) == key
  claim every item in items { key_of(item, @origin, @shift) != key or result <= item }

  floor = @origin +% (u64(key) << @shift)
  proof items_of_key(floor, key, @origin, @shift)
  prove every item in items {
    (key_of(item, @origin, @shift) == key) == (item -% floor <= fields.largest(@shift))
  } by {
    items_of_key(item, key, @origin, @shift)
  }

  if @shift == 0 { return floor }

  var nearest = u64.max_value()
  for i, item in items {
    invariant every j in 0..i { nearest <= items[j] -% floor }
    invariant nearest == u64.max_value() or items.has(floor +% nearest)

    nearest = min(nearest, item -% floor)
  }

  floor +% nearest
}

// Returns the least measure of the first and last keys of any `held` keys in a row.
inline fn Sketch.least_of_windows(self, held: Length, measure: fn(u16, u16) -> u16) -> u16 {
  proved require held <= @count
  claim every start in 0..@count { result <= measure(@keys[start], @keys[start + held - 1]) }
  claim result == u16.max_value()
    or any start in 0..@count { result == measure(@keys[start], @keys[start + held - 1]) }

  var least = [u16.max_value(); keys_per_row]
  for number in 0..@count.ceil_div(keys_per_row) {
    invariant every at in 0..min(number * keys_per_row, @count) {
      least[at % keys_per_row] <= measure(@keys[at], @keys[at + held - 1])
    }

    invariant every k in 0..keys_per_row {
      least[k] == u16.max_value()
        or any at in 0..@count { least[k] == measure(@keys[at], @keys[at + held - 1]) }
    }

    start = number * keys_per_row
    left = u16(@count - start)
    for k in 0..keys_per_row {
      measured = measure(@keys[start + k], @keys[start + held - 1 + k])
      least[k] = min(least[k], if u16(k) < left { measured } else { u16.max_value() })
    }
  }

  var lowest = u16.max_value()
  for k in 0..keys_per_row { lowest = min(lowest, least[k]) }
  lowest
}
