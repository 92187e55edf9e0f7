// Finds the base that leaves the fewest patches, as a Circle does, from keys of 15 bits that are
// many times quicker to sort than the items.
//
// The keys lie on a small circle, in the items' order. They measure from an origin in steps of
// 2^shift, and all the items that are out of range share the last key. So no two keys are further
// apart than their items, and no window holds more items than the keys say that it could. A window
// that's checked against the items, and does hold that many, has to be the fullest.

must only panic explicitly

import ./block { Length }
import ./fields { Width, block_size }
import ./network { keys_per_row }

const key_count = 1 << 15
const last_key = key_count - 1

// With the largest shift, the keys go all the way round.
pub type Shift = Int where 0 <= it <= 49

// `keys` has them in order, and then again with `key_count` added, for a second lap.
pub type Sketch {
  keys: [u16; 2 * block_size + keys_per_row],
  count: Length,
  origin: u64,
  shift: Shift,
}

// Any center and shift give right answers. They're most useful if the range takes in most items.
pub inline fn Sketch.new(items: [u64], center: u64, shift: Shift) -> Sketch {
  require 1 <= items.size <= block_size

  // No key's step may pass through 0, so that the lowest base as an unsigned number can be found.
  count = items.size
  origin = ((center >> shift) -% key_count / 2) <<% shift
  var sketch = Sketch { keys: [last_key; 2 * block_size + keys_per_row], count, origin, shift }
  edit keys = sketch.keys
  for i, item in items { keys[i] = key_of(item, origin, shift) }
  network.sort(edit keys, count)

  // Going backward, a row's second lap never lands on keys that have yet to be copied.
  for number in reverse 0..count.ceil_div(keys_per_row) {
    var row = [u16(0); keys_per_row]
    for k in 0..keys_per_row { row[k] = keys[number * keys_per_row + k] | key_count }
    for k in 0..keys_per_row { keys[count + number * keys_per_row + k] = row[k] }
  }

  sketch
}

inline fn key_of(item: u64, origin: u64, shift: Shift) -> u16 {
  u16(min((item -% origin) >> shift, last_key))
}

// Returns a width such that no narrower window holds this many items.
pub inline fn Sketch.least_width(self, held: Length) -> Width {
  require held <= @count

  span = u64(@least_of_windows(held, (first, last) => last -% first))

  // Items whose keys are `span` apart are more than `span - 1` steps apart.
  if span <= 1 { return Int(span) }
  if @shift == 0 { return span.bit_width() }
  Width.of((span - 1).bit_width() + @shift) else panic("two keys are more than a lap apart")
}

// Returns the most items that a window could hold, if that's known to be within these limits.
pub inline fn Sketch.most_held(self, width: Width, at_least: Length, at_most: Length) -> Length {
  require at_least <= at_most <= @count

  var low = at_least, high = at_most
  while low < high {
    middle = (low + high + 1) / 2
    does_fit = @least_width(middle) <= width
    low = if does_fit { middle } else { low }
    high = if does_fit { high } else { middle - 1 }
  }

  low
}

// Returns the lowest item from which a window could hold this many, given that there is one.
// Returns none if it may be among those that are out of range.
pub inline fn Sketch.lowest_base(self, items: [u64], width: Width, held: Length) -> u64? {
  require held <= @count

  steps = (fields.largest(width) >> @shift) + u64(Int(width > 0 and @shift > 0))
  limit = u16(min(steps, last_key))
  zero = key_of(0, @origin, @shift)
  above_zero = @least_of_windows(held, (first, last) => {
    if last -% first <= limit { (first -% zero) & last_key } else { u16.max_value() }
  })

  key = (zero +% above_zero) & last_key
  if key == last_key { return none }

  floor = @origin +% (u64(key) << @shift)
  if @shift == 0 { return floor }

  var nearest = u64.max_value()
  for item in items { nearest = min(nearest, item -% floor) }
  floor +% nearest
}

// Returns the least measure of the first and last keys of any `held` keys in a row.
inline fn Sketch.least_of_windows(self, held: Length, measure: fn(u16, u16) -> u16) -> u16 {
  var least = [u16.max_value(); keys_per_row]
  for number in 0..@count.ceil_div(keys_per_row) {
    start = number * keys_per_row
    left = u16(@count - start)
    for k in 0..keys_per_row {
      measured = measure(@keys[start + k], @keys[start + held - 1 + k])
      least[k] = min(least[k], if u16(k) < left { measured } else { u16.max_value() })
    }
  }

  var lowest = u16.max_value()
  for k in 0..keys_per_row { lowest = min(lowest, least[k]) }
  lowest
}
