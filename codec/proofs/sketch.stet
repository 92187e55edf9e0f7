// Why no window holds more items than the keys say that it could.

part of sketch

// How far one key is from another, going up and wrapping round.
spec fn key_gap(from: Int, to: Int) -> Int {
  if to >= from { to - from } else { to - from + key_count }
}

// The same for two numbers' steps, on a circle that has `size` of them.
spec fn step_gap(from: Int, to: Int, size: Int) -> Int {
  if to >= from { to - from } else { to - from + size }
}

spec fn step_count(shift: Shift) -> Int {
  claim result >= key_count

  1 << (64 - shift)
}

proof fn steps_are_close(from: u64, to: u64, shift: Shift) {
  claim step_gap(from >> shift, to >> shift, step_count(shift))
      <= ((to -% from) >> shift) + Int(to != from and shift > 0)
    and from >> shift < step_count(shift)
}

proof fn shift_keeps_order(a: u64, b: u64, shift: Shift) {
  claim if a <= b { a >> shift <= b >> shift }
}

// No two keys are further apart than their items.
proof fn keys_are_close(base: u64, item: u64, origin: u64, shift: Shift, width: Width) {
  require item -% base <= fields.largest(width)
  claim key_gap(key_of(base, origin, shift), key_of(item, origin, shift)) <= key_limit(width, shift)

  steps_are_close(base -% origin, item -% origin, shift)
  shift_keeps_order(item -% base, fields.largest(width), shift)
}

proof fn keys_hold_as_many(items: [u64], base: u64, origin: u64, shift: Shift, width: Width) {
  decreases items.size

  spec (own, limit) = (key_of(base, origin, shift), key_limit(width, shift))
  claim offers.held(items, base, width)
    <= keys_of(items, origin, shift).count(key => key_gap(own, key) <= limit)

  if items.last() is some(last) {
    keys_hold_as_many(items[..items.size - 1], base, origin, shift, width)
    if last -% base <= fields.largest(width) { keys_are_close(base, last, origin, shift, width) }
  }
}

// How far apart the first and last of `held` keys in a row are.
spec fn Sketch.span(self, start: Int, held: Int) -> u16 {
  require 0 <= start < @count, 1 <= held <= @count

  @keys[start + held - 1] -% @keys[start]
}

// The first place that has an item's key.
spec fn Sketch.place_of(self, item: u64) -> Int {
  opaque

  require @given.has(item)
  claim 0 <= result < @count and @keys[result] == key_of(item, @origin, @shift)
  claim result == 0 or @keys[result - 1] != @keys[result]

  permutation_has_same_items(@keys[..@count], keys_of(@given, @origin, @shift))
  prove keys_of(@given, @origin, @shift).has(key_of(item, @origin, @shift))
  offers.first_twin(@keys[..@count], @keys[..@count].find(key_of(item, @origin, @shift)) else 0)
}

// If a window holds this many items, as many keys in a row are close together.
proof fn window_shows_in_keys(sketch: Sketch, base: u64, width: Width, held: Length) {
  require sketch.given.has(base), offers.held(sketch.given, base, width) >= held

  spec (start, limit) = (sketch.place_of(base), key_limit(width, sketch.shift))
  claim held <= sketch.count and sketch.span(start, held) <= limit

  spec lap = sketch.keys[..sketch.count]
  spec own = lap[start]
  spec is_inside = lap.map(key => key_gap(own, key) <= limit)
  keys_hold_as_many(sketch.given, base, sketch.origin, sketch.shift, width)
  prove lap.count(key => key_gap(own, key) <= limit) >= held
  prove is_inside.count(flag => flag) >= held
  prove every k in 0..lap.size {
    (is_inside[start..] + is_inside[..start])[k] == (sketch.keys[start + k] - own <= limit)
  }

  counts.inside_come_first(is_inside, start)
  prove own <= sketch.keys[start + (held - 1)] <= own + limit
}

proof fn too_narrow(span: u64, shift: Shift, width: Width) {
  require span <= last_key, width < width_for(span, shift)
  claim key_limit(width, shift) < span by bits
}

// Steps start at multiples of their size, so an item's key follows from its own step.
proof fn step_from_origin(item: u64, origin: u64, shift: Shift) {
  require origin & fields.largest(shift) == 0
  claim (item -% origin) >> shift == step_gap(origin >> shift, item >> shift, step_count(shift))
    and item >> shift < step_count(shift)
    and origin >> shift < step_count(shift)
}

// Counting from the key of 0, the keys that are in range are in the order of their items.
proof fn lower_item_has_lower_key(lower: u64, item: u64, origin: u64, shift: Shift) {
  require origin & fields.largest(shift) == 0,
    lower <= item,
    key_of(item, origin, shift) != last_key

  spec zero = key_of(0, origin, shift)
  claim key_gap(zero, key_of(lower, origin, shift)) <= key_gap(zero, key_of(item, origin, shift))

  step_from_origin(0, origin, shift)
  step_from_origin(lower, origin, shift)
  step_from_origin(item, origin, shift)
  shift_keeps_order(lower, item, shift)
}

// The items that have a key are those in its step, which doesn't pass through 0.
proof fn items_of_key(item: u64, key: u16, origin: u64, shift: Shift) {
  require origin & fields.largest(shift) == 0, key < last_key

  spec floor = origin +% (u64(key) <<% shift)
  claim (key_of(item, origin, shift) == key) == (item -% floor <= fields.largest(shift))
      and floor + fields.largest(shift) <= u64.max_value() by {
    cases shift
  }
}
