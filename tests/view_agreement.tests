// Compares views with a whole decode, on bytes that the encoder wouldn't write.

import intblocks { Word }
import random
import ./calls { failure_of }
import ./samples { any_array, damaged }

fn expect_opens_as_it_decodes(bytes: [u8]) {
  var opened: Size? = none, decoded: Size? = none
  expect failure_of(() => { opened = intblocks.open<u64>(bytes).count })
    == failure_of(() => { decoded = intblocks.decode<u64>(bytes).size })
  expect opened == decoded
}

test "any bytes open or fail as they decode" (bytes: List<u8>) { expect_opens_as_it_decodes(bytes) }

test "a damaged array opens or fails as it decodes" (seed: u64) {
  set_time_limit(120s)
  var rng = random.new(seed)

  // The blocks are narrow, so that damage often hits a header.
  bytes = any_array(edit rng, max_width: 1)
  expect intblocks.open<u64>(bytes).count == intblocks.value_count(bytes)
  expect_opens_as_it_decodes(bytes + [0])
  for _ in 0..20 {
    at = rng.below(bytes.size)
    expect_opens_as_it_decodes(damaged(edit rng, bytes, :cut_short, at))
    expect_opens_as_it_decodes(damaged(edit rng, bytes, :flipped_bit, at))
  }
}

// Returns a position from 0 to the last, which is often at or beside an end or a block's edge.
fn any_position(edit rng: random.Rng, last: Int) -> Int {
  if rng.chance(0.5) { return rng.below(last + 1) }
  (256 * rng.below(last / 256 + 2) + rng.below(3) - 1).clamp(0, last)
}

test "single values are those of a whole decode" (seed: u64) {
  var rng = random.new(seed)
  bytes = any_array(edit rng)
  (view, values) = (intblocks.open<u64>(bytes), intblocks.decode<u64>(bytes))
  for _ in 0..min(values.size, 10) {
    position = any_position(edit rng, values.size - 1)
    expect view.value_at(position) == values[position]
  }

  expect view.value_at(values.size) fails :bad_position(_)
}

test "ranges are those of a whole decode" (seed: u64) {
  var rng = random.new(seed)
  bytes = any_array(edit rng)
  (view, values) = (intblocks.open<u64>(bytes), intblocks.decode<u64>(bytes))
  for _ in 0..5 {
    end = any_position(edit rng, values.size)
    start = any_position(edit rng, end)
    spare = List.filled(rng.below(10), u64(7))
    var buffer = List.filled(end - start, u64(7)) + spare
    view.read_range(start, end, edit buffer)
    expect buffer == values[start..end] + spare
  }
}

test "values at a list of positions are those of a whole decode" (seed: u64, is_ascending: Bool) {
  var rng = random.new(seed)
  bytes = any_array(edit rng)
  (view, values) = (intblocks.open<u64>(bytes), intblocks.decode<u64>(bytes))
  var positions = List.filled_by(min(values.size, 12), _ => any_position(edit rng, values.size - 1))
  if is_ascending { positions.sort() }
  var buffer = List.filled(positions.size + 1, u64(7))
  view.read_positions(positions, edit buffer)
  expect buffer == positions.map(position => values[position]) + [7]
}

// Repeats make runs of equal values that cross the edges of blocks.
fn expect_search_is_a_scan<T: Word + Ordered>(distinct: [T], other_target: T, seed: u64) {
  var rng = random.new(seed)
  chosen = distinct.first_items(6)
  values = chosen.sorted().flat_map(value => List.filled(1 + any_position(edit rng, 256), value))
  bytes = intblocks.encode(values)
  view = intblocks.open<T>(bytes)
  for target in chosen + [other_target] {
    for start in [0, any_position(edit rng, values.size)] {
      expect view.search(target, start) == start + values[start..].count(value => value < target)
    }
  }
}

test "a search of sorted signed values is a scan" (values: List<Int>, target: Int, seed: u64) {
  expect_search_is_a_scan(values, target, seed)
}

test "a search of sorted unsigned values is a scan" (values: List<u64>, target: u64, seed: u64) {
  expect_search_is_a_scan(values, target, seed)
}

test "a search of any values ends where they reach the target" (seed: u64) {
  var rng = random.new(seed)
  bytes = any_array(edit rng)
  (view, values) = (intblocks.open<u64>(bytes), intblocks.decode<u64>(bytes))
  target = rng.choice(values) else 0
  start = any_position(edit rng, values.size)
  found = view.search(target, start)
  expect start <= found <= values.size
  expect found == values.size or values[found] >= target
  expect found == start or values[found - 1] < target
}
