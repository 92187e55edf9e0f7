// Compares views and the other type with a whole decode, on bytes that the encoder wouldn't write.

import intblocks { DecodeError, Word }
import leb128
import random
import ./calls { expect_not_decoded, expect_read_as, expect_refused, failure_of }

fn any_run(edit rng: random.Rng, count: Int, width: Int) -> List<u8> {
  List.filled_by((count * width).ceil_div(8), _ => u8.wrap(rng.next()))
}

// Returns a well-formed block. Its patches come in any order and may repeat a position, and the
// bits that carry nothing are arbitrary.
fn any_block(edit rng: random.Rng, count: Int, max_width: Int) -> List<u8> {
  form = rng.below(4)
  var bytes: List<u8> = [u8(form)]
  if form >= 2 { leb128.put(edit bytes, rng.next() >> rng.below(64)) }
  if form == 3 { bytes.push(u8.wrap(rng.next())) }
  leb128.put(edit bytes, rng.next() >> rng.below(64))
  if form == 0 { return bytes }

  width = rng.below(max_width + 1)
  patch_count = if width == 64 { 0 } else { rng.below(256) >> rng.below(9) }
  patch_width = if patch_count == 0 { 0 } else { 1 + rng.below(min(max_width, 64 - width)) }
  bytes.extend([u8(width), u8(patch_count)])
  if patch_count > 0 { bytes.push(u8(patch_width)) }
  bytes.extend(any_run(edit rng, count, width))
  for _ in 0..patch_count { bytes.push(u8(rng.below(count))) }
  bytes + any_run(edit rng, patch_count, patch_width)
}

// Returns an unsigned array of up to three full blocks, and usually a short one.
fn any_array(edit rng: random.Rng, max_width: Int = 64) -> List<u8> {
  count = 256 * rng.below(4) + (rng.below(256) >> rng.below(9))
  var bytes: List<u8> = [0]
  leb128.put(edit bytes, u64(count))
  for start in 0..count by 256 {
    bytes.extend(any_block(edit rng, min(256, count - start), max_width))
  }

  bytes
}

fn expect_opens_as_it_decodes(bytes: [u8]) {
  var opened: Size? = none, decoded: Size? = none
  expect failure_of(() => { opened = intblocks.open<u64>(bytes).count })
    == failure_of(() => { decoded = intblocks.decode<u64>(bytes).size })
  expect opened == decoded
}

test "any bytes open or fail as they decode" (bytes: List<u8>) { expect_opens_as_it_decodes(bytes) }

test "a damaged array opens or fails as it decodes" (seed: u64) {
  set_time_limit(120s)
  var rng = random.new(seed)

  // The blocks are narrow, so that damage often hits a header.
  bytes = any_array(edit rng, max_width: 1)
  expect intblocks.open<u64>(bytes).count == intblocks.value_count(bytes)
  expect_opens_as_it_decodes(bytes + [0])
  for _ in 0..20 {
    at = rng.below(bytes.size)
    expect_opens_as_it_decodes(bytes[..at])
    var damaged = copy bytes
    damaged[at] ^= u8(1) << rng.below(8)
    expect_opens_as_it_decodes(damaged)
  }
}

// This is what a user had to do: decode the bytes as their own type, and convert each value.
fn read_by_hand<Own: Word, T: Owned>(bytes: [u8], room: Size, convert: fn(Own) -> T?) -> List<T>
    fails DecodeError {
  var converted = List<T>()
  for value in intblocks.decode<Own>(bytes, room) {
    converted.push(convert(value) else fail :wrong_type)
  }

  converted
}

fn expect_read_as_by_hand<Own: Word, T: Word + Equal>(
  bytes: [u8],
  room: Size,
  convert: fn(Own) -> T?,
) {
  var values = List<T>()
  match failure_of(() => { values = read_by_hand(bytes, room, convert) }) {
    none => {
      expect_read_as(bytes, values)

      // It's also enough to have just the room that the array's own type had.
      var buffer = List.filled(room, T.from_bits(9))
      expect buffer[..intblocks.decode_into(bytes, edit buffer)] == values
      expect intblocks.decode<T>(bytes, room) == values
    }
    some(:too_many_values(count)) => expect_not_decoded<T>(bytes, room, :too_many_values(count))
    some(failure) => expect_refused<T>(bytes, room, failure)
  }
}

// Labels the array with each type in turn, and reads it as the other.
fn expect_other_type_is_as_by_hand(bytes: [u8], room: Size) {
  expect_read_as_by_hand<u64, Int>([0] + bytes[1..], room, value => Int.of(value))
  expect_read_as_by_hand<Int, u64>([1] + bytes[1..], room, value => u64.of(value))
}

test "the other type gives the same numbers or failure, or is refused if one doesn't fit" (
  seed: u64,
) {
  set_time_limit(120s)
  var rng = random.new(seed)

  // Most arbitrary arrays have a value that doesn't fit, so half of these are made to.
  var bytes = any_array(edit rng, max_width: 1)
  if rng.chance(0.5) {
    bytes = intblocks.encode(intblocks.decode<u64>(bytes).map(value => value >> 1))
  }

  count = intblocks.value_count(bytes)
  expect_other_type_is_as_by_hand(bytes, count)
  expect_other_type_is_as_by_hand(bytes, rng.below(count + 1))
  expect_other_type_is_as_by_hand(bytes + [0], count)
  at = 1 + rng.below(bytes.size - 1)
  expect_other_type_is_as_by_hand(bytes[..at], count)
  bytes[at] ^= u8(1) << rng.below(8)
  expect_other_type_is_as_by_hand(bytes, count)
}

// Returns a position from 0 to the last, which is often at or beside an end or a block's edge.
fn any_position(edit rng: random.Rng, last: Int) -> Int {
  if rng.chance(0.5) { return rng.below(last + 1) }
  (256 * rng.below(last / 256 + 2) + rng.below(3) - 1).clamp(0, last)
}

test "single values are those of a whole decode" (seed: u64) {
  var rng = random.new(seed)
  bytes = any_array(edit rng)
  (view, values) = (intblocks.open<u64>(bytes), intblocks.decode<u64>(bytes))
  for _ in 0..min(values.size, 10) {
    position = any_position(edit rng, values.size - 1)
    expect view.value_at(position) == values[position]
  }

  expect view.value_at(values.size) fails :bad_position(_)
}

test "ranges are those of a whole decode" (seed: u64) {
  var rng = random.new(seed)
  bytes = any_array(edit rng)
  (view, values) = (intblocks.open<u64>(bytes), intblocks.decode<u64>(bytes))
  for _ in 0..5 {
    end = any_position(edit rng, values.size)
    start = any_position(edit rng, end)
    spare = List.filled(rng.below(10), u64(7))
    var buffer = List.filled(end - start, u64(7)) + spare
    view.read_range(start, end, edit buffer)
    expect buffer == values[start..end] + spare
  }
}

test "values at a list of positions are those of a whole decode" (seed: u64, is_ascending: Bool) {
  var rng = random.new(seed)
  bytes = any_array(edit rng)
  (view, values) = (intblocks.open<u64>(bytes), intblocks.decode<u64>(bytes))
  var positions = List.filled_by(min(values.size, 12), _ => any_position(edit rng, values.size - 1))
  if is_ascending { positions.sort() }
  var buffer = List.filled(positions.size + 1, u64(7))
  view.read_positions(positions, edit buffer)
  expect buffer == positions.map(position => values[position]) + [7]
}

// Repeats make runs of equal values that cross the edges of blocks.
fn expect_search_is_a_scan<T: Word + Ordered>(distinct: [T], other_target: T, seed: u64) {
  var rng = random.new(seed)
  chosen = distinct.first_items(6)
  values = chosen.sorted().flat_map(value => List.filled(1 + any_position(edit rng, 256), value))
  bytes = intblocks.encode(values)
  view = intblocks.open<T>(bytes)
  for target in chosen + [other_target] {
    for start in [0, any_position(edit rng, values.size)] {
      expect view.search(target, start) == start + values[start..].count(value => value < target)
    }
  }
}

test "a search of sorted signed values is a scan" (values: List<Int>, target: Int, seed: u64) {
  expect_search_is_a_scan(values, target, seed)
}

test "a search of sorted unsigned values is a scan" (values: List<u64>, target: u64, seed: u64) {
  expect_search_is_a_scan(values, target, seed)
}

test "a search of any values ends where they reach the target" (seed: u64) {
  var rng = random.new(seed)
  bytes = any_array(edit rng)
  (view, values) = (intblocks.open<u64>(bytes), intblocks.decode<u64>(bytes))
  target = rng.choice(values) else 0
  start = any_position(edit rng, values.size)
  found = view.search(target, start)
  expect start <= found <= values.size
  expect found == values.size or values[found] >= target
  expect found == start or values[found - 1] < target
}
