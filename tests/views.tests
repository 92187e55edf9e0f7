// Reads arrays through views, in cases that are worked by hand.

import intblocks { ReadError }

fn id_bytes() -> List<u8> {
  intblocks.encode(List.filled_by(1000, i => 5_000_000 + 3 * i))
}

test "a view knows its count" {
  count = each(0, 1, 255, 256, 257, 512, 1000)
  bytes = intblocks.encode(List.filled_by(count, i => 5_000_000 + 3 * i))
  expect intblocks.open<Int>(bytes).count == count
}

test "bytes that the type can't hold, or with one too few or too many, don't open" {
  negative = intblocks.encode(List.filled_by(1000, i => 3 * i - 1))
  expect intblocks.open<u64>(negative) fails :wrong_type
  expect intblocks.decode<u64>(negative) fails :wrong_type

  bytes = id_bytes()
  shorter = bytes[..bytes.size - 1]
  expect intblocks.open<Int>(shorter) fails :truncated(34)
  expect intblocks.decode<Int>(shorter) fails :truncated(34)

  longer = bytes + [0]
  expect intblocks.open<Int>(longer) fails :trailing_bytes(35)
  expect intblocks.decode<Int>(longer) fails :trailing_bytes(35)
}

test "a patch beyond the end of the last block is found on opening" {
  expect intblocks.open<u64>([0, 3, 1, 0, 0, 1, 2, 2, 2]).count == 3
  expect intblocks.open<u64>([0, 3, 1, 0, 0, 1, 2, 3, 2]) fails :malformed(7)
}

test "a count that the input can't hold doesn't open" {
  expect intblocks.open<u64>([0, 255, 255, 255, 255, 255, 255, 255, 127, 0, 0]) fails :truncated(9)
}

test "one value is read by its position" {
  bytes = id_bytes()
  view = intblocks.open<Int>(bytes)
  expect view.value_at(0) == 5_000_000 and view.value_at(255) == 5_000_765
  expect view.value_at(256) == 5_000_768 and view.value_at(999) == 5_002_997
  expect view.value_at(1000) fails :bad_position(1000)
  expect view.value_at(each(-1, Int.min_value(), Int.max_value())) fails :bad_position(_)
}

test "a range fills just the start of a buffer" {
  bytes = id_bytes()
  view = intblocks.open<Int>(bytes)
  var buffer = [7; 6]
  view.read_range(1000, 1000, edit buffer)
  expect buffer == [7; 6]
  view.read_range(254, 258, edit buffer)
  expect buffer == [5_000_762, 5_000_765, 5_000_768, 5_000_771, 7, 7]
}

test "a range fails for its positions before its buffer, and then writes nothing" {
  bytes = id_bytes()
  view = intblocks.open<Int>(bytes)
  var buffer = [7; 6]
  expect view.read_range(990, 1001, edit buffer) fails :bad_range
  expect view.read_range(5, 4, edit buffer) fails :bad_range
  expect view.read_range(-1, 2, edit buffer) fails :bad_range
  expect view.read_range(1001, 1001, edit buffer) fails :bad_range
  expect view.read_range(Int.min_value(), Int.max_value(), edit buffer) fails :bad_range
  expect view.read_range(0, 7, edit buffer) fails :buffer_too_small(7)
  expect buffer == [7; 6]
}

test "positions may come in any order, and repeat" {
  bytes = id_bytes()
  var buffer = [7; 5]
  intblocks.open<Int>(bytes).read_positions([999, 0, 256, 0], edit buffer)
  expect buffer == [5_002_997, 5_000_000, 5_000_768, 5_000_000, 7]
}

test "a list fails for its positions before its buffer, and then writes nothing" {
  bytes = id_bytes()
  view = intblocks.open<Int>(bytes)
  var buffer = [7; 3]
  expect view.read_positions([0, 1, 1000], edit buffer) fails :bad_position(1000)
  expect view.read_positions([0, 1, 2, -1, 1000], edit buffer) fails :bad_position(-1)
  expect view.read_positions([0, 1, 2, 3], edit buffer) fails :buffer_too_small(4)
  expect buffer == [7; 3]
}

test "a search finds the first value from its start that's at least the target" {
  bytes = intblocks.encode(List.filled(300, 10) + List.filled(400, 20) + List.filled(100, 30))
  view = intblocks.open<Int>(bytes)
  expect view.search(5) == 0 and view.search(11) == 300 and view.search(20) == 300
  expect view.search(30) == 700 and view.search(31) == 800
  for start in [512, 750, 800] { expect view.search(20, start) == start }
  expect view.search(20, start: 801) fails :bad_position(801)
  expect view.search(20, start: each(-1, Int.min_value(), Int.max_value())) fails :bad_position(_)
}

test "a search compares values in their own type's order" {
  unsigned_bytes = intblocks.encode<u64>([1, 1 << 63, u64.max_value()])
  unsigned = intblocks.open<u64>(unsigned_bytes)
  expect unsigned.search(2) == 1 and unsigned.search((1 << 63) + 1) == 2

  signed_bytes = intblocks.encode([Int.min_value(), -1, Int.max_value()])
  signed = intblocks.open<Int>(signed_bytes)
  expect signed.search(Int.min_value()) == 0 and signed.search(0) == 2
}

test "a search of unsorted values finds a place where they reach the target" {
  bytes = intblocks.encode([1, 9, 2, 9])
  expect intblocks.open<Int>(bytes).search(5) is 1 | 3
}

test "bytes that the encoder wouldn't write are read as they decode" {
  // This block of differences has a patch for item 0, which is ignored, and two for item 1.
  bytes: List<u8> = [0, 3, 2, 20, 2, 0, 3, 4, 0, 1, 1, 74, 6]
  expect intblocks.decode<u64>(bytes) == [10, 16, 17]

  view = intblocks.open<u64>(bytes)
  expect view.value_at(0) == 10 and view.value_at(1) == 16 and view.value_at(2) == 17

  var buffer = [u64(7); 3]
  view.read_range(0, 3, edit buffer)
  expect buffer == [10, 16, 17]

  buffer.fill(7)
  view.read_positions([0, 1, 2], edit buffer)
  expect buffer == [10, 16, 17]
}

test "an empty array" {
  bytes = intblocks.encode<Int>([])
  view = intblocks.open<Int>(bytes)
  expect view.count == 0 and view.search(5) == 0
  expect view.value_at(0) fails :bad_position(0)

  var buffer = List<Int>()
  view.read_range(0, 0, edit buffer)
  view.read_positions([], edit buffer)
}

test "a failure says what's wrong" {
  expect "{ReadError.bad_position(-1)}" == "position -1 is outside the array"
  expect "{ReadError.bad_range}" == "the range goes outside the array, or ends before it starts"
  expect "{ReadError.buffer_too_small(7)}" == "the buffer has no room for 7 values"
}

test "several threads read one view at once" {
  bytes = id_bytes()
  view = intblocks.open<Int>(bytes)
  var found = List.filled(1000, 0)
  found.parallel_chunks(100, (start, edit part) => {
    view.read_range(start, start + 100, edit part)
    view.read_positions([view.search(view.value_at(start))], edit part)
  })

  expect found == intblocks.decode<Int>(bytes)
}
