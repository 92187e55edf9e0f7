import random
import ./tests/samples { jitter }

fn expect_round_trip<T: Word + Equal>(values: [T]) {
  bytes = encode(values)
  expect decode<T>(bytes) == values
  expect plan(values).size == bytes.size
  expect value_count(bytes) == values.size
}

test "signed values come back, in the size that was predicted" (values: List<Int>) {
  expect_round_trip(values)
}

test "unsigned values come back, in the size that was predicted" (values: List<u64>) {
  expect_round_trip(values)
}

test "arrays that end at or near the edge of a block" {
  expect_round_trip(List.filled_by(each(0, 1, 2, 255, 256, 257, 512, 513), i => i * i % 1000))
}

test "an array, worked by hand" {
  expect encode<u64>([]) == [0, 0]
  expect encode(List.filled(257, -1)) == [1, 0x81, 2, 0, 1, 0, 1]
}

test "a plan appends to what's already there" {
  values = List.filled_by(300, i => i % 7)
  var output: List<u8> = [9, 9, 9]
  plan(values).write(edit output)
  expect output[..3] == [9, 9, 9] and output[3..] == encode(values)
}

test "decode_into fills just the start of a buffer, and refuses one that's too small" {
  var buffer = [7; 4]
  expect decode_into(encode([1, 2, 3]), edit buffer) == 3
  expect buffer == [1, 2, 3, 7]
  expect decode_into(encode([5, 5, 5, 5, 5]), edit buffer) fails :too_many_values(5)
  expect buffer == [1, 2, 3, 7]
}

test "a limit on the number of values is exact" {
  expect decode<Int>(encode([1, 2, 3]), 3) == [1, 2, 3]
  expect decode<Int>(encode([1, 2, 3]), 2) fails :too_many_values(3)
}

test "values can't be read as a type that can't hold them" {
  expect decode<u64>(encode([-1])) fails :wrong_type
  expect decode<Int>(encode([u64.max_value()])) fails :wrong_type
}

test "a count that the input can't hold is refused before anything is allocated" {
  huge: List<u8> = [0, 255, 255, 255, 255, 255, 255, 255, 255, 255, 1, 0, 0]
  expect value_count(huge) fails :truncated(11)
  expect decode<u64>(huge) fails :truncated(11)
  expect value_count([0, 0x81, 2, 0, 0, 0]) fails :truncated(3)
}

test "an unknown type, and bytes after the end, are refused" {
  expect decode<Int>([2, 0]) fails :malformed(0)
  expect decode<Int>(encode([4]) + [0]) fails :trailing_bytes(4)
}

test "outliers above and below don't widen a block" {
  var values = List.filled_by(256, i => 1000 + jitter(i, 16))
  values[0] = each(-5, Int.min_value())
  values[100] = 1 << 40
  values[255] = each(999, Int.max_value())
  chosen = plan(values).blocks[0]
  expect chosen.base == 1000 and chosen.width == 4 and chosen.patch_count == 3
  expect_round_trip(values)
}

test "a narrow range stays narrow where it crosses 0 or 2^63" {
  lowest = each(u64.wrap(-8), (u64(1) << 63) - 8)
  values = List.filled_by(256, i => lowest +% u64(jitter(i, 16)))
  chosen = plan(values).blocks[0]
  expect chosen.width == 4 and chosen.patch_count == 0
  expect_round_trip(values)
}

test "a running total is stored as differences" {
  var total = 1 << 50
  values = List.filled_by(256, i => {
    total += jitter(i, 8) + 4 * (i / 128)
    total
  })

  chosen = plan(values).blocks[0]
  expect chosen.form is :differences(_) and chosen.width == 4 and chosen.patch_count == 0
  expect_round_trip(values)
}

test "differences that overflow" {
  expect_round_trip(List.filled_by(300, i => if i % 2 == 0 {
    Int.min_value()
  } else {
    Int.max_value()
  }))

  // The step is always the same, though more often than not it passes 2^64.
  spinning = List.filled_by(256, i => u64(i) *% 0x9e37_79b9_7f4a_7c15)
  expect plan(spinning).blocks[0].width == 0
  expect_round_trip(spinning)
}

test "jitter around a fractional slope is stored as a line, even with outliers at its ends" {
  direction = each(1, -1)
  var values = List.filled_by(256, i => direction * (i * 100_000 / 3) + jitter(i, 12))
  values[0] = 1 << 60
  values[255] = Int.min_value()
  chosen = plan(values).blocks[0]
  expect chosen.form is :line(_) and chosen.width == 4 and chosen.patch_count == 2
  expect_round_trip(values)
}

test "an exact line that isn't offered is stored as differences" {
  values = List.filled_by(250, i => 5 * i / 2)
  [chosen] = plan(values).blocks else panic("there's just one block")
  expect chosen.form is :differences(_) and chosen.width == 1 and chosen.patch_count == 0
  expect chosen.size() == 37 and encode(values).size == 40
  expect_round_trip(values)
}

// A full block of each form, with patches where it can have them, and then a short block.
fn every_form() -> List<Int> {
  var total = 0
  List.filled_by(4 * 256 + 9, i => {
    noise = jitter(i, 8) + (if i % 100 == 50 { 1 << 30 } else { 0 })
    total += noise
    [7, noise, total, 1000 * i + noise, noise][i / 256]
  })
}

test "input that's cut short anywhere is refused" {
  values = every_form()
  blocks = plan(values).blocks
  expect blocks[0].form is :constant and blocks[1].form is :offsets
  expect blocks[2].form is :differences(_) and blocks[3].form is :line(_)

  bytes = encode(values)
  expect decode<Int>(bytes) == values
  for size in 0..bytes.size { expect decode<Int>(bytes[..size]) fails :truncated(_) }
}

test "values that can't be compressed grow by at most 13 bytes a block" (seed: u64) {
  var rng = random.new(seed)
  expect plan(List.filled_by(256, _ => rng.next())).blocks[0].size() <= 8 * 256 + 13
}

test "a failure says what's wrong" {
  expect "{DecodeError.truncated(4)}" == "the input ends inside the part that starts at byte 4"
  expect "{DecodeError.too_many_values(9)}".contains("9 values, which is over max_values")
}

test "an array that's shared among threads is stored as its blocks would be alone" {
  count = each(7 * 256, 7 * 256 + 1, 63 * 256 + 1, 65 * 256 + 9)
  values = List.filled_by(count, i => if i % 100 == 50 { i } else { i / 1000 })
  alone = values.chunks(256).map(chunk => {
    bytes = encode(chunk)
    bytes[writer.preamble_size(chunk.size)..].list()
  })

  bytes = encode(values)
  expect bytes[writer.preamble_size(count)..] == alone.flatten()
  expect decode<Int>(bytes) == values
}
