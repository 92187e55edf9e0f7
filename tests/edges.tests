// Bytes at the edges of what's accepted, and of what's shared among threads, read as both types.

import intblocks { DecodeError }
import ./calls { expect_not_decoded, expect_read_as, expect_refused }

fn expect_both_read_as(bytes: [u8], values: [Int]) {
  expect_read_as<Int>(bytes, values)
  expect_read_as<u64>(bytes, values.map(value => u64(value)))
}

fn expect_both_refused(bytes: [u8], room: Size, failure: DecodeError) {
  expect_refused<Int>(bytes, room, failure)
  expect_refused<u64>(bytes, room, failure)
}

// Each block is a constant of its own, so one that's read from the wrong place shows.
fn block_numbers(count: Size) -> List<Int> { List.filled_by(count, i => i / 256) }

test "arrays on both sides of the size that's shared among threads" {
  set_time_limit(120s)
  (count, size) = each((131_071, 1476), (131_072, 1476), (131_073, 1479), (163_840, 1860))
  bytes = intblocks.encode(block_numbers(count))
  expect bytes.size == size
  expect_both_read_as(bytes, block_numbers(count))
}

test "a byte too many or too few, on both sides of that size" {
  set_time_limit(120s)
  count = each(131_071, 131_072)
  bytes = intblocks.encode(block_numbers(count))
  expect_both_refused(bytes + [0], count, :trailing_bytes(1476))
  expect_both_refused(bytes[..1475], count, :truncated(1474))
}

test "a patch beyond the one value that's left after the threads' full parts" {
  set_time_limit(120s)
  var bytes = concat([[0, 129, 128, 8], [u8(0); 1024], [1, 0, 0, 1, 2, 1, 2]])
  expect_both_refused(bytes, 131_073, :malformed(1033))
  bytes[1033] = 0
  expect_both_read_as(bytes, List.filled(131_072, 0) + [1])
}

test "a count that the bytes are too short for fails for that before it fails for a limit" {
  short: List<u8> = [0, 129, 2, 0, 0, 0]
  expect_both_refused(short, 10, :truncated(3))

  whole = short + [0]
  expect_not_decoded<Int>(whole, 10, :too_many_values(257))
  expect_not_decoded<u64>(whole, 10, :too_many_values(257))
  expect intblocks.decode<Int>(whole, 257) == List.filled(257, 0)
  expect intblocks.decode<u64>(whole, 257) == List.filled(257, u64(0))
}

test "input that ends before its count does" {
  expect_both_refused([], 10, :truncated(0))
  expect_both_refused([1], 10, :truncated(1))
  expect_both_refused([1, 128], 10, :truncated(1))
}

test "padded varints, a needless width and set padding bits are accepted" {
  expect intblocks.encode<u64>([5, 5, 5]) == [0, 3, 0, 10]
  expect_both_read_as([0, 131, 0, 0, 138, 0], [5, 5, 5])
  expect_both_read_as([0, 3, 1, 10, 8, 0, 0, 0, 0], [5, 5, 5])
  expect_both_read_as([0, 3, 1, 10, 1, 0, 248], [5, 5, 5])
}
