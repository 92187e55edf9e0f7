// Reads arrays through views, in cases that are worked by hand.

import intblocks

fn id_bytes() -> List<u8> {
  intblocks.encode(List.filled_by(1000, i => 5_000_000 + 3 * i))
}

test "a view knows its count" {
  count = each(0, 1, 255, 256, 257, 512, 1000)
  bytes = intblocks.encode(List.filled_by(count, i => 5_000_000 + 3 * i))
  expect intblocks.open<Int>(bytes).count == count
}

test "bytes of the other type, or with one too few or too many, don't open" {
  bytes = id_bytes()
  expect intblocks.open<u64>(bytes) fails :wrong_type
  expect intblocks.decode<u64>(bytes) fails :wrong_type

  shorter = bytes[..bytes.size - 1]
  expect intblocks.open<Int>(shorter) fails :truncated(34)
  expect intblocks.decode<Int>(shorter) fails :truncated(34)

  longer = bytes + [0]
  expect intblocks.open<Int>(longer) fails :trailing_bytes(35)
  expect intblocks.decode<Int>(longer) fails :trailing_bytes(35)
}

test "a patch beyond the end of the last block is found on opening" {
  expect intblocks.open<u64>([0, 3, 1, 0, 0, 1, 2, 2, 2]).count == 3
  expect intblocks.open<u64>([0, 3, 1, 0, 0, 1, 2, 3, 2]) fails :malformed(7)
}

test "a count that the input can't hold doesn't open" {
  expect intblocks.open<u64>([0, 255, 255, 255, 255, 255, 255, 255, 127, 0, 0]) fails :truncated(9)
}
