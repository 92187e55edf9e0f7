import ./writer

fn read(input: [u8], count: Length) -> List<Int> {
  var reader = Reader.new(input), values = List.filled(count, 99)
  reader.read_block(edit values)
  expect reader.at == input.size
  values
}

// Expects that the block and the bytes each give the other, and that no shorter input is accepted.
fn expect_stored_as(block: Block, values: [Int], bytes: [u8]) {
  var output = List<u8>()
  writer.write_block(block, values.map(value => u64.wrap(value)), edit output)
  expect output == bytes
  expect block.size() == bytes.size
  expect read(bytes, values.size) == values
  for size in 0..bytes.size { expect read(bytes[..size], values.size) fails :truncated(_) }
}

test "a constant block, worked by hand" {
  expect_stored_as(Block { form: :constant, count: 3, base: u64.wrap(-2) }, [-2, -2, -2], [0, 3])
}

test "a block of offsets, worked by hand" {
  block = Block { form: :offsets, count: 3, base: 100, width: 2 }
  expect_stored_as(block, [101, 100, 103], [1, 200, 1, 2, 0b11_00_01])
}

test "a header that can't be right is refused" {
  expect read([9, 0], 1) fails :malformed(0)
  expect read([1, 0, 65], 1) fails :malformed(0)
  expect read([0, 255, 255, 255, 255, 255, 255, 255, 255, 255, 2], 1) fails :malformed(1)
}
