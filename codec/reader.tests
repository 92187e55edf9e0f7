import random
import ./search
import ./writer

fn read(input: [u8], count: Length) -> List<Int> {
  var reader = Reader.new(input), values = List.filled(count, 99)
  reader.read_to_end(edit values)
  expect reader.at == input.size
  values
}

fn written<T: Word>(block: Block, values: [T]) -> List<u8> {
  var output = List.filled(block.size(), u8(0xff))
  writer.write_block(block, values, edit output)
  output
}

// Expects that the block and the bytes each give the other, and that no shorter input is accepted.
fn expect_stored_as(block: Block, values: [Int], bytes: [u8]) {
  expect written(block, values) == bytes
  expect block.size() == bytes.size
  expect read(bytes, values.size) == values
  for size in 0..bytes.size { expect read(bytes[..size], values.size) fails :truncated(_) }
}

test "a constant block, worked by hand" {
  expect_stored_as(Block { form: :constant, count: 3, base: u64.wrap(-2) }, [-2, -2, -2], [0, 3])
}

test "a block of offsets, worked by hand" {
  block = Block { form: :offsets, count: 3, base: 100, width: 2 }
  expect_stored_as(block, [101, 100, 103], [1, 200, 1, 2, 0, 0b11_00_01])
}

test "a block of differences, worked by hand" {
  // The differences are 5, 6 and 9, and the last has a patch of 2.
  block = Block {
    form: :differences(20),
    count: 4,
    base: 5,
    width: 1,
    patch_count: 1,
    patch_width: 3,
  }

  expect_stored_as(block, [20, 25, 31, 40], [2, 40, 10, 1, 1, 3, 0b0100, 3, 4])
}

test "a block on a falling line, worked by hand" {
  // The slope is -2.5, so the line's heights are 0, -3, -5 and -8.
  form = Form.line(Slope { whole: u64.wrap(-3), fraction: 128 })
  block = Block { form, count: 4, base: 50, width: 1 }
  expect_stored_as(block, [50, 48, 45, 43], [3, 5, 128, 100, 1, 0, 0b1010])
}

test "patches above and below the base, worked by hand" {
  // The distances are 1, 22, 3 and -2. The high parts of 22 and -2 are 5 and -1, or 10 and 1 as
  // zigzag codes.
  block = Block { form: :offsets, count: 4, base: 10, width: 2, patch_count: 2, patch_width: 4 }
  expect_stored_as(block, [11, 32, 13, 8], [1, 20, 2, 2, 4, 0b10_11_10_01, 1, 3, 0x1a])
}

test "a patch can hold all 64 bits" {
  block = Block { form: :offsets, count: 2, base: 0, patch_count: 1, patch_width: 64 }
  expect_stored_as(block, [0, Int.min_value()], concat([[1, 0, 0, 1, 64, 1], [u8(255); 8]]))
}

test "a header that can't be right is refused" {
  expect read([9, 0], 1) fails :malformed(0)
  expect read([1, 0, 65], 1) fails :malformed(0)
  expect read([1, 0, 0, 1, 0, 0], 1) fails :malformed(0)
  expect read([1, 0, 60, 1, 5], 1) fails :malformed(0)
  expect read([0, 255, 255, 255, 255, 255, 255, 255, 255, 255, 2], 1) fails :malformed(1)
}

test "a patch beyond the end of its block is refused" {
  expect read([1, 0, 0, 1, 2, 2, 2], 3) == [0, 0, 1]
  expect read([1, 0, 0, 1, 2, 3, 2], 3) fails :malformed(5)
}

test "short blocks of every width, as either type, leave the rest of a buffer alone" {
  var rng = random.new(2)
  for width in 0..=64 {
    for count in [1, 7, 8, 9, 255] {
      block = Block { form: :offsets, count, base: rng.next(), width }
      values = List.filled_by(count, _ => block.base +% (rng.next() & fields.largest(width)))
      bytes = written(block, values)
      expect read(bytes, count) == values.map(bits => Int.wrap(bits))

      var reader = Reader.new(bytes), buffer = List.filled(count + 8, u64(7))
      reader.read_to_end(edit buffer[..count])
      expect buffer == values + [7, 7, 7, 7, 7, 7, 7, 7]
    }
  }
}

test "the first of many patches that's beyond the end of its block is the one that's named" {
  bad = each(0, 7, 8, 49)
  positions = List.filled_by(50, i => u8(if i == bad or i == 49 { 60 } else { i }))
  expect read(concat([[1, 0, 0, 50, 8], positions, [u8(2); 50]]), 60) fails :malformed(5 + bad)
}

test "a varint of each length is read, with or without bytes after it" {
  filler = each(u8(0), 255)
  for width in 0..=64 {
    for spare in [0, 1, 9] {
      var bytes = List<u8>()
      leb128.put(edit bytes, fields.largest(width))
      input = bytes + List.filled(spare, filler)
      var reader = Reader.new(input)
      expect reader.read_varint() == fields.largest(width) and reader.at == bytes.size
    }
  }
}

fn outcome(input: [u8], part_blocks: Size?) -> (List<u64>, DecodeError?) {
  var reader = Reader.new(input), values = List.filled(5 * 256 + 3, u64(9))
  if part_blocks is some(count) {
    starts = reader.find_starts(values.size, count) catch e { return ([], e) }
    reader.read_on_threads(starts, count, edit values)
  } else {
    reader.read_to_end(edit values) catch e { return ([], e) }
  }

  (values, none)
}

test "reading in parts gives the same values or the same failure, whatever the damage" {
  values = List.filled_by(5 * 256 + 3, i => u64(if i % 50 == 7 { i } else { i / 256 * i / 200 }))
  bytes = values.chunks(256).map(chunk => written(search.cheapest(chunk), chunk)).flatten()
  part_blocks = each(1, 2, 5)
  expect outcome(bytes, part_blocks) == (values, none)
  expect outcome(bytes + [0], part_blocks).1 == :trailing_bytes(bytes.size)
  for at in 0..bytes.size {
    expect outcome(bytes[..at], part_blocks) == outcome(bytes[..at], none)
    var damaged = copy bytes
    damaged[at] ^= 0xc1
    expect outcome(damaged, part_blocks) == outcome(damaged, none)
  }
}
