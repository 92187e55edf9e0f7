import random

fn packed(numbers: [u64], width: Width) -> List<u8> {
  var output = List.filled(packed_size(numbers.size, width), u8(0xff))
  pack(numbers, width, edit output)
  output
}

test "fields are packed lowest bit first, without their high bits" {
  expect packed([6, 1, 0b1111_100], 3) == [0b00_001_110, 0b1]
  expect packed([7, 7], 0) == []
  expect packed([], 64) == []
}

test "every width reads back, wherever the last field ends" {
  var rng = random.new(1)
  for width in 0..=64 {
    for count in [1, 2, 7, 8, 9, 65, block_size] {
      numbers = List.filled_by(count, _ => rng.next())
      bytes = packed(numbers, width)
      expect bytes.size == packed_size(count, width)
      for i, number in numbers {
        expect i128(get(bytes, i, width)) == i128(number) % (i128(1) << width)
      }
    }
  }
}
