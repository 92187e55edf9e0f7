import random

test "rows have the fields that are read one at a time, wherever the input ends" {
  var rng = random.new(3)
  for width in 0..=64 {
    for count in [1, 8, 9, 63, 256] {
      for spare in [0, 1, 70] {
        size = fields.packed_size(count, width) + spare
        input = rng.bytes(max(size, 64))
        start = input.size - size
        for i in 0..count {
          expect row(input, start, width, i / 8)[i % 8] == fields.get(input[start..], i, width)
        }
      }
    }
  }
}
