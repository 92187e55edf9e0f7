import random

test "any number of keys are sorted, with or without repeats" (seed: u64, last: u8) {
  var rng = random.new(seed), keys = [u16.max_value(); block_size]
  count = Int(last) + 1
  range = [2, 50, 1 << 16][rng.below(3)]
  for i in 0..count { keys[i] = u16(rng.below(range)) }
  expected = keys.sorted()
  sort(edit keys, count)
  expect keys[..] == expected
}

test "keys in reverse are sorted, at the edges of each network's size" {
  count = each(1, 32, 33, 64, 65, 128, 129, 256)
  var keys = [u16.max_value(); block_size]
  for i in 0..count { keys[i] = u16(count - 1 - i) }
  sort(edit keys, count)
  expect keys[..count] == List.filled_by(count, i => u16(i))
}
