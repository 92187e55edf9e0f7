// Compares the package with the plain version, on arrays that have the shapes it's made for.

import intblocks
import random
import ./plain

// Returns a number of up to this many bits, which is negative half the time.
fn any_number(edit rng: random.Rng, width: Int) -> u64 {
  size = if width == 0 { 0 } else { rng.next() >> (64 - width) }
  if rng.chance(0.5) { size } else { 0 -% size }
}

fn any_width(edit rng: random.Rng) -> Int {
  match rng.below(4) {
    0 => 0
    1 => rng.below(8)
    2 => 64 - rng.below(4)
    else => rng.below(65)
  }
}

// Returns noise around a level, a line or a walk, with few or many outliers.
fn any_values(edit rng: random.Rng, count: Int) -> List<u64> {
  noise_width = any_width(edit rng)
  outlier_width = any_width(edit rng)
  outlier_chance = [0.0, 0.02, 0.1, 0.5][rng.below(4)]
  is_walk = rng.chance(0.3)
  step = if rng.chance(0.5) { 0 } else { any_number(edit rng, any_width(edit rng)) }
  thirds = if step == 0 { 0 } else { rng.below(3) }
  var level = any_number(edit rng, any_width(edit rng))
  if rng.chance(0.2) { level +%= u64(1) << 63 }

  List.filled_by(count, i => {
    width = if rng.chance(outlier_chance) { outlier_width } else { noise_width }
    value = level +% any_number(edit rng, width)
    level = (if is_walk { value } else { level }) +% step +% u64(Int(i % 3 < thirds))
    value
  })
}

fn expect_agreement(values: [u64]) {
  plan = intblocks.plan(values)
  bytes = intblocks.encode(values)
  expect plan.size == bytes.size
  expect intblocks.decode<u64>(bytes) == values
  expect plain.decode(bytes) == values
  expect bytes == plain.encode(values)

  // The same bits are stored in the same way, whatever their type.
  signed = values.map(value => Int.wrap(value))
  signed_bytes = intblocks.encode(signed)
  expect signed_bytes[1..] == bytes[1..]
  expect intblocks.decode<Int>(signed_bytes) == signed
}

test "any values" (values: List<u64>) { expect_agreement(values) }

test "short blocks of every shape" (seed: u64) {
  var rng = random.new(seed)
  expect_agreement(any_values(edit rng, 1 + rng.below(40)))
}

test "full blocks of every shape, and what's left after them" (seed: u64) {
  set_time_limit(120s)
  var rng = random.new(seed)
  expect_agreement(any_values(edit rng, 255 + rng.below(30)))
}

test "every four values from the ends of both types" {
  ends: List<u64> = [0, 1, (1 << 63) - 1, 1 << 63, u64.max_value()]
  for n in 0..625 {
    expect_agreement([1, 5, 25, 125].map(place => ends[n / place % 5]))
  }
}
