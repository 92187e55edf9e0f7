// How far a few outliers, high or low, may widen the other values in their block. These tests don't
// look at how a block is priced, so they'd notice a mistake that the plain version shared.

import intblocks { Block }
import random
import ./samples { jitter }

type Trend = level | line | walk
type NoiseWidth = Int where 0 <= it <= 40

fn block_for(values: [u64]) -> Block { intblocks.plan(values).blocks[0] }

// Returns values that need no more than the noise's width, and may cross 0 or 2^63.
fn ordinary_values(edit rng: random.Rng, count: Int, trend: Trend, width: NoiseWidth) -> List<u64> {
  home = [0, u64(1) << 63, rng.next() >> rng.below(64)][rng.below(3)]
  step = u64.wrap(Int.wrap(rng.next()) >> (8 + rng.below(56)))
  var level = home -% (u64(1) << width) / 2
  List.filled_by(count, _ => {
    value = level +% (rng.next() & ((u64(1) << width) - 1))
    level = match trend {
      :level => level
      :line => level +% step
      :walk => value +% step
    }

    value
  })
}

// Moves this many of the values up or down by at least 2^min_bits. The ends are often among them.
fn add_outliers(edit rng: random.Rng, edit values: [u64], count: Int, min_bits: Int) {
  var positions = List.filled_by(values.size, i => i)
  rng.shuffle(edit positions)
  if rng.chance(0.3) {
    positions = [0, values.size - 1].list() + positions.filter(i => 0 < i < values.size - 1)
  }

  for position in positions[..count] {
    distance = (rng.next() | (u64(1) << 63)) >> (1 + rng.below(63 - min_bits))
    values[position] +%= if rng.chance(0.5) { distance } else { 0 -% distance }
  }
}

test "up to eight far outliers widen a line by at most a bit, and a level not at all" (
  seed: u64,
  trend: Trend,
  width: NoiseWidth,
) {
  var rng = random.new(seed)
  var values = ordinary_values(edit rng, [256, 200 + rng.below(56)][rng.below(2)], trend, width)
  outlier_count = 1 + rng.below(8)
  add_outliers(edit rng, edit values, outlier_count, width + 12)

  chosen = block_for(values)
  if trend is :walk and chosen.form is not :differences(_) {
    // An outlier spoils two differences, so a wider form with half the patches can be smaller.
    expect chosen.size() <= 24 + (values.size * width).ceil_div(8) + 2 * 9 * outlier_count
  } else {
    // A line's slope is found from the noisy values, so it can drift by as much as the noise.
    expect chosen.width <= width + Int(trend is :line and width > 0)
  }

  expect intblocks.decode<u64>(intblocks.encode(values)) == values
}

test "up to three outliers of any size don't widen a full block" (seed: u64, width: NoiseWidth) {
  var rng = random.new(seed)
  var values = ordinary_values(edit rng, 256, :level, width)
  add_outliers(edit rng, edit values, 1 + rng.below(3), 0)
  expect block_for(values).width <= width
}

test "each outlier adds at most nine bytes, however many" (seed: u64, width: NoiseWidth) {
  var rng = random.new(seed)
  count = 2 + rng.below(255)
  outlier_count = 1 + rng.below(count / 2)
  var values = ordinary_values(edit rng, count, :level, width)
  add_outliers(edit rng, edit values, outlier_count, 0)

  // The header of a block of offsets has at most 14 bytes.
  expect block_for(values).size() <= 14 + (count * width).ceil_div(8) + 9 * outlier_count
}

// All of a block's patches have one width, so a far outlier makes the near ones dear.
test "a block is widened where that takes fewer bytes than its patches would" {
  var values = List.filled_by(256, i => u64(jitter(i, 16)))
  values[9] = 1 << 62
  for position in [50, 100, 150] { values[position] = 20 }
  expect block_for(values).width == 4
  values[200] = 20
  expect block_for(values).width == 5
}

test "one far outlier widens a block by four bits, if sixteen near ones would need patches" {
  (has_far_outlier, width, patch_count, size) = each((false, 4, 16, 159), (true, 8, 1, 269))

  var values = List.filled_by(256, i => jitter(i, 16))
  for position in 15..=240 by 15 { values[position] = 255 }
  if has_far_outlier { values[9] = 1 << 62 }
  [chosen] = intblocks.plan(values).blocks else panic("there's just one block")
  expect chosen.form is :offsets and chosen.width == width and chosen.patch_count == patch_count
  expect chosen.size() == size
  expect intblocks.decode<Int>(intblocks.encode(values)) == values
}

// A line's slope is an estimate, and an outlier can move it.
test "one outlier can widen a line, depending on where it is" {
  (outlier, width, patch_count, size) =
    each((none, 4, 0, 139), (some(100), 4, 1, 145), (some(128), 5, 1, 177))

  var values = List.filled_by(256, i => 1_800_000_000 + 1000 * i + jitter(i, 16))
  if outlier is some(position) { values[position] = 0 }
  [chosen] = intblocks.plan(values).blocks else panic("there's just one block")
  expect chosen.form is :line(_) and chosen.width == width and chosen.patch_count == patch_count
  expect chosen.size() == size
  expect intblocks.decode<Int>(intblocks.encode(values)) == values
}
