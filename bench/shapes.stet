// Sample arrays to time, which between them have every form of block.

import intblocks { Width }
import random

// `hashes` have all 64 bits, as in store.stet. `hashes_63` have one fewer, so both types hold them.
pub type Shape = constant | flags | small | outliers | offsets | timestamps | hashes_63 | hashes

pub fn sample(shape: Shape, count: Size) -> List<u64> {
  var rng = random.new(1), total = 0
  List.filled_by(count, i => match shape {
    :constant => 42
    :flags => u64(rng.below(2))
    :small => u64(rng.below(1000))
    :outliers => if rng.chance(0.02) {
      rng.next() >> rng.between(24, 48)
    } else {
      u64(rng.below(1000))
    }
    :offsets => {
      total += rng.below(200)
      u64(total)
    }
    :timestamps => u64(1_800_000_000_000_000 + i * 100_000 / 3 + rng.below(50))
    :hashes_63 => rng.next() >> 1
    :hashes => rng.next()
  })
}

pub type Trend = level | line | walk

// Returns noise of this many bits around a trend. Outliers are rare, and as far away as can be.
pub fn of_width(trend: Trend, width: Width, has_outliers: Bool, count: Size) -> List<u64> {
  var rng = random.new(1), total = u64(0)
  List.filled_by(count, i => {
    noise = if has_outliers and rng.chance(0.02) {
      rng.next()
    } else if width == 0 {
      0
    } else {
      rng.next() >> (64 - width)
    }

    total +%= noise
    match trend {
      :level => noise
      :line => (u64(i) <<% min(width, 55)) +% noise
      :walk => total
    }
  })
}
