// Sample arrays to time, which between them have every form of block.

import random

pub type Shape = constant | flags | small | outliers | offsets | timestamps | hashes | noise

pub fn sample(shape: Shape, count: Size) -> List<u64> {
  var rng = random.new(1), total = 0
  List.filled_by(count, i => match shape {
    :constant => 42
    :flags => u64(rng.below(2))
    :small => u64(rng.below(1000))
    :outliers => if rng.chance(0.02) {
      rng.next() >> rng.between(24, 48)
    } else {
      u64(rng.below(1000))
    }
    :offsets => {
      total += rng.below(200)
      u64(total)
    }
    :timestamps => u64(1_800_000_000_000_000 + i * 100_000 / 3 + rng.below(50))
    :hashes => rng.next() >> 1
    :noise => rng.next()
  })
}
