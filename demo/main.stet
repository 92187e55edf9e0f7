// Compresses a log's timestamps, and shows how each block was stored.

import intblocks
import random

fn main() {
  // A camera stamps 30 frames a second in microseconds, with some jitter. Twice its clock reads 0.
  var rng = random.new(1)
  var stamps = List.filled_by(1000, i => 1_800_000_000_000_000 + i * 100_000 / 3 + rng.below(50))
  stamps[300] = 0
  stamps[301] = 0

  // A plan knows the size before anything is written. If you don't need that, call `encode`.
  plan = intblocks.plan(stamps)
  Console.print("{stamps.size} values in {8 * stamps.size} bytes will take {plan.size}")
  for block in plan.blocks {
    form = match block.form {
      :constant => "constant"
      :offsets => "offsets"
      :differences(_) => "differences"
      :line(_) => "line"
    }

    Console.print("  {form}: {block.width} bits, {block.patch_count} patches, {block.size()} bytes")
  }

  var bytes = List<u8>()
  plan.write(edit bytes)
  restored = intblocks.decode<Int>(bytes, max_values: 1_000_000)
  Console.print("wrote {bytes.size} bytes, and read back the same values: {restored == stamps}")
}
