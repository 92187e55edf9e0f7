import random

fn expect_middle(items: [Int]) { expect of(items) == items.sorted()[items.size / 2] }

test "any numbers" (first: Int, rest: List<Int>) {
  expect_middle([first].list() + rest.first_items(max_count - 1))
}

test "clusters of every spread, anywhere in the range" (seed: u64) {
  var rng = random.new(seed)
  for _ in 0..20 {
    centers = [0, Int.min_value(), Int.max_value(), Int.wrap(rng.next()) >> rng.below(64)]
    clusters = List.filled_by(1 + rng.below(3), _ => (centers[rng.below(4)], rng.below(64)))
    expect_middle(List.filled_by(1 + rng.below(max_count), _ => {
      (center, shift) = clusters[rng.below(clusters.size)]
      center +% (Int.wrap(rng.next()) >> shift)
    }))
  }
}
