import random

// Returns a few clusters of items. They're often at 0 or 2^63, or about as far apart as the keys
// reach.
fn any_items(edit rng: random.Rng, count: Int) -> List<u64> {
  home = [0, 1 << 63, rng.next() >> rng.below(64)][rng.below(3)]
  scale = if rng.chance(0.6) { 0 } else { rng.below(52) }
  clusters = List.filled_by(1 + rng.below(4), _ => {
    away = u64.wrap([0, rng.between(-20, 20), rng.between(-20_000, 20_000)][rng.below(3)]) <<% scale
    center = home +% (if rng.chance(0.2) { rng.next() >> rng.below(64) } else { away })
    (center, if rng.chance(0.2) { 0 } else { min(scale + rng.below(16), 64) })
  })

  main_share = [0.0, 0.5, 0.85, 0.97][rng.below(4)]
  has_tail = rng.chance(0.3)
  List.filled_by(count, _ => {
    (center, width) = clusters[if rng.chance(main_share) { 0 } else { rng.below(clusters.size) }]
    noise = rng.next() & fields.largest(width)
    center +% (noise >> (if has_tail { rng.below(6) } else { 0 }))
  })
}

test "the quick search gives the thorough one's block, at limits on both sides of it" (seed: u64) {
  set_time_limit(120s)
  var rng = random.new(seed)
  for _ in 0..10 {
    items = any_items(edit rng, [255, 1 + rng.below(255), 1 + rng.below(12)][rng.below(3)])
    form: Form = if rng.chance(0.5) { :offsets } else { :differences(rng.next() >> rng.below(64)) }
    best = thorough.cheapest(form, items, 2100) else panic("the full width always fits")
    half = items.size / 2
    pairs = Pairs.new(half, i => if i < half { items[i + half] -% items[i] } else { 1 << 63 })
    for limit in [2100, best.size() + 1 + rng.below(40), best.size() + 1] {
      expect cheapest(form, items, pairs, limit) == best
    }

    expect cheapest(form, items, pairs, best.size()) is none
  }
}
