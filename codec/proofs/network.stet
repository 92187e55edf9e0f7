// Why a bitonic network sorts. Most lemmas are about one list of places, and the last few are about
// the rows that it's kept in.

part of network

spec fn is_stride(n: Int) -> Bool { n is 1 | 2 | 4 | 8 | 16 | 32 | 64 | 128 | 256 }

// The place that one is compared with, in a group of twice `half`.
spec fn partner(place: Int, half: Int, is_mirrored: Bool) -> Int {
  require half >= 1

  if is_mirrored { return place - 2 * (place % (2 * half)) + 2 * half - 1 }
  if place / half % 2 == 0 { place + half } else { place - half }
}

spec fn can_step(keys: [u16], half: Int) -> Bool {
  is_stride(keys.size) and is_stride(half) and half < keys.size
}

spec fn key_after_step(keys: [u16], half: Int, is_mirrored: Bool, place: Int) -> u16 {
  require half >= 1

  (own, other) = (keys.get(place) else 0, keys.get(partner(place, half, is_mirrored)) else 0)
  if place / half % 2 == 0 { min(own, other) } else { max(own, other) }
}

// One step of the network, which gives the larger key of each pair to the higher place.
spec fn stepped(keys: [u16], half: Int, is_mirrored: Bool) -> [u16] {
  require half >= 1

  range_list(0, keys.size).map(place => key_after_step(keys, half, is_mirrored, place))
}

// Within each group, no key is greater than any in a later part.
spec fn parts_are_in_order(keys: [u16], group: Int, part: Int) -> Bool {
  require group >= 1, part >= 1

  every q in 0..keys.size {
    every p in 0..q {
      if p / group == q / group and p / part != q / part { keys[p] <= keys[q] }
    }
  }
}

spec fn alternate(a: u16, b: u16, c: u16, d: u16) -> Bool {
  min(a, c) > max(b, d) or max(a, c) < min(b, d)
}

// In no part do the keys go high, low, high, low, or the reverse.
spec fn parts_are_bitonic(keys: [u16], part: Int) -> Bool {
  opaque

  require part >= 1

  every l in 0..keys.size {
    every k in 0..l {
      every j in 0..k {
        every i in 0..j {
          if i / part == l / part { not alternate(keys[i], keys[j], keys[k], keys[l]) }
        }
      }
    }
  }
}

// Each step halves the parts, and once they're single keys, each group is sorted.
spec fn is_at_stage(keys: [u16], group: Int, part: Int) -> Bool {
  opaque

  is_stride(group)
    and is_stride(part)
    and part <= group <= keys.size
    and parts_are_in_order(keys, group, part)
    and parts_are_bitonic(keys, part)
}

proof fn four_keys(keys: [u16], part: Int, i: Int, j: Int, k: Int, l: Int) {
  require part >= 1,
    parts_are_bitonic(keys, part),
    0 <= i < j < k < l < keys.size,
    i / part == l / part
  claim not alternate(keys[i], keys[j], keys[k], keys[l])
}

proof fn partner_is_near(size: Int, half: Int, is_mirrored: Bool, place: Int) {
  require is_stride(size), is_stride(half), half < size, 0 <= place < size

  spec other = partner(place, half, is_mirrored)
  claim 0 <= other < size
      and partner(other, half, is_mirrored) == place
      and other / (2 * half) == place / (2 * half)
      and other / half % 2 != place / half % 2 by {
    cases half
  }
}

proof fn halves_end_in_order(keys: [u16], half: Int, is_mirrored: Bool, p: Int, q: Int) {
  require can_step(keys, half),
    0 <= p < q < keys.size,
    p / (2 * half) == q / (2 * half),
    p / half != q / half
  require if is_mirrored {
    parts_are_in_order(keys, half, 1)
  } else {
    parts_are_bitonic(keys, 2 * half)
  }

  claim key_after_step(keys, half, is_mirrored, p) <= key_after_step(keys, half, is_mirrored, q)

  spec (high, low) = (partner(p, half, is_mirrored), partner(q, half, is_mirrored))
  partner_is_near(keys.size, half, is_mirrored, p)
  partner_is_near(keys.size, half, is_mirrored, q)
  prove p / half % 2 == 0
    and q / half % 2 == 1
    and low / half == p / half
    and high / half == q / half
}

// The smaller of each pair of keys is bitonic, and so is the larger.
proof fn halves_of_bitonic(keys: [u16], half: Int, i: Int, j: Int, k: Int, l: Int) {
  require half >= 1,
    parts_are_bitonic(keys, 2 * half),
    0 <= i < j < k < l < i + half,
    l + half < keys.size
  require every at in i..=l + half { at / (2 * half) == i / (2 * half) }

  spec (a, b, c, d) = (keys[i], keys[j], keys[k], keys[l])
  spec (e, f, g, h) = (keys[i + half], keys[j + half], keys[k + half], keys[l + half])
  claim not alternate(min(a, e), min(b, f), min(c, g), min(d, h))
  claim not alternate(max(a, e), max(b, f), max(c, g), max(d, h))

  four_keys(keys, 2 * half, i, j, k, l)
}

proof fn halves_end_bitonic(
  keys: [u16],
  half: Int,
  is_mirrored: Bool,
  i: Int,
  j: Int,
  k: Int,
  l: Int,
) {
  require can_step(keys, half), 0 <= i < j < k < l < keys.size, i / half == l / half
  require if is_mirrored {
    parts_are_in_order(keys, half, 1)
  } else {
    parts_are_bitonic(keys, 2 * half)
  }

  claim not alternate(
    key_after_step(keys, half, is_mirrored, i),
    key_after_step(keys, half, is_mirrored, j),
    key_after_step(keys, half, is_mirrored, k),
    key_after_step(keys, half, is_mirrored, l),
  )

  prove j / half == i / half and k / half == i / half and l < i + half by { cases half }

  partner_is_near(keys.size, half, is_mirrored, i)
  partner_is_near(keys.size, half, is_mirrored, l)
  if is_mirrored {
    mirror_is_falling(keys, half, i, j)
    mirror_is_falling(keys, half, j, k)
    mirror_is_falling(keys, half, k, l)
  } else {
    spec back = if i / half % 2 == 0 { 0 } else { half }
    prove every at in i - back..=l - back + half { at / (2 * half) == (i - back) / (2 * half) } by {
      cases half
    }

    halves_of_bitonic(keys, half, i - back, j - back, k - back, l - back)
  }
}

proof fn mirror_is_falling(keys: [u16], half: Int, p: Int, q: Int) {
  require can_step(keys, half),
    parts_are_in_order(keys, half, 1),
    0 <= p < q < keys.size,
    p / half == q / half

  spec (far, near) = (partner(p, half, true), partner(q, half, true))
  claim 0 <= near < far < keys.size and keys[p] <= keys[q] and keys[near] <= keys[far]

  partner_is_near(keys.size, half, true, p)
  partner_is_near(keys.size, half, true, q)
  prove near < far and near / half == far / half
}

// Keys that each come from a different place are a permutation.
proof fn moved_keys(after: [u16], before: [u16], sources: [Int]) {
  require after.size == before.size, sources.size == before.size
  require every p in 0..sources.size {
    0 <= sources[p] < before.size and after[p] == before[sources[p]]
  }

  require every q in 0..sources.size {
    every p in 0..q { sources[p] != sources[q] }
  }

  decreases sources.size
  claim is_permutation(after, before)

  if sources.last() is some(taken) {
    spec rest = sources[..sources.size - 1].map(at => if at > taken { at - 1 } else { at })
    moved_keys(after[..after.size - 1], before.without(taken), rest)
  }
}

proof fn step_keeps_keys(keys: [u16], half: Int, is_mirrored: Bool) {
  require can_step(keys, half)
  claim is_permutation(stepped(keys, half, is_mirrored), keys)

  spec after = stepped(keys, half, is_mirrored)
  spec sources = range_list(0, keys.size)
    .map(p => if after[p] == keys[p] { p } else { partner(p, half, is_mirrored) })
  prove every p in 0..keys.size {
    0 <= sources[p] < keys.size and after[p] == keys[sources[p]] and sources[sources[p]] == p
  } by {
    partner_is_near(keys.size, half, is_mirrored, p)
  }

  moved_keys(after, keys, sources)
}

proof fn groups_stay_in_order(keys: [u16], group: Int, half: Int, p: Int, q: Int) {
  require can_step(keys, half),
    is_stride(group),
    half < group,
    parts_are_in_order(keys, group, 2 * half)
  require 0 <= p < q < keys.size, p / group == q / group, p / (2 * half) != q / (2 * half)
  claim key_after_step(keys, half, false, p) <= key_after_step(keys, half, false, q)

  spec (other_p, other_q) = (partner(p, half, false), partner(q, half, false))
  partner_is_near(keys.size, half, false, p)
  partner_is_near(keys.size, half, false, q)
  prove max(p, other_p) < min(q, other_q)
  prove other_p / group == p / group and other_q / group == q / group
}

// A mirrored step starts to merge sorted groups in twos, and each other step carries on.
proof fn next_stage(keys: [u16], group: Int, half: Int, is_mirrored: Bool) {
  require can_step(keys, half)
  require if is_mirrored {
    is_at_stage(keys, half, 1) and group == 2 * half
  } else {
    is_at_stage(keys, group, 2 * half)
  }

  spec after = stepped(keys, half, is_mirrored)
  claim is_at_stage(after, group, half)

  prove every q in 0..keys.size {
    every p in 0..q {
      if p / group == q / group and p / half != q / half { after[p] <= after[q] }
    }
  } by {
    if p / (2 * half) == q / (2 * half) {
      halves_end_in_order(keys, half, is_mirrored, p, q)
    } else {
      groups_stay_in_order(keys, group, half, p, q)
    }
  }

  prove every l in 0..keys.size {
    every k in 0..l {
      every j in 0..k {
        every i in 0..j {
          if i / half == l / half { not alternate(after[i], after[j], after[k], after[l]) }
        }
      }
    }
  } by {
    halves_end_bitonic(keys, half, is_mirrored, i, j, k, l)
  }
}

proof fn first_stage(keys: [u16]) {
  require keys.size >= 1
  claim is_at_stage(keys, 1, 1)
}

proof fn last_stage(keys: [u16]) {
  require is_at_stage(keys, keys.size, 1)
  claim is_in_order(keys)
}

// Padding that's no less than any key stays at the end.
proof fn padding_stays(after: [u16], before: [u16], count: Int, padding: u16) {
  require 0 <= count <= before.size, is_permutation(after, before), is_in_order(after)
  require every i in 0..before.size { before[i] <= padding and (i < count or before[i] == padding) }
  decreases before.size
  claim is_permutation(after[..count], before[..count])

  spec last = before.size - 1
  if count <= last {
    prove after[last] == padding
    padding_stays(after[..last], before[..last], count, padding)
  }
}

// What the rest of the network needs to know of a step. If `half` is 1, both kinds are the same.
spec fn is_step(before: [u16], after: [u16], half: Int, is_mirrored: Bool) -> Bool {
  is_permutation(after, before)
    and (not (is_mirrored or half == 1)
      or not is_at_stage(before, half, 1)
      or is_at_stage(after, 2 * half, half))
    and every group in 0..=block_size {
      if not is_mirrored and is_at_stage(before, group, 2 * half) {
        is_at_stage(after, group, half)
      }
    }
}

proof fn step_is_right(keys: [u16], half: Int, is_mirrored: Bool) {
  require can_step(keys, half)

  spec after = stepped(keys, half, is_mirrored)
  claim is_step(keys, after, half, is_mirrored)

  step_keeps_keys(keys, half, is_mirrored)
  if is_at_stage(keys, half, 1) { next_stage(keys, 2 * half, half, true) }
}

spec fn after_row_step<n>(rows: [Keys; n], flip: Int, bit: Int, r: Int, k: Int) -> u16 {
  require 0 <= r < n, 0 <= k < keys_per_row, 0 <= flip < 8, 0 <= bit < 8

  (own, other) = (rows[r][k], rows[(r ^ flip) % n][k])
  if r & bit == 0 { min(own, other) } else { max(own, other) }
}

proof fn row_step_is_a_step<n>(before: [Keys; n], after: [Keys; n], flip: Int, bit: Int) {
  require bit is 1 | 2 | 4, bit < n, flip == bit or flip == 2 * bit - 1
  require every r in 0..n {
    every k in 0..keys_per_row { after[r][k] == after_row_step(before, flip, bit, r, k) }
  }

  claim places(after) == stepped(places(before), bit, flip != bit)

  prove every i in 0..n * keys_per_row {
    places(after)[i] == key_after_step(places(before), bit, flip != bit, i)
  } by {
    partner_row(n, flip, bit, i % n, i / n)
  }
}

proof fn partner_row(n: Int, flip: Int, bit: Int, r: Int, k: Int) {
  require n is 2 | 4 | 8,
    bit is 1 | 2 | 4,
    bit < n,
    flip == bit or flip == 2 * bit - 1,
    0 <= r < n,
    0 <= k < keys_per_row
  claim 0 <= r ^ flip < n
    and partner(k * n + r, bit, flip != bit) == k * n + (r ^ flip)
    and (r & bit == 0) == ((k * n + r) / bit % 2 == 0)

  flipped_row(r)
  prove r ^ flip == partner(r, bit, flip != bit) and (r & bit == 0) == (r / bit % 2 == 0)
}

// Each flip is written out, since a proof that divides by a variable only just passes.
proof fn flipped_row(r: Int) {
  require r is 0 | 1 | 2 | 3 | 4 | 5 | 6 | 7
  claim r ^ 1 == partner(r, 1, false)
  claim r ^ 2 == partner(r, 2, false) and r ^ 3 == partner(r, 2, true)
  claim r ^ 4 == partner(r, 4, false) and r ^ 7 == partner(r, 4, true)
}

spec fn after_lane_step<n>(rows: [Keys; n], gap: Int, is_mirrored: Bool, r: Int, k: Int) -> u16 {
  require 0 <= r < n, 0 <= k < keys_per_row, 1 <= gap <= 16

  other = if is_mirrored { rows[n - 1 - r][k ^ (2 * gap - 1)] } else { rows[r][k ^ gap] }
  if k & gap == 0 { min(rows[r][k], other) } else { max(rows[r][k], other) }
}

proof fn lane_step_is_a_step<n>(before: [Keys; n], after: [Keys; n], gap: Int, is_mirrored: Bool) {
  require gap is 1 | 2 | 4 | 8 | 16
  require every r in 0..n {
    every k in 0..keys_per_row {
      after[r][k] == after_lane_step(before, gap, is_mirrored, r, k)
    }
  }

  claim places(after) == stepped(places(before), gap * n, is_mirrored)

  prove every i in 0..n * keys_per_row {
    places(after)[i] == key_after_step(places(before), gap * n, is_mirrored, i)
  } by {
    partner_lane(n, gap, i % n, i / n)
    partner_is_near(n * keys_per_row, gap * n, is_mirrored, i)
  }
}

proof fn partner_lane(n: Int, gap: Int, r: Int, k: Int) {
  require n is 1 | 2 | 4 | 8, gap is 1 | 2 | 4 | 8 | 16, 0 <= r < n, 0 <= k < keys_per_row
  claim partner(k * n + r, gap * n, false) == (k ^ gap) * n + r
    and partner(k * n + r, gap * n, true) == (k ^ (2 * gap - 1)) * n + n - 1 - r
    and (k & gap == 0) == ((k * n + r) / (gap * n) % 2 == 0)

  prove k ^ gap == partner(k, gap, false)
    and k ^ (2 * gap - 1) == partner(k, gap, true)
    and (k & gap == 0) == (k / gap % 2 == 0) by bits
}

// The first half of the keys and the second, alternately.
spec fn dealt(keys: [u16]) -> [u16] {
  range_list(0, keys.size).map(i => keys[if i % 2 == 0 { i / 2 } else { i / 2 + keys.size / 2 }])
}

proof fn dealt_places<n>(rows: [Keys; n]) {
  spec loaded = row_by_row(rows)
  claim if n == 1 { places(rows) == loaded }
  claim if n == 2 { places(rows) == dealt(loaded) }
  claim if n == 4 { places(rows) == dealt(dealt(loaded)) }
  claim if n == 8 { places(rows) == dealt(dealt(dealt(loaded))) }

  prove every i in 0..n * keys_per_row { places(rows)[i] == loaded[i % n * keys_per_row + i / n] }
  if n == 8 {
    prove every i in 0..256 { dealt(dealt(loaded))[i] == loaded[i % 4 * 64 + i / 4] }
  }
}
