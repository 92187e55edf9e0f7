// Lemmas about counting items: by a mask's bits, and by their places once they're sorted.

import ../fields { largest }

pub proof fn ones_are_counted(mask: u64, flags: [Bool]) {
  require flags.size <= 64, every k in 0..flags.size { has_bit(mask, k) == flags[k] }
  decreases flags.size
  claim (mask & largest(flags.size)).count_ones() == flags.count(flag => flag)

  if flags.size > 0 {
    ones_are_counted(mask, flags[..flags.size - 1])
    one_more_bit(mask, flags.size - 1)
  }
}

proof fn one_more_bit(mask: u64, k: Int) {
  require 0 <= k < 64
  claim (mask & largest(k + 1)).count_ones()
    == (mask & largest(k)).count_ones() + Int(has_bit(mask, k)) by bits
}

// Going round from `start`, if the items that are inside a window come first, each place says
// whether there are that many.
pub proof fn inside_come_first(is_inside: [Bool], start: Int) {
  require 0 <= start < is_inside.size

  spec turned = is_inside[start..] + is_inside[..start]

  require every k in 1..turned.size { turned[k - 1] or not turned[k] }

  claim every k in 0..turned.size { turned[k] == (k < is_inside.count(flag => flag)) }

  count_of_prefix(turned)
}

pub proof fn count_of_prefix(flags: [Bool]) {
  require every k in 1..flags.size { flags[k - 1] or not flags[k] }
  decreases flags.size
  claim every k in 0..flags.size { flags[k] == (k < flags.count(flag => flag)) }

  if flags.size > 0 { count_of_prefix(flags[..flags.size - 1]) }
}

// Whether sorting would put this number at that place.
pub spec fn has_rank(numbers: [Int], number: Int, rank: Int) -> Bool {
  numbers.count(other => other < number) <= rank < numbers.count(other => other <= number)
}

pub proof fn rank_in_sorted(sorted: [Int], numbers: [Int], rank: Int) {
  require is_permutation(sorted, numbers), 0 <= rank < sorted.size
  require every i in 1..sorted.size { sorted[i - 1] <= sorted[i] }
  claim has_rank(numbers, sorted[rank], rank)

  spec number = sorted[rank]
  count_of_prefix(sorted.map(other => other < number))
  count_of_prefix(sorted.map(other => other <= number))
  prove has_rank(sorted, number, rank)
}

pub proof fn only_one_has_rank(numbers: [Int], a: Int, b: Int, rank: Int) {
  require has_rank(numbers, a, rank), has_rank(numbers, b, rank)
  claim a == b and numbers.has(a)
}
