// Why the middle number is among those that have the middle key.

part of median

// What `key_of` gives, for numbers of any size, as a lemma's are.
spec fn key_for(item: Int, lowest: Int, shift: Shift) -> Int {
  min(max(item - lowest, 0) >> shift, top_key)
}

proof fn keys_keep_order(low: Int, high: Int, lowest: Int, shift: Shift) {
  claim if low <= high { key_for(low, lowest, shift) <= key_for(high, lowest, shift) }
}

spec fn keys_of(items: [Int], lowest: Int, shift: Shift) -> [Int] {
  items.map(item => key_for(item, lowest, shift))
}

// The first `count` of a sorted list of keys have the middle one at its rank.
proof fn rank_of_key(sorted: [u16], keys: [u16], rank: Int) {
  require network.is_in_order(sorted), is_permutation(sorted, keys), 0 <= rank < sorted.size
  claim counts.has_rank(keys.map(key => Int(key)), sorted[rank], rank)
}

// A key that's neither the first nor the last, and has no shift, stands for just one number.
proof fn exact_key(items: [Int], lowest: Int, key: u16, rank: Int) {
  require 0 < key < top_key, counts.has_rank(keys_of(items, lowest, 0), key, rank)
  claim counts.has_rank(items, lowest + key, rank) and items.has(lowest + key)

  spec keys = keys_of(items, lowest, 0)

  // Each item compares with that number as its key does with this key.
  prove items.count(item => item < lowest + key) == keys.count(other => other < key)
  prove items.count(item => item <= lowest + key) == keys.count(other => other <= key)
}

// The items among the first `end` that have this key.
spec fn sharers(items: [Int], keys: [Int], key: Int, end: Int) -> [Int] {
  require end <= items.size, end <= keys.size
  decreases end

  if end <= 0 { return [] }
  earlier = sharers(items, keys, key, end - 1)
  if keys[end - 1] == key { earlier + [items[end - 1]] } else { earlier }
}

proof fn no_more_sharers(items: [Int], keys: [Int], key: Int, from: Int, to: Int) {
  require 0 <= from <= to <= items.size, to <= keys.size, every i in from..to { keys[i] != key }
  decreases to
  claim sharers(items, keys, key, to) == sharers(items, keys, key, from)

  if from < to { no_more_sharers(items, keys, key, from, to - 1) }
}

proof fn count_of_sharers(items: [Int], keys: [Int], key: Int, end: Int) {
  require 0 <= end <= items.size, end <= keys.size
  decreases end
  claim keys[..end].count(other => other < key) + sharers(items, keys, key, end).size
    == keys[..end].count(other => other <= key)
  claim every item in sharers(items, keys, key, end) {
    any i in 0..end { items[i] == item and keys[i] == key }
  }

  if end > 0 { count_of_sharers(items, keys, key, end - 1) }
}

// The numbers below one that has the key are those with lower keys, and some that share it.
proof fn counts_by_sharers(items: [Int], keys: [Int], key: Int, end: Int, number: Int) {
  require 0 <= end <= items.size, end <= keys.size
  require every i in 0..end {
    (keys[i] >= key or items[i] < number) and (keys[i] <= key or items[i] > number)
  }

  decreases end

  spec below = keys[..end].count(other => other < key)
  spec sharing = sharers(items, keys, key, end)
  claim items[..end].count(item => item < number) == below + sharing.count(item => item < number)
  claim items[..end].count(item => item <= number) == below + sharing.count(item => item <= number)

  if end > 0 { counts_by_sharers(items, keys, key, end - 1, number) }
}

proof fn rank_among_sharers(
  items: [Int],
  lowest: Int,
  shift: Shift,
  key: Int,
  number: Int,
  rank: Int,
) {
  spec keys = keys_of(items, lowest, shift)
  spec sharing = sharers(items, keys, key, items.size)

  require counts.has_rank(sharing, number, rank - keys.count(other => other < key))

  claim counts.has_rank(items, number, rank)

  counts.only_one_has_rank(sharing, number, number, rank - keys.count(other => other < key))
  count_of_sharers(items, keys, key, items.size)

  // The number is one of the sharers.
  prove key_for(number, lowest, shift) == key

  // So an item with another key is on that key's side of it.
  prove every i, item in items {
    (keys[i] >= key or item < number) and (keys[i] <= key or item > number)
  } by {
    keys_keep_order(item, number, lowest, shift)
    keys_keep_order(number, item, lowest, shift)
  }

  counts_by_sharers(items, keys, key, items.size, number)
}
