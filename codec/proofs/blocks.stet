// Lemmas about whole blocks, and series of them.

part of format

pub proof fn same_items_give_same_value(form: Form, a: [u64], b: [u64], i: Int) {
  require 0 <= i < a.size, i < b.size, every j in 0..=i { a[j] == b[j] }
  claim value(form, a, i) == value(form, b, i)

  if i > 0 { same_items_give_same_value(form, a, b, i - 1) }
}

pub proof fn no_blocks(input: [u8], at: Int) {
  claim blocks_at(input, at, 0) is some((found, end)) and found.size == 0 and end == at
}

pub proof fn one_block(input: [u8], at: Int, count: Length) {
  claim blocks_at(input, at, count) == block_at(input, at, count)
}

// Values can be read in two lots, if the first is whole blocks.
pub proof fn blocks_in_turn(input: [u8], at: Int, first_count: Int, rest_count: Int) {
  require first_count >= 0, first_count % block_size == 0, rest_count >= 0
  decreases rest_count

  spec whole = blocks_at(input, at, first_count + rest_count)
  claim if blocks_at(input, at, first_count) is some((first, middle))
      and blocks_at(input, middle, rest_count) is some((rest, end)) {
    whole == (first + rest, end)
  } else {
    whole is none
  }

  if rest_count > 0 {
    blocks_in_turn(input, at, first_count, (rest_count - 1) / block_size * block_size)
  }
}

// One turn of a loop over an array of `count` values, which has read `done` of them. The next
// `size` follow those, and the array can't be read without them.
pub proof fn next_blocks(input: [u8], at: Int, count: Int, done: Int, size: Int) {
  require done >= 0, done % block_size == 0, size >= 0
  require done + size == count or (done + size < count and size % block_size == 0)
  claim if blocks_at(input, at, done) is some((earlier, middle)) {
    if blocks_at(input, middle, size) is some((next, end)) {
      blocks_at(input, at, done + size) == (earlier + next, end)
    } else {
      blocks_at(input, at, count) is none
    }
  }

  // These values follow the ones that are done.
  blocks_in_turn(input, at, done, size)

  // Together they're the start of the whole array.
  if done + size < count { blocks_in_turn(input, at, done + size, count - done - size) }
}

// Any of an array's blocks can be read by themselves, from where the earlier ones end.
pub proof fn blocks_alone(input: [u8], at: Int, count: Int, start: Int, end: Int) {
  require 0 <= start <= end <= count, start % block_size == 0, end == count or end % block_size == 0
  claim if blocks_at(input, at, count) is some((whole, _)) {
    blocks_at(input, at, start) is some((_, middle))
      and blocks_at(input, middle, end - start) is some((found, _))
      and found == whole[start..end]
  }

  blocks_in_turn(input, at, start, end - start)

  // The values before `end` are the start of the whole array.
  if end < count { blocks_in_turn(input, at, end, count - end) }
}
