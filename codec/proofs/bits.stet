// Lemmas about runs of bits.

part of format

pub proof fn same_bits(a: u64, b: u64) {
  require every k in 0..64 { has_bit(a, k) == has_bit(b, k) }
  claim a == b by bits
}

// A shift and a mask give any part of a number.
pub proof fn part_of_number(bits: [Bool], start: Int, size: Int, shift: Int, width: Width) {
  require 0 <= shift < 64, shift + width <= size <= 64
  claim (number(bits, start, size) >> shift) & largest(width) == number(bits, start + shift, width)

  same_bits(
    (number(bits, start, size) >> shift) & largest(width),
    number(bits, start + shift, width),
  )
}

// Shifting a number down leaves the rest of its bits.
pub proof fn rest_of_number(bits: [Bool], start: Int, size: Int, shift: Int) {
  require 0 <= shift < 64, shift <= size <= 64
  claim number(bits, start, size) >> shift == number(bits, start + shift, size - shift)

  same_bits(number(bits, start, size) >> shift, number(bits, start + shift, size - shift))
}

// Two numbers that are side by side make one.
pub proof fn joined_numbers(bits: [Bool], start: Int, low_width: Int, high_width: Width) {
  require 0 <= low_width < 64

  spec (low, high) = (number(bits, start, low_width), number(bits, start + low_width, high_width))
  claim low | (high <<% low_width) == number(bits, start, min(low_width + high_width, 64))

  same_bits(low | (high <<% low_width), number(bits, start, min(low_width + high_width, 64)))
}

pub proof fn number_in_run(numbers: [u64], i: Int, width: Width) {
  require 0 <= i < numbers.size

  spec bits = bits_of_numbers(numbers, width)
  claim number(bits, i * width, width) == numbers[i] & largest(width)

  prove (i + 1) * width <= numbers.size * width
  prove every k in 0..width { bits[i * width + k] == has_bit(numbers[i], k) }
}

// What a packer does with each number, if `used` bits of its next word are waiting.
pub proof fn packing_step(numbers: [u64], i: Int, width: Width, start: Int, used: Int) {
  require 0 <= i < numbers.size, 0 <= used < 64, start + used == i * width

  spec bits = bits_of_numbers(numbers, width)
  spec next = numbers[i] & largest(width)
  claim number(bits, start, used) | (next <<% used) == number(bits, start, min(used + width, 64))
  claim if used + width >= 64 {
    (next >> 1) >> (63 - used) == number(bits, start + 64, used + width - 64)
  }

  number_in_run(numbers, i, width)
  joined_numbers(bits, start, used, width)
  if used + width >= 64 {
    rest_of_number(bits, i * width, width, 1)
    rest_of_number(bits, i * width + 1, width - 1, 63 - used)
  }
}

// The bytes of a packer's word are the run's. Only the last word has fewer than 64 bits.
pub proof fn bytes_of_word(numbers: [u64], width: Width, at: Int, size: Width) {
  require at >= 0, 8 * at + size <= numbers.size * width
  require size == 64 or 8 * at + size == numbers.size * width

  spec bits = bits_of_numbers(numbers, width)
  claim every k in 0..(size + 7) / 8 {
    u8.wrap(number(bits, 8 * at, size) >> (8 * k)) == run(numbers, width)[at + k]
  } by {
    same_bits(number(bits, 8 * at, size), number(bits, 8 * at, 64))
    part_of_number(bits, 8 * at, 64, 8 * k, 8)
  }
}

// Each number can be read back from its run.
pub proof fn run_reads_back(numbers: [u64], i: Int, width: Width) {
  require 0 <= i < numbers.size
  claim field(run(numbers, width), i, width) == numbers[i] & largest(width)

  spec (bits, read_bits) = (bits_of_numbers(numbers, width), bits_of_bytes(run(numbers, width)))
  prove every at in 0..bits.size { read_bits[at] == bits[at] }

  number_in_run(numbers, i, width)
  same_bits(number(read_bits, i * width, width), number(bits, i * width, width))
}

// A word that has the eight bytes from `at` on has their bits.
pub proof fn word_of_bytes(word: u64, bytes: [u8], at: Int) {
  require at >= 0, every k in 0..8 { u8.wrap(word >> (8 * k)) == (bytes.get(at + k) else 0) }
  claim word == number(bits_of_bytes(bytes), 8 * at, 64)

  prove every k in 0..64 {
    has_bit(word, k) == has_bit(number(bits_of_bytes(bytes), 8 * at, 64), k)
  } by {
    prove has_bit(word, k) == has_bit(u8.wrap(word >> (8 * (k / 8))), k % 8) by bits
  }
}

pub proof fn loaded_word(bytes: [u8], at: Int) {
  require 0 <= at, at + 8 <= bytes.size
  claim bytes.load_le64(at) == number(bits_of_bytes(bytes), 8 * at, 64)

  word_of_bytes(bytes.load_le64(at), bytes, at)
}

// A number only depends on the bytes that it's in.
pub proof fn number_in_same_bytes(
  a: [u8],
  a_start: Int,
  b: [u8],
  b_start: Int,
  size: Int,
  start: Int,
  width: Int,
) {
  require 0 <= a_start, a_start + size <= a.size, 0 <= b_start, b_start + size <= b.size
  require every k in 0..size { a[a_start + k] == b[b_start + k] }
  require 0 <= start, start + width <= 8 * size

  spec in_a = number(bits_of_bytes(a), 8 * a_start + start, width)
  spec in_b = number(bits_of_bytes(b), 8 * b_start + start, width)
  claim in_a == in_b
}

pub proof fn field_in_slice(bytes: [u8], from: Int, to: Int, i: Int, width: Width) {
  require 0 <= from <= to <= bytes.size, 0 <= i, (i + 1) * width <= 8 * (to - from)
  claim field(bytes[from..to], i, width)
    == number(bits_of_bytes(bytes), 8 * from + i * width, width)

  number_in_same_bytes(bytes[from..to], 0, bytes, from, to - from, i * width, width)
}

// A field that starts in one word may end in the next.
pub proof fn field_in_words(bits: [Bool], start: Int, shift: Int, width: Width, high_width: Width) {
  require 0 <= shift < 64, shift + width <= 64 + high_width

  spec low = number(bits, start, 64) >> shift
  spec wanted = number(bits, start + shift, width)
  claim if shift + width <= 64 { low & largest(width) == wanted }
  claim if shift > 0 {
    (low | (number(bits, start + 64, high_width) <<% (64 - shift))) & largest(width) == wanted
  }

  if shift + width <= 64 { part_of_number(bits, start, 64, shift, width) }
  if shift > 0 {
    rest_of_number(bits, start, 64, shift)
    joined_numbers(bits, start + shift, 64 - shift, high_width)
    part_of_number(bits, start + shift, min(64 - shift + high_width, 64), 0, width)
  }
}

pub proof fn byte_is_number(bytes: [u8], at: Int) {
  require 0 <= at < bytes.size
  claim u64(bytes[at]) == number(bits_of_bytes(bytes), 8 * at, 8)

  same_bits(u64(bytes[at]), number(bits_of_bytes(bytes), 8 * at, 8))
}
