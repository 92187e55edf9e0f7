// Lemmas about varints and headers.

part of format

// Each byte has the next seven bits, and its top bit says whether another follows.
pub proof fn bytes_of_varint(n: u64) {
  decreases n

  spec bytes = leb128.encoding(Int(n))
  claim bytes.size == varint_size(n)
  claim every i in 0..varint_size(n) {
    bytes[i] == (u8.wrap(n >> (7 * i)) & 0x7f) | (if i < varint_size(n) - 1 { 0x80 } else { 0 })
  }

  if n >= 128 {
    bytes_of_varint(n >> 7)
    prove varint_size(n) == 1 + varint_size(n >> 7)
    prove every i in 1..10 { n >> (7 * i) == (n >> 7) >> (7 * (i - 1)) }
  }
}

proof fn form_reads_back(input: [u8], at: Int, form: Form) {
  require appears_at(input, form_bytes(form), at)
  claim form_at(input, at) == (form, at + form_bytes(form).size)
}

pub proof fn size_of_header(block: Block) {
  claim header_bytes(block).size == block.header_size()

  bytes_of_varint(to_zigzag(block.base))
  if block.form is :differences(first) { bytes_of_varint(to_zigzag(first)) }
  if block.form is :line(slope) { bytes_of_varint(to_zigzag(slope.whole)) }
}

pub proof fn header_reads_back(input: [u8], at: Int, block: Block) {
  require appears_at(input, header_bytes(block), at)
  claim header_at(input, at, block.count) == (block, at + header_bytes(block).size)

  form_reads_back(input, at, block.form)
}

// A varint that ends in its first eight bytes is the low seven bits of each byte up to there.
pub proof fn varint_in_word(bytes: [u8], word: u64, size: Int) {
  require bytes.size >= 8, every k in 0..8 { bytes[k] == u8.wrap(word >> (8 * k)) }

  spec last_bytes = ~word & 0x8080_8080_8080_8080

  require last_bytes != 0, size == last_bytes.trailing_zeros() / 8 + 1

  claim leb128.end(bytes, 0) == size by {
    prove every k in 0..8 {
      k >= size or (u8.wrap(word >> (8 * k)) < 128) == (k == size - 1)
    } by bits

    unfold leb128.end(bytes, 0) 9
  }

  claim leb128.value(bytes, size)
      == simd.extract_bits(word, (last_bytes ^ (last_bytes - 1)) & 0x7f7f_7f7f_7f7f_7f7f) by {
    spec mask = u64(0x7f7f_7f7f_7f7f_7f7f) >> (64 - 8 * size)
    prove (last_bytes ^ (last_bytes - 1)) & 0x7f7f_7f7f_7f7f_7f7f == mask by bits
    extracted_groups(word, size)
    value_of_groups(bytes, word, size)
  }
}

// The low seven bits of each of the first bytes, side by side.
spec fn groups(word: u64, size: Int) -> u64 {
  require 0 <= size <= 8

  low = group(word, 0) | group(word, 1) | group(word, 2) | group(word, 3)
  high = group(word, 4) | group(word, 5) | group(word, 6) | group(word, 7)
  (low | high) & largest(7 * size)
}

spec fn group(word: u64, k: Int) -> u64 {
  require 0 <= k < 8

  u64(u8.wrap(word >> (8 * k)) & 127) <<% (7 * k)
}

proof fn extracted_groups(word: u64, size: Int) {
  require 1 <= size <= 8
  claim simd.extract_bits(word, u64(0x7f7f_7f7f_7f7f_7f7f) >> (64 - 8 * size))
    == groups(word, size) by bits
}

proof fn one_more_group(word: u64, size: Int) {
  require size is 1 | 2 | 3 | 4 | 5 | 6 | 7 | 8
  claim groups(word, size) == groups(word, size - 1) | group(word, size - 1) by bits
}

proof fn value_of_groups(bytes: [u8], word: u64, size: Int) {
  require 0 <= size <= 8 <= bytes.size, every k in 0..8 { bytes[k] == u8.wrap(word >> (8 * k)) }
  claim leb128.value(bytes, size) == groups(word, size)

  if size > 0 {
    value_of_groups(bytes, word, size - 1)
    one_more_group(word, size)
  }
}
