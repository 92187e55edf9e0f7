// Lemmas about the four lanes of a full block.

part of format

// Each code can be read back, from a block of any length.
pub proof fn code_reads_back(codes: [u64], i: Int, width: Width) {
  require 0 <= i < codes.size
  claim code(code_bytes(codes, width), codes.size, i, width) == codes[i] & largest(width)

  unfold code_bytes(codes, width)
  if codes.size == block_size {
    prove lane_bytes(code_bytes(codes, width), i % 4) == run(lane(codes, i % 4), width)
    run_reads_back(lane(codes, i % 4), i / 4, width)
  } else {
    run_reads_back(codes, i, width)
  }
}

// A stripe has one word of each lane.
pub proof fn bytes_of_stripe(codes: [u64], width: Width, stripe: Int, k: Int) {
  require codes.size == block_size, 0 <= stripe < width, 0 <= k < 4

  spec word = number(bits_of_numbers(lane(codes, k), width), 64 * stripe, 64)
  claim every j in 0..8 {
    u8.wrap(word >> (8 * j)) == code_bytes(codes, width)[32 * stripe + 8 * k + j]
  } by {
    bytes_of_word(lane(codes, k), width, 8 * stripe, 64)
    unfold code_bytes(codes, width)
  }
}

pub proof fn word_of_lane(bytes: [u8], width: Width, stripe: Int, k: Int) {
  require bytes.size >= 32 * width, 0 <= stripe < width, 0 <= k < 4

  spec own = lane_bytes(bytes[..32 * width], k)
  claim bytes.load_le64(32 * stripe + 8 * k) == number(bits_of_bytes(own), 64 * stripe, 64)

  loaded_word(bytes, 32 * stripe + 8 * k)
  number_in_same_bytes(bytes, 32 * stripe + 8 * k, own, 8 * stripe, 8, 0, 64)
}

// A code is in the words of its lane that have its first and last bits, which may be the same word.
pub proof fn code_in_words(bytes: [u8], width: Width, i: Int, start: Int) {
  require width > 0, bytes.size >= 32 * width, 0 <= i < block_size, start == i / 4 * width
  require start + width <= 64 * width

  spec shift = start % 64
  spec low = bytes.load_le64(32 * (start / 64) + 8 * (i % 4))
  spec high = bytes.load_le64(32 * ((start + width - 1) / 64) + 8 * (i % 4))
  spec wanted = code_in_lanes(bytes[..32 * width], i, width)
  claim if shift + width <= 64 { (low >> shift) & largest(width) == wanted }
  claim ((low >> shift) | (high <<% ((64 - shift) % 64))) & largest(width) == wanted

  word_of_lane(bytes, width, start / 64, i % 4)
  word_of_lane(bytes, width, (start + width - 1) / 64, i % 4)
  field_in_words(
    bits_of_bytes(lane_bytes(bytes[..32 * width], i % 4)),
    start - shift,
    shift,
    width,
    64,
  )
  if shift + width <= 64 { rotation_adds_nothing(low, shift, width) }
}

proof fn rotation_adds_nothing(word: u64, shift: Int, width: Width) {
  require 0 <= shift < 64, shift + width <= 64
  claim ((word >> shift) | (word <<% ((64 - shift) % 64))) & largest(width)
    == (word >> shift) & largest(width) by bits
}
