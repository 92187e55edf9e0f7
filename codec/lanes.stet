// Packs a block's codes so that vector instructions can unpack them.
//
// A full block is dealt out to four lanes, with code i in lane i % 4. Each lane's 64 codes are
// packed end to end, which fills exactly `width` words of 64 bits, and the lanes' words are
// interleaved. So four neighbors always sit at the same bit of four adjacent words, and one shift
// gets them all. A short block would waste bytes that way, so it's packed as one run of fields.

must not panic

import cpu/simd512
import ./fields { Width, block_size, packed_size }
import ./format
import ./rows { Row, RowNumber, row_count, row_size }
import ./word { Word }

const lane_count = 4

// The bytes that hold one word of each lane.
const stripe_size = 8 * lane_count

// Fills the output with the low bits of each code.
pub inline fn pack(codes: [u64], width: Width, edit output: [u8]) {
  require codes.size <= block_size, output.size == packed_size(codes.size, width)
  claim output == format.code_bytes(codes, width)

  if codes.size < block_size {
    fields.pack(codes, width, edit output)
  } else if width > 0 {
    pack_full(codes, width, edit output)
  }
}

simd fn pack_full(codes: [u64], width: Width, edit packed: [u8]) {
  require codes.size == block_size, width > 0, packed.size == stripe_size * width
  claim packed == format.code_bytes(codes, width)

  mask = fields.largest(width)
  var pending = [u64(0); lane_count]
  for row in 0..block_size / lane_count {
    invariant every k in 0..lane_count {
      pending[k] == lane_word(codes, width, k, row * width / 64, row * width % 64)
    }

    at = row * width / 64 * stripe_size
    shift = row * width % 64
    var next = [u64(0); lane_count]
    for k in 0..lane_count { next[k] = codes[row * lane_count + k] & mask }
    for k in 0..lane_count { pending[k] |= next[k] <<% shift }
    prove every k in 0..lane_count {
      pending[k] == lane_word(codes, width, k, at / stripe_size, min(shift + width, 64))
        and (shift + width < 64
          or (next[k] >> 1) >> (63 - shift)
            == lane_word(codes, width, k, at / stripe_size + 1, shift + width - 64))
    } by {
      format.packing_step(format.lane(codes, k), row, width, 2 * at, shift)
    }

    if shift + width >= 64 {
      for k in 0..lane_count {
        invariant every j in 0..at + 8 * k { packed[j] == format.code_bytes(codes, width)[j] }

        proof format.bytes_of_stripe(codes, width, at / stripe_size, k)
        packed.store_le64(at + 8 * k, pending[k])
      }

      // This takes two shifts, since the total may be 64.
      for k in 0..lane_count { pending[k] = (next[k] >> 1) >> (63 - shift) }
    }
  }
}

// The first bits of one of a lane's words.
spec fn lane_word(codes: [u64], width: Width, k: Int, stripe: Int, size: Int) -> u64 {
  require codes.size == block_size, 0 <= k < lane_count

  format.number(format.bits_of_numbers(format.lane(codes, k), width), 64 * stripe, size)
}

// Whether each of the first `count` values is the base plus its code.
pub spec fn are_unpacked<T: Word>(
  values: [T],
  count: Int,
  packed: [u8],
  width: Width,
  base: u64,
) -> Bool {
  require count <= values.size, stripe_size * width <= packed.size

  every i in 0..count {
    values[i].to_bits() == base +% format.code_in_lanes(packed[..stripe_size * width], i, width)
  }
}

// The width is known when this is built, so the loop is unrolled into loads, shifts and stores with
// constant offsets, and has no branches.
simd fn unpack_width<T: Word, width>(packed: [u8], base: u64, edit values: [T]) {
  require 0 < width <= 64, packed.size >= stripe_size * width, values.size == block_size
  claim are_unpacked(values, block_size, packed, width, base)

  simd512.enable()
  for line in 0..(width + 1) / 2 { packed.prefetch(input_lead + 64 * line) }
  for number in 0..row_count {
    rows.store(unpack_row(packed, width, base, number), number, edit values)
  }
}

// Each row of values takes two codes from each lane.
inline fn unpack_row(packed: [u8], width: Width, base: u64, number: RowNumber) -> Row {
  require width > 0, packed.size >= stripe_size * width
  claim every k in 0..row_size {
    result[k]
      == base +% format.code_in_lanes(packed[..stripe_size * width], row_size * number + k, width)
  } by {
    format.code_in_words(
      packed,
      width,
      row_size * number + k,
      2 * number * width + k / lane_count * width,
    )
  }

  first = 2 * number * width
  second = first + width
  low = load_stripes(packed, first / 64, second / 64)
  var codes = [u64(0); row_size]
  for k in 0..row_size { codes[k] = low[k] >> ((first + k / lane_count * width) % 64) }

  // A code that doesn't straddle two words gets its own word again, which adds nothing.
  if first % 64 + width > 64 or second % 64 + width > 64 {
    high = load_stripes(packed, (second - 1) / 64, (second + width - 1) / 64)
    for k in 0..row_size {
      codes[k] |= high[k] <<% ((64 - (first + k / lane_count * width) % 64) % 64)
    }
  }

  for k in 0..row_size { codes[k] = base +% (codes[k] & fields.largest(width)) }
  codes
}

// How many bytes ahead the input is fetched into the cache.
const input_lead = 1024

inline fn load_stripes(packed: [u8], first: Size, second: Size) -> Row {
  require first <= second <= first + 1, stripe_size * (second + 1) <= packed.size
  claim every k in 0..row_size {
    result[k] == packed.load_le64(
      stripe_size * (if k < lane_count { first } else { second }) + 8 * (k % lane_count)
    )
  }

  var words = [u64(0); row_size]
  if first < second {
    for k in 0..row_size { words[k] = packed.load_le64(stripe_size * first + 8 * k) }
  } else {
    var stripe = [u64(0); lane_count]
    for k in 0..lane_count { stripe[k] = packed.load_le64(stripe_size * first + 8 * k) }
    for k in 0..row_size { words[k] = stripe[k % lane_count] }
  }

  words
}

inline fn fill<T: Word>(base: u64, edit values: [T]) {
  require values.size == block_size
  claim every i in 0..block_size { values[i].to_bits() == base }

  for number in 0..row_count { rows.store([base; row_size], number, edit values) }
}

// Sets each value of a full block to the base plus its code. Any bytes after the codes are ignored.
pub inline fn unpack<T: Word>(packed: [u8], width: Width, base: u64, edit values: [T]) {
  require packed.size >= stripe_size * width, values.size == block_size
  claim are_unpacked(values, block_size, packed, width, base)

  match width {
    0 => fill(base, edit values)
    1 => unpack_width<T, 1>(packed, base, edit values)
    2 => unpack_width<T, 2>(packed, base, edit values)
    3 => unpack_width<T, 3>(packed, base, edit values)
    4 => unpack_width<T, 4>(packed, base, edit values)
    5 => unpack_width<T, 5>(packed, base, edit values)
    6 => unpack_width<T, 6>(packed, base, edit values)
    7 => unpack_width<T, 7>(packed, base, edit values)
    8 => unpack_width<T, 8>(packed, base, edit values)
    9 => unpack_width<T, 9>(packed, base, edit values)
    10 => unpack_width<T, 10>(packed, base, edit values)
    11 => unpack_width<T, 11>(packed, base, edit values)
    12 => unpack_width<T, 12>(packed, base, edit values)
    13 => unpack_width<T, 13>(packed, base, edit values)
    14 => unpack_width<T, 14>(packed, base, edit values)
    15 => unpack_width<T, 15>(packed, base, edit values)
    16 => unpack_width<T, 16>(packed, base, edit values)
    17 => unpack_width<T, 17>(packed, base, edit values)
    18 => unpack_width<T, 18>(packed, base, edit values)
    19 => unpack_width<T, 19>(packed, base, edit values)
    20 => unpack_width<T, 20>(packed, base, edit values)
    21 => unpack_width<T, 21>(packed, base, edit values)
    22 => unpack_width<T, 22>(packed, base, edit values)
    23 => unpack_width<T, 23>(packed, base, edit values)
    24 => unpack_width<T, 24>(packed, base, edit values)
    25 => unpack_width<T, 25>(packed, base, edit values)
    26 => unpack_width<T, 26>(packed, base, edit values)
    27 => unpack_width<T, 27>(packed, base, edit values)
    28 => unpack_width<T, 28>(packed, base, edit values)
    29 => unpack_width<T, 29>(packed, base, edit values)
    30 => unpack_width<T, 30>(packed, base, edit values)
    31 => unpack_width<T, 31>(packed, base, edit values)
    32 => unpack_width<T, 32>(packed, base, edit values)
    33 => unpack_width<T, 33>(packed, base, edit values)
    34 => unpack_width<T, 34>(packed, base, edit values)
    35 => unpack_width<T, 35>(packed, base, edit values)
    36 => unpack_width<T, 36>(packed, base, edit values)
    37 => unpack_width<T, 37>(packed, base, edit values)
    38 => unpack_width<T, 38>(packed, base, edit values)
    39 => unpack_width<T, 39>(packed, base, edit values)
    40 => unpack_width<T, 40>(packed, base, edit values)
    41 => unpack_width<T, 41>(packed, base, edit values)
    42 => unpack_width<T, 42>(packed, base, edit values)
    43 => unpack_width<T, 43>(packed, base, edit values)
    44 => unpack_width<T, 44>(packed, base, edit values)
    45 => unpack_width<T, 45>(packed, base, edit values)
    46 => unpack_width<T, 46>(packed, base, edit values)
    47 => unpack_width<T, 47>(packed, base, edit values)
    48 => unpack_width<T, 48>(packed, base, edit values)
    49 => unpack_width<T, 49>(packed, base, edit values)
    50 => unpack_width<T, 50>(packed, base, edit values)
    51 => unpack_width<T, 51>(packed, base, edit values)
    52 => unpack_width<T, 52>(packed, base, edit values)
    53 => unpack_width<T, 53>(packed, base, edit values)
    54 => unpack_width<T, 54>(packed, base, edit values)
    55 => unpack_width<T, 55>(packed, base, edit values)
    56 => unpack_width<T, 56>(packed, base, edit values)
    57 => unpack_width<T, 57>(packed, base, edit values)
    58 => unpack_width<T, 58>(packed, base, edit values)
    59 => unpack_width<T, 59>(packed, base, edit values)
    60 => unpack_width<T, 60>(packed, base, edit values)
    61 => unpack_width<T, 61>(packed, base, edit values)
    62 => unpack_width<T, 62>(packed, base, edit values)
    63 => unpack_width<T, 63>(packed, base, edit values)
    64 => unpack_width<T, 64>(packed, base, edit values)
  }
}
