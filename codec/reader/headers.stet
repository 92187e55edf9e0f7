// Parses what comes before an array's blocks, and the header of each block.

part of reader

// What the input says about itself, before its blocks.
pub data Preamble { is_signed: Bool, count: Size }

pub fn Reader.read_preamble(edit self) -> Preamble fails DecodeError {
  claim @input == old @input
  claim if succeeds {
    @input.get(old @at) == u8(Int(result.is_signed))
      and format.varint_at(@input, old @at + 1) == (u64(result.count), Int(@at))
  }

  claim if fails and old @at == 0 {
    format.decoded(@input, true) is none and format.decoded(@input, false) is none
  }

  start = @at
  is_signed = match @read_byte() {
    0 => false
    1 => true
    else => fail :malformed(start)
  }

  // A count that the input is too short for is refused here, before anyone allocates room for it.
  count = @read_varint()
  max_blocks = (@input.size - @at) / block.min_size
  if count.ceil_div(block_size) > max_blocks { fail :truncated(@at) }
  Preamble { is_signed, count: Size(count) }
}

inline fn Reader.read_header(edit self, count: Length) -> Block fails DecodeError {
  claim @input == old @input
  claim format.header_at(@input, old @at, count)
    == if succeeds { some((result, Int(@at))) } else { none }

  start = @at
  form: Form = match @read_byte() {
    0 => :constant
    1 => :offsets
    2 => :differences(from_zigzag(@read_varint()))
    3 => :line(Slope { whole: from_zigzag(@read_varint()), fraction: @read_byte() })
    else => fail :malformed(start)
  }

  base = from_zigzag(@read_varint())
  if form is :constant { return Block { form, count, base } }

  width = Width.of(@read_byte()) else fail :malformed(start)
  patch_count = @read_byte()
  if patch_count == 0 { return Block { form, count, base, width } }

  patch_width = Int(@read_byte())
  if patch_width == 0 or width + patch_width > 64 { fail :malformed(start) }
  Block { form, count, base, width, patch_count, patch_width }
}

inline fn Reader.read_byte(edit self) -> u8 fails DecodeError { @advance(1)[0] }

inline fn Reader.read_varint(edit self) -> u64 fails DecodeError {
  claim @input == old @input
  claim format.varint_at(@input, old @at) == if succeeds { some((result, Int(@at))) } else { none }

  // A number of up to 8 bytes is read without a branch on its length.
  if @input.le64(@at) is some(word) and ~word & 0x8080_8080_8080_8080 != 0 {
    last_bytes = ~word & 0x8080_8080_8080_8080
    proof format.varint_in_word(@input[@at..], word, last_bytes.trailing_zeros() / 8 + 1)
    @at += last_bytes.trailing_zeros() / 8 + 1
    return simd.extract_bits(word, (last_bytes ^ (last_bytes - 1)) & 0x7f7f_7f7f_7f7f_7f7f)
  }

  var end: Int = @at
  number = leb128.read(@input, edit end) else {
    // It takes all of max_size bytes to make a number that's too large.
    if @input.size - @at < leb128.max_size { fail :truncated(@at) }
    fail :malformed(@at)
  }

  @at = end
  number
}
