// Reads blocks from bytes that may be damaged.

must only panic explicitly

import leb128
import cpu/simd
import cpu/simd512
import ../intblocks { DecodeError }
import ./block { Block, Length, from_zigzag }
import ./fields { Width, block_size, packed_size }
import ./format
import ./forms { Form, Slope }
import ./lanes
import ./patches
import ./rows { Row, RowNumber, row_size }
import ./runs
import ./word { Word, bits_of }

pub type Reader { pub readonly input: [u8], pub readonly at: Size } where at <= input.size

pub fn Reader.new(input: [u8], at: Size = 0) -> Reader {
  require at <= input.size

  Reader { input, at }
}

// What the input says about itself, before its blocks.
pub data Preamble { is_signed: Bool, count: Size }

pub fn Reader.read_preamble(edit self) -> Preamble fails DecodeError {
  claim @input == old @input
  claim if succeeds {
    @input.get(old @at) == u8(Int(result.is_signed))
      and format.varint_at(@input, old @at + 1) == (u64(result.count), Int(@at))
  }

  claim if fails and old @at == 0 {
    format.decoded(@input, true) is none and format.decoded(@input, false) is none
  }

  start = @at
  is_signed = match @read_byte() {
    0 => false
    1 => true
    else => fail :malformed(start)
  }

  // A count that the input is too short for is refused here, before anyone allocates room for it.
  count = @read_varint()
  max_blocks = (@input.size - @at) / block.min_size
  if count.ceil_div(block_size) > max_blocks { fail :truncated(@at) }
  Preamble { is_signed, count: Size(count) }
}

// The values that the rest of the input has, if it's exactly the blocks for this many.
pub spec fn Reader.rest(self, count: Int) -> [u64]? {
  require count >= 0

  (values, end) = try format.blocks_at(@input, @at, count)
  if end == @input.size { values } else { none }
}

// Decodes the rest of the input, which has as many values as there's room for.
pub fn Reader.read_blocks<T: Word>(edit self, edit values: [T]) fails DecodeError {
  claim (old self).rest(values.size) == if succeeds { some(bits_of(values)) } else { none }

  @read_next_blocks(edit values)
  if @at < @input.size { fail :trailing_bytes(@at) }
}

// Decodes as many values as there's room for, whatever follows them.
inline fn Reader.read_next_blocks<T: Word>(edit self, edit values: [T]) fails DecodeError {
  claim @input == old @input
  claim format.blocks_at(@input, old @at, values.size)
    == if succeeds { some((bits_of(values), Int(@at))) } else { none }

  // The loops fetch their input ahead, which doesn't cover its start.
  if @input.size > 128 {
    for line in 1..16 { @input.prefetch(@at + 64 * line) }
  }

  full_size = values.size / block_size * block_size
  proof {
    format.blocks_in_turn(@input, @at, full_size, values.size - full_size)
    format.no_blocks(@input, @at)
  }

  if full_size > 0 { @read_full_blocks(edit values[..full_size]) }
  proof if full_size < values.size {
    format.one_block(@input, @at, values.size - full_size)
  } else {
    format.no_blocks(@input, @at)
  }

  spec full = bits_of(values[..full_size])
  if full_size < values.size { @read_short_block(edit values[full_size..]) }
  prove bits_of(values) == full + bits_of(values[full_size..])
}

// A thread decodes this many blocks at a time.
const blocks_per_part = 128

// Fewer values than this don't pay for waking threads. They take less than 1 MiB.
const min_count_to_share = 4 * blocks_per_part * block_size

// Does what `read_blocks` does, on several threads if there's enough work.
pub inline fn Reader.read_in_parallel<T: Word>(edit self, edit values: [T]) fails DecodeError {
  claim (old self).rest(values.size) == if succeeds { some(bits_of(values)) } else { none }

  if values.size < min_count_to_share { return @read_blocks(edit values) }
  @read_parts(@find_parts(values.size, blocks_per_part), edit values, blocks_per_part)
}

// Does the same, into a new list. A damaged count can be huge, so a large list is only made once
// all the blocks have been checked.
pub inline fn Reader.read_list<T: Word>(edit self, count: Size) -> List<T> fails DecodeError {
  claim (old self).rest(count) == if succeeds { some(bits_of(result)) } else { none }

  if count < min_count_to_share {
    var values = List.filled(count, T.from_bits(0))
    @read_blocks(edit values)
    return values
  }

  parts = @find_parts(count, blocks_per_part)
  var values = List.filled(count, T.from_bits(0))
  @read_parts(parts, edit values, blocks_per_part)
  values
}

// The format has no index, so this goes through the headers to find where each part starts. The
// last part has whatever is left. It fails wherever `read_blocks` would, and in the same way.
fn Reader.find_parts(self, count: Size, part_blocks: Size) -> List<Reader> fails DecodeError {
  require 1 <= part_blocks <= blocks_per_part
  claim succeeds == (@rest(count) is not none)
  claim if succeeds { result.size == count / (part_blocks * block_size) + 1 }
  claim if succeeds { @has_parts(result, part_blocks * block_size) }

  part_size = part_blocks * block_size
  var source = copy self, parts = List<Reader>()
  for number in 0..count / part_size {
    invariant parts.size == number and source.is_after(self, number * part_size)

    // Each part that's been found starts where the ones before it end.
    invariant @has_parts(parts, part_size)

    // This part's whole blocks follow the earlier ones, and the array can't be read without it.
    proof {
      prove (number + 1) * part_size <= count
      prove number * part_size == block_size * (number * part_blocks)
      format.blocks_in_turn(@input, @at, number * part_size, part_size)
      format.blocks_in_turn(@input, @at, (number + 1) * part_size, count - (number + 1) * part_size)
    }

    parts.push(source)
    source.skip_full_blocks(part_blocks)
  }

  // The array is its full parts and then what's left.
  left = count - parts.size * part_size
  proof {
    prove count - left == block_size * (parts.size * part_blocks)
    format.blocks_in_turn(@input, @at, count - left, left)
    format.blocks_in_turn(@input, source.at, left / block_size * block_size, left % block_size)
  }

  parts.push(source)
  source.skip_full_blocks(left / block_size)
  source.check_last_block(left % block_size)
  parts
}

// Whether each reader is at the start of its part of the rest of the input.
spec fn Reader.has_parts(self, parts: [Reader], part_size: Int) -> Bool {
  every k, part in parts { part.is_after(self, k * part_size) }
}

// Decodes the parts that `find_parts` found, on several threads.
fn Reader.read_parts<T: Word>(self, parts: [Reader], edit values: [T], part_blocks: Size) {
  require 1 <= part_blocks <= blocks_per_part
  require parts.size == values.size / (part_blocks * block_size) + 1
  proved require @rest(values.size) is not none and @has_parts(parts, part_blocks * block_size)
  claim @rest(values.size) == bits_of(values)

  part_size = part_blocks * block_size
  spec count = values.size
  spec whole = @rest(count) else []
  values.parallel_chunks(part_size, (start, edit part) => {
    invariant every i in 0..min(start, count) { values[i].to_bits() == whole[i] }

    proof {
      prove start == start / part_size * part_size
      prove start == block_size * (start / part_size * part_blocks)
      format.blocks_alone(@input, @at, count, start, start + part.size)
    }

    parts[start / part_size].read_checked_blocks(edit part)
  })
}

// Returns where each block in the rest of the input starts. It fails wherever `read_blocks` would,
// and in the same way.
pub fn Reader.find_blocks(edit self, count: Size) -> List<Size> fails DecodeError {
  claim succeeds == ((old self).rest(count) is not none)
  claim if succeeds { result.size == count.ceil_div(block_size) }
  claim if succeeds { result.all(start => start <= @input.size) }
  claim if succeeds { format.are_starts(result, old @input, old @at) }

  var starts = List<Size>.filled(count.ceil_div(block_size), 0)
  full_count = count / block_size
  for number in 0..full_count {
    invariant @is_after(old self, block_size * number)
    invariant format.are_starts(starts[..number], @input, old @at)

    // This proves the `where` on View without the help of claims, as a user's release requires.
    invariant starts.all(start => start <= @input.size)

    // This block follows the earlier ones, and the array can't be read without it.
    proof {
      format.blocks_in_turn(@input, old @at, block_size * number, block_size)
      format.blocks_in_turn(
        @input,
        old @at,
        block_size * (number + 1),
        count - block_size * (number + 1),
      )
    }

    starts[number] = @at
    @skip_full_blocks(1)
  }

  // The array is its full blocks and then what's left.
  proof format.blocks_in_turn(@input, old @at, block_size * full_count, count % block_size)

  if full_count < starts.size { starts[full_count] = @at }
  @check_last_block(count % block_size)
  starts
}

// Checks what follows the full blocks. A short block can't be skipped, since it may have a patch
// beyond its end.
inline fn Reader.check_last_block(edit self, count: Size) fails DecodeError {
  require count < block_size
  claim succeeds == ((old self).rest(count) is not none)

  var values = [u64(0); block_size]
  @read_blocks(edit values[..count])
}

// Fails wherever `read_blocks` would, and in the same way. Only after that does it fail for a value
// that one of the types can't hold.
pub fn Reader.check_fit(self, count: Size) fails DecodeError {
  claim if @rest(count) is some(values) {
    if format.fit_both_types(values) { succeeds } else { fails :wrong_type }
  } else {
    fails
  }

  var source = copy self
  fits = source.next_blocks_fit(count)
  if source.at < @input.size { fail :trailing_bytes(source.at) }
  if not fits { fail :wrong_type }
}

// Decodes this many values without keeping them, and returns whether both types can hold them all.
simd fn Reader.next_blocks_fit(edit self, count: Size) -> Bool fails DecodeError {
  claim @input == old @input
  claim if format.blocks_at(@input, old @at, count) is some((found, end)) {
    succeeds and end == @at and result == format.fit_both_types(found)
  } else {
    fails
  }

  simd512.enable()
  var values = [u64(0); block_size], fits = true
  for number in 0..count.ceil_div(block_size) {
    invariant format.blocks_at(@input, old @at, min(block_size * number, count))
        is some((found, end))
      and end == @at
      and fits == format.fit_both_types(found)

    size = min(block_size, count - block_size * number)

    // This block follows the earlier ones, and the array can't be read without it.
    proof {
      format.blocks_in_turn(@input, old @at, block_size * number, size)
      if block_size * (number + 1) < count {
        format.blocks_in_turn(
          @input,
          old @at,
          block_size * (number + 1),
          count - block_size * (number + 1),
        )
      }
    }

    @read_next_blocks(edit values[..size])
    if has_top_bit(values[..size]) { fits = false }
  }

  fits
}

// There's no early return, so that the loop can use vectors.
inline fn has_top_bit(values: [u64]) -> Bool {
  claim result == not format.fit_both_types(values)

  var all_bits = u64(0)
  for bits in values { all_bits |= bits }

  all_bits >= u64(1) << 63
}

// Decodes blocks that are already known to be well formed.
pub fn Reader.read_checked_blocks<T: Word>(self, edit values: [T]) {
  proved require format.blocks_at(@input, @at, values.size) is not none
  claim format.blocks_at(@input, @at, values.size) is some((found, _)) and found == bits_of(values)

  var source = copy self
  source.read_next_blocks(edit values) catch _ { panic("checking the blocks finds any failure") }
}

// Whether this is where the other reader would be after reading this many values.
spec fn Reader.is_after(self, other: Reader, count: Int) -> Bool {
  count >= 0
    and @input == other.input
    and format.blocks_at(@input, other.at, count) is some((_, end))
    and end == @at
}

// Fails wherever `read_full_blocks` would, and in the same way.
simd fn Reader.skip_full_blocks(edit self, count: Size) fails DecodeError {
  claim @input == old @input
  claim if succeeds {
    @is_after(old self, block_size * count)
  } else {
    format.blocks_at(@input, old @at, block_size * count) is none
  }

  var source = copy self
  for number in 0..count {
    invariant source.is_after(self, block_size * number)

    proof {
      format.one_block(@input, source.at, block_size)
      format.blocks_in_turn(
        @input,
        @at,
        block_size * (number + 1),
        block_size * (count - number - 1),
      )
    }

    start = source.at
    block = source.read_header(block_size)
    _ = source.advance(packed_size(block_size, block.width))
    _ = source.advance(block.patches_size())

    // Neighboring blocks tend to be about the same size, so this is near a later header.
    guess = source.at + 6 * (source.at - start)
    for line in -1..=1 { source.input.prefetch(guess + 64 * line) }
  }

  @at = source.at
}

simd fn Reader.read_full_blocks<T: Word>(edit self, edit values: [T]) fails DecodeError {
  proved require values.size % block_size == 0
  claim @input == old @input
  claim format.blocks_at(@input, old @at, values.size)
    == if succeeds { some((bits_of(values), Int(@at))) } else { none }

  simd512.enable()
  var source = copy self
  for number in 0..values.size / block_size {
    invariant format.blocks_at(@input, @at, block_size * number)
      == (bits_of(values[..block_size * number]), Int(source.at))

    proof {
      format.one_block(@input, source.at, block_size)
      format.blocks_in_turn(@input, @at, block_size * number, block_size)
      format.blocks_in_turn(
        @input,
        @at,
        block_size * (number + 1),
        values.size - block_size * (number + 1),
      )
    }

    source.read_full_block(edit values, number)
  }

  @at = source.at
}

// Sets just one block's values. It's given them all so that it can fetch the later ones.
inline fn Reader.read_full_block<T: Word>(edit self, edit values: [T], number: Size)
    fails DecodeError {
  require number < values.size / block_size
  claim @input == old @input
  claim every i in 0..block_size * number { values[i].to_bits() == (old values)[i].to_bits() }
  claim format.block_at(@input, old @at, block_size)
    == if succeeds { some((bits_of(values.chunk(number, block_size)), Int(@at))) } else { none }

  proof unfold format.block_at(@input, @at, block_size)
  block = @read_header(block_size)
  spec codes_start = @at
  packed = @advance(packed_size(block_size, block.width))
  patches_start = @at
  _ = @advance(block.patches_size())
  spec (codes, patch_bytes) = (@input[codes_start..patches_start], @input[patches_start..@at])
  prove packed[..packed_size(block_size, block.width)] == codes

  // The fetches are split, so that neither lot has to queue for long.
  rows.fetch_ahead(values, number, 0)
  unpack(block, packed, edit values.chunk(number, block_size))
  rows.fetch_ahead(values, number, 1)

  edit items = values.chunk(number, block_size)
  _ = patches.add(block, @input, patches_start, edit items)
  if block.form is :differences(first) {
    prove bits_of(items) == format.items(block, codes, patch_bytes)
    forms.add_up(first, edit items)
  }

  prove bits_of(items) == format.values(block, codes, patch_bytes)
}

// Sets each item of a full block. A line is added now, since patches can as well be added after it.
inline fn unpack<T: Word>(block: Block, packed: [u8], edit items: [T]) {
  require items.size == block_size, packed.size >= packed_size(block_size, block.width)
  proved require block.count == block_size

  spec codes = packed[..packed_size(block_size, block.width)]
  claim every i in 0..block_size {
    items[i].to_bits()
      == block.base
        +% format.code(codes, block_size, i, block.width)
        +% (if block.form is :line(slope) { format.height(slope, i) } else { 0 })
  }

  if block.form is :line(slope) and block.width == 0 {
    return forms.draw_line(slope, block.base, edit items)
  }

  lanes.unpack(packed, block.width, block.base, edit items)
  if block.form is :line(slope) { forms.add_line(slope, edit items) }
}

// A short block is decoded in one pass, from its codes and a full block's worth of patches.
simd fn Reader.read_short_block<T: Word>(edit self, edit values: [T]) fails DecodeError {
  require 1 <= values.size < block_size
  claim @input == old @input
  claim format.block_at(@input, old @at, values.size)
    == if succeeds { some((bits_of(values), Int(@at))) } else { none }

  simd512.enable()
  block = @read_header(values.size)
  codes_start = @at
  packed = @advance(packed_size(block.count, block.width))
  patches_start = @at
  positions = @advance(block.patches_size())[..block.patch_count]
  spec (codes, patch_bytes) = (@input[codes_start..patches_start], @input[patches_start..@at])
  spec items = format.items(block, codes, patch_bytes)
  prove every i in 0..block.count {
    (i + 1) * block.width <= 8 * codes.size
      and format.field(packed, i, block.width) == format.field(codes, i, block.width)
  } by {
    format.field_in_slice(@input, codes_start, patches_start, i, block.width)
    format.field_in_slice(@input, codes_start, @input.size, i, block.width)
  }

  if block.patch_count == 0 and block.form is :constant | :offsets and block.count <= 2 * row_size {
    for i in 0..block.count {
      invariant forms.has_values(values, i, block.form, items)

      values[i] = T.from_bits(block.base +% fields.get(packed, i, block.width))
    }

    return
  }

  var extras = [u64(0); block_size]
  if patches.add(block, @input, patches_start, edit extras) >= block.count {
    fail :malformed(patches_start + (positions.find_where(at => at >= block.count) else 0))
  }

  // An input that's too small to load a row from is read from a padded copy.
  var padded = [u8(0); runs.window_size]
  if not runs.can_read(@input) { padded[..@input.size].copy_from(@input) }
  input = if runs.can_read(@input) { @input } else { padded[..] }

  // Either way, the codes are in the same place.
  prove input[codes_start..patches_start] == codes
  prove every i in 0..block.count {
    row_of_items(block, input, codes_start, extras, i / row_size)[i % row_size] == items[i]
  } by {
    format.field_in_slice(input, codes_start, patches_start, i, block.width)
  }

  forms.write_values(block.form, edit values, number => {
    row_of_items(block, input, codes_start, extras, number)
  })
}

// `extras` has what the patches add.
inline fn row_of_items(
  block: Block,
  input: [u8],
  codes_start: Size,
  extras: [u64; block_size],
  number: RowNumber,
) -> Row {
  require runs.can_read(input)

  items = rows.add(rows.load(extras, number), [block.base; row_size])
  if block.width > 0 {
    rows.add(items, runs.row(input, codes_start, block.width, number))
  } else {
    items
  }
}

inline fn Reader.read_header(edit self, count: Length) -> Block fails DecodeError {
  claim @input == old @input
  claim format.header_at(@input, old @at, count)
    == if succeeds { some((result, Int(@at))) } else { none }

  start = @at
  form: Form = match @read_byte() {
    0 => :constant
    1 => :offsets
    2 => :differences(from_zigzag(@read_varint()))
    3 => :line(Slope { whole: from_zigzag(@read_varint()), fraction: @read_byte() })
    else => fail :malformed(start)
  }

  base = from_zigzag(@read_varint())
  if form is :constant { return Block { form, count, base } }

  width = Width.of(@read_byte()) else fail :malformed(start)
  patch_count = @read_byte()
  if patch_count == 0 { return Block { form, count, base, width } }

  patch_width = Int(@read_byte())
  if patch_width == 0 or width + patch_width > 64 { fail :malformed(start) }
  Block { form, count, base, width, patch_count, patch_width }
}

inline fn Reader.read_byte(edit self) -> u8 fails DecodeError { @advance(1)[0] }

inline fn Reader.read_varint(edit self) -> u64 fails DecodeError {
  claim @input == old @input
  claim format.varint_at(@input, old @at) == if succeeds { some((result, Int(@at))) } else { none }

  // A number of up to 8 bytes is read without a branch on its length.
  if @input.le64(@at) is some(word) and ~word & 0x8080_8080_8080_8080 != 0 {
    last_bytes = ~word & 0x8080_8080_8080_8080
    proof format.varint_in_word(@input[@at..], word, last_bytes.trailing_zeros() / 8 + 1)
    @at += last_bytes.trailing_zeros() / 8 + 1
    return simd.extract_bits(word, (last_bytes ^ (last_bytes - 1)) & 0x7f7f_7f7f_7f7f_7f7f)
  }

  var end: Int = @at
  number = leb128.read(@input, edit end) else {
    // It takes all of max_size bytes to make a number that's too large.
    if @input.size - @at < leb128.max_size { fail :truncated(@at) }
    fail :malformed(@at)
  }

  @at = end
  number
}

// Moves past a part of the input. Returns all the bytes from that part on, since a field can be
// read with a single load if there's room after it.
inline fn Reader.advance(edit self, size: Size) -> [u8] fails DecodeError {
  rest = @input[@at..]
  if size > rest.size { fail :truncated(@at) }
  @at += size
  rest
}
