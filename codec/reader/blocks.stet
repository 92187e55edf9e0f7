// Decodes blocks into values, on the caller's thread.

part of reader

// Decodes the rest of the input, which has as many values as there's room for. Anything after
// those is a failure.
pub fn Reader.read_to_end<T: Word>(edit self, edit values: [T]) fails DecodeError {
  claim (old self).rest(values.size) == if succeeds { some(bits_of(values)) } else { none }

  @read_next(edit values)
  if @at < @input.size { fail :trailing_bytes(@at) }
}

// Decodes as many values as there's room for, whatever follows them.
inline fn Reader.read_next<T: Word>(edit self, edit values: [T]) fails DecodeError {
  claim @input == old @input
  claim format.blocks_at(@input, old @at, values.size)
    == if succeeds { some((bits_of(values), Int(@at))) } else { none }

  // The loops fetch their input ahead, which doesn't cover its start.
  if @input.size > 128 {
    for line in 1..16 { @input.prefetch(@at + 64 * line) }
  }

  full_size = values.size / block_size * block_size
  proof {
    format.blocks_in_turn(@input, @at, full_size, values.size - full_size)
    format.no_blocks(@input, @at)
  }

  if full_size > 0 { @read_full_blocks(edit values[..full_size]) }
  proof if full_size < values.size {
    format.one_block(@input, @at, values.size - full_size)
  } else {
    format.no_blocks(@input, @at)
  }

  spec full = bits_of(values[..full_size])
  if full_size < values.size { @read_short_block(edit values[full_size..]) }
  prove bits_of(values) == full + bits_of(values[full_size..])
}

// Does what `read_next` does, for blocks that have already been checked. It leaves the reader where
// it is.
pub fn Reader.read_without_failing<T: Word>(self, edit values: [T]) {
  proved require format.blocks_at(@input, @at, values.size) is not none
  claim format.blocks_at(@input, @at, values.size) is some((found, _)) and found == bits_of(values)

  var source = copy self
  source.read_next(edit values) catch _ { panic("checking the blocks finds any failure") }
}

simd fn Reader.read_full_blocks<T: Word>(edit self, edit values: [T]) fails DecodeError {
  proved require values.size % block_size == 0
  claim @input == old @input
  claim format.blocks_at(@input, old @at, values.size)
    == if succeeds { some((bits_of(values), Int(@at))) } else { none }

  simd512.enable()
  var source = copy self
  for number in 0..values.size / block_size {
    invariant format.blocks_at(@input, @at, block_size * number)
      == (bits_of(values[..block_size * number]), Int(source.at))

    proof format.one_block(@input, source.at, block_size)
    proof format.next_blocks(@input, @at, values.size, block_size * number, block_size)
    source.read_full_block(edit values, number)
  }

  @at = source.at
}

// Sets just one block's values. It's given them all so that it can fetch the later ones.
inline fn Reader.read_full_block<T: Word>(edit self, edit values: [T], number: Size)
    fails DecodeError {
  require number < values.size / block_size
  claim @input == old @input
  claim every i in 0..block_size * number { values[i].to_bits() == (old values)[i].to_bits() }
  claim format.block_at(@input, old @at, block_size)
    == if succeeds { some((bits_of(values.chunk(number, block_size)), Int(@at))) } else { none }

  proof unfold format.block_at(@input, @at, block_size)
  block = @read_header(block_size)
  spec codes_start = @at
  packed = @advance(packed_size(block_size, block.width))
  patches_start = @at
  _ = @advance(block.patches_size())
  spec (codes, patch_bytes) = (@input[codes_start..patches_start], @input[patches_start..@at])
  prove packed[..packed_size(block_size, block.width)] == codes

  // The fetches are split, so that neither lot has to queue for long.
  rows.fetch_ahead(values, number, 0)
  unpack(block, packed, edit values.chunk(number, block_size))
  rows.fetch_ahead(values, number, 1)

  edit items = values.chunk(number, block_size)
  _ = patches.add(block, @input, patches_start, edit items)
  if block.form is :differences(first) {
    prove bits_of(items) == format.items(block, codes, patch_bytes)
    forms.add_up(first, edit items)
  }

  prove bits_of(items) == format.values(block, codes, patch_bytes)
}

// Sets each item of a full block. A line is added now, since patches can as well be added after it.
inline fn unpack<T: Word>(block: Block, packed: [u8], edit items: [T]) {
  require items.size == block_size, packed.size >= packed_size(block_size, block.width)
  proved require block.count == block_size

  spec codes = packed[..packed_size(block_size, block.width)]
  claim every i in 0..block_size {
    items[i].to_bits()
      == block.base
        +% format.code(codes, block_size, i, block.width)
        +% (if block.form is :line(slope) { format.height(slope, i) } else { 0 })
  }

  if block.form is :line(slope) and block.width == 0 {
    return forms.draw_line(slope, block.base, edit items)
  }

  lanes.unpack(packed, block.width, block.base, edit items)
  if block.form is :line(slope) { forms.add_line(slope, edit items) }
}

// The vector code has to clear a full block's worth of patches, and may have to pad its input. For
// up to this many values that need only their base added, it's quicker to read them one at a time.
const max_tiny_count = 2 * row_size

// A short block is decoded in one pass, from its codes and a full block's worth of patches.
simd fn Reader.read_short_block<T: Word>(edit self, edit values: [T]) fails DecodeError {
  require 1 <= values.size < block_size
  claim @input == old @input
  claim format.block_at(@input, old @at, values.size)
    == if succeeds { some((bits_of(values), Int(@at))) } else { none }

  simd512.enable()
  block = @read_header(values.size)
  codes_start = @at
  packed = @advance(packed_size(block.count, block.width))
  patches_start = @at
  positions = @advance(block.patches_size())[..block.patch_count]
  spec (codes, patch_bytes) = (@input[codes_start..patches_start], @input[patches_start..@at])
  spec items = format.items(block, codes, patch_bytes)
  prove every i in 0..block.count {
    (i + 1) * block.width <= 8 * codes.size
      and format.field(packed, i, block.width) == format.field(codes, i, block.width)
  } by {
    format.field_in_slice(@input, codes_start, patches_start, i, block.width)
    format.field_in_slice(@input, codes_start, @input.size, i, block.width)
  }

  if block.patch_count == 0
      and block.form is :constant | :offsets
      and block.count <= max_tiny_count {
    for i in 0..block.count {
      invariant forms.has_values(values, i, block.form, items)

      values[i] = T.from_bits(block.base +% fields.get(packed, i, block.width))
    }

    return
  }

  var extras = [u64(0); block_size]
  if patches.add(block, @input, patches_start, edit extras) >= block.count {
    fail :malformed(patches_start + (positions.find_where(at => at >= block.count) else 0))
  }

  // An input that's too small to load a row from is read from a padded copy.
  var padded = [u8(0); runs.window_size]
  if not runs.can_read(@input) { padded[..@input.size].copy_from(@input) }
  input = if runs.can_read(@input) { @input } else { padded[..] }

  // Either way, the codes are in the same place.
  prove input[codes_start..patches_start] == codes
  prove every i in 0..block.count {
    row_of_items(block, input, codes_start, extras, i / row_size)[i % row_size] == items[i]
  } by {
    format.field_in_slice(input, codes_start, patches_start, i, block.width)
  }

  forms.write_values(block.form, edit values, number => {
    row_of_items(block, input, codes_start, extras, number)
  })
}

// `extras` has what the patches add.
inline fn row_of_items(
  block: Block,
  input: [u8],
  codes_start: Size,
  extras: [u64; block_size],
  number: RowNumber,
) -> Row {
  require runs.can_read(input)

  items = rows.add(rows.load(extras, number), [block.base; row_size])
  if block.width > 0 {
    rows.add(items, runs.row(input, codes_start, block.width, number))
  } else {
    items
  }
}
