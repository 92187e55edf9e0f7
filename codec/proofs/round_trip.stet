// Why reading what was written gives the same values.

part of format

// Zeros after the distances add no outliers.
pub proof fn same_outliers(padded: [u64], distances: [u64], width: Width, end: Int) {
  require 0 <= end <= min(padded.size, block_size),
    every i in 0..end { padded[i] == (distances.get(i) else 0) }
  decreases end
  claim outliers(padded, width, end) == outliers(distances, width, min(end, distances.size))

  if end > 0 { same_outliers(padded, distances, width, end - 1) }
}

proof fn count_of_outliers(block: Block, values: [u64], end: Int) {
  require block.form.skipped() <= end <= values.size <= block_size
  decreases end

  spec own = offers.items_of(block.form, values)[..end - block.form.skipped()]
  claim outliers(distances_of(block, values), block.width, end).size
    == own.size - offers.held(own, block.base, block.width)

  if end > block.form.skipped() { count_of_outliers(block, values, end - 1) }
}

// Each part of a block takes just the bytes that were priced.
pub proof fn sizes_of_parts(block: Block, values: [u64]) {
  require offers.suits(block, values)

  spec distances = distances_of(block, values)
  claim header_bytes(block).size == block.header_size()
  claim outliers(distances, block.width, block.count).size == block.patch_count
  claim patch_bytes(block, distances).size == block.patches_size()
  claim block_bytes(block, values).size == block.size()

  size_of_header(block)
  count_of_outliers(block, values, values.size)
}

// The outliers before a position are the first of them all.
proof fn earlier_outliers(distances: [u64], width: Width, at: Int, end: Int) {
  require 0 <= at <= end <= min(distances.size, block_size)
  decreases end

  spec (earlier, all) = (outliers(distances, width, at), outliers(distances, width, end))
  claim earlier.size <= all.size and every k in 0..earlier.size { all[k] == earlier[k] }

  if at < end { earlier_outliers(distances, width, at, end - 1) }
}

spec fn patches_fit(block: Block, distances: [u64]) -> Bool {
  distances.size == block.count
    and outliers(distances, block.width, block.count).size == block.patch_count
    and every distance in distances {
      to_patch(distance, block.width).bit_width() <= block.patch_width
    }
}

proof fn mask_keeps(number: u64, width: Width) {
  claim if number.bit_width() <= width { number & largest(width) == number } by bits
}

// However far an item is from the base, its low bits and its patch give it back.
proof fn patch_undoes(distance: u64, width: Width) {
  claim if distance <= largest(width) {
    distance & largest(width) == distance
  } else {
    width < 64
      and (distance & largest(width)) +% from_patch(to_patch(distance, width), width) == distance
  } by bits
}

// The patches for the positions before `end` make up the distances at just those positions.
proof fn patches_read_back(block: Block, distances: [u64], i: Int, end: Int) {
  require patches_fit(block, distances), 0 <= i < block.count, 0 <= end <= block.count
  decreases end

  spec (bytes, n) = (patch_bytes(block, distances), outliers(distances, block.width, end).size)
  spec code = distances[i] & largest(block.width)
  claim n <= block.patch_count
    and code +% added(block, bytes, i, n) == if i < end { distances[i] } else { code }

  earlier_outliers(distances, block.width, end, block.count)
  patch_undoes(distances[i], block.width)
  if end > 0 {
    patches_read_back(block, distances, i, end - 1)
    if distances[end - 1] > largest(block.width) {
      spec (all, patch) =
        (patches_of(distances, block.width), to_patch(distances[end - 1], block.width))
      prove bytes[n - 1] == end - 1 and all[n - 1] == patch
      prove bytes[block.patch_count..] == run(all, block.patch_width)
      run_reads_back(all, n - 1, block.patch_width)
      mask_keeps(patch, block.patch_width)
    }
  }
}

proof fn values_read_back(block: Block, given: [u64]) {
  require offers.suits(block, given)

  spec distances = distances_of(block, given)
  spec (codes, patches) = (code_bytes(distances, block.width), patch_bytes(block, distances))
  claim block.patch_count <= patches.size and values(block, codes, patches) == given

  sizes_of_parts(block, given)
  prove every i in 0..block.count {
    to_patch(distances[i], block.width).bit_width() <= block.patch_width
  } by {
    offers.width_of_patch(0, block.width)
    if i >= block.form.skipped() {
      prove distances[i]
        == offers.items_of(block.form, given)[i - block.form.skipped()] -% block.base
    }
  }

  spec found = items(block, codes, patches)
  prove every i in block.form.skipped()..block.count { found[i] == item(block.form, given, i) } by {
    code_reads_back(distances, i, block.width)
    patches_read_back(block, distances, i, block.count)
  }

  prove every i in 0..block.count { value(block.form, found, i) == given[i] }
}

proof fn block_reads_back(input: [u8], at: Int, block: Block, given: [u64]) {
  require offers.suits(block, given), appears_at(input, block_bytes(block, given), at)
  claim block_at(input, at, block.count) == (given, at + block_bytes(block, given).size)

  spec distances = distances_of(block, given)
  spec (codes, patches) = (code_bytes(distances, block.width), patch_bytes(block, distances))
  spec codes_start = at + block.header_size()
  spec patches_start = codes_start + codes.size
  sizes_of_parts(block, given)
  header_reads_back(input, at, block)
  prove input[codes_start..patches_start] == codes
  prove input[patches_start..patches_start + patches.size] == patches
  prove every k in 0..block.patch_count { input[patches_start + k] < block.count }

  values_read_back(block, given)
}

pub proof fn bytes_in_turn(blocks: [Block], given: [u64], middle: Int, end: Int) {
  require 0 <= middle <= end <= blocks.size
  decreases end
  claim blocks_bytes(blocks, given, 0, end)
    == blocks_bytes(blocks, given, 0, middle) + blocks_bytes(blocks, given, middle, end)

  if middle < end { bytes_in_turn(blocks, given, middle, end - 1) }
}

proof fn blocks_read_back(input: [u8], at: Int, blocks: [Block], given: [u64], end: Int) {
  require all_suit(blocks, given),
    0 <= end <= blocks.size,
    appears_at(input, blocks_bytes(blocks, given, 0, end), at)
  decreases end

  spec count = min(block_size * end, given.size)
  claim blocks_at(input, at, count)
    == (given[..count], at + blocks_bytes(blocks, given, 0, end).size)

  if end == 0 {} else {
    spec (earlier, last) = (blocks_bytes(blocks, given, 0, end - 1), chunk(given, end - 1))
    blocks_read_back(input, at, blocks, given, end - 1)
    block_reads_back(input, at + earlier.size, blocks[end - 1], last)
  }
}

pub proof fn array_reads_back(is_signed: Bool, blocks: [Block], given: [u64]) {
  require all_suit(blocks, given), given.size <= u64.max_value()

  spec (preamble, body) =
    (preamble_bytes(is_signed, given.size), blocks_bytes(blocks, given, 0, blocks.size))
  claim decoded(preamble + body, is_signed) == given

  blocks_read_back(preamble + body, preamble.size, blocks, given, blocks.size)
}
