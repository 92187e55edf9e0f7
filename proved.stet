// This file is only here for its proofs, and the package's users can't import it. Generic code is
// proved for the types that it's given, so each function here makes its calls for both.

import ./codec/fields { Width, largest }
import ./codec/format
import ./codec/offers
import ./codec/word { bits_of }
import ./intblocks { Block, View, Word }

// All values come back, and neither call can fail, panic or run forever.
pub fn values_come_back(signed: [Int], unsigned: [u64]) -> Bool {
  claim succeeds and result
  claim never panics
  claim terminates

  signed_again = intblocks.decode<Int>(intblocks.encode(signed))
  unsigned_again = intblocks.decode<u64>(intblocks.encode(unsigned))
  signed_again == signed and unsigned_again == unsigned
}

// The same goes for a buffer that has room, on one thread or several.
pub fn values_come_back_into(
  signed: [Int],
  unsigned: [u64],
  edit signed_buffer: [Int],
  edit unsigned_buffer: [u64],
  is_parallel: Bool,
) -> (Size, Size) {
  require signed.size <= signed_buffer.size, unsigned.size <= unsigned_buffer.size
  claim succeeds and result.0 == signed.size and result.1 == unsigned.size
  claim signed_buffer[..signed.size] == signed and unsigned_buffer[..unsigned.size] == unsigned

  (signed_bytes, unsigned_bytes) = (intblocks.encode(signed), intblocks.encode(unsigned))
  if is_parallel {
    (
      intblocks.decode_into_in_parallel(signed_bytes, edit signed_buffer),
      intblocks.decode_into_in_parallel(unsigned_bytes, edit unsigned_buffer),
    )
  } else {
    (
      intblocks.decode_into(signed_bytes, edit signed_buffer),
      intblocks.decode_into(unsigned_bytes, edit unsigned_buffer),
    )
  }
}

// Read as the other type, the same numbers come back if it can hold them all, and otherwise none
// do.
pub fn signed_as_unsigned(signed: [Int]) -> List<u64> {
  claim if signed.all(value => value >= 0) { succeeds } else { fails :wrong_type }
  claim if succeeds {
    result.size == signed.size and every i, value in signed { i128(result[i]) == i128(value) }
  }

  intblocks.decode<u64>(intblocks.encode(signed))
}

pub fn unsigned_as_signed(unsigned: [u64]) -> List<Int> {
  claim if unsigned.all(value => value <= Int.max_value()) { succeeds } else { fails :wrong_type }
  claim if succeeds {
    result.size == unsigned.size and every i, value in unsigned { i128(result[i]) == i128(value) }
  }

  intblocks.decode<Int>(intblocks.encode(unsigned))
}

// With as much room as `decode` is allowed, a buffer accepts the same bytes and gets the same
// values.
pub fn buffers_agree_with_decode(input: [u8], room: Size, is_parallel: Bool) -> Bool {
  claim result

  buffer_is_as_decoded<Int>(input, room, is_parallel)
    and buffer_is_as_decoded<u64>(input, room, is_parallel)
}

fn buffer_is_as_decoded<T: Word + Equal>(input: [u8], room: Size, is_parallel: Bool) -> Bool {
  claim result

  var buffer = List.filled(room, T.from_bits(0))
  count: Size? = (if is_parallel {
    intblocks.decode_into_in_parallel(input, edit buffer)
  } else {
    intblocks.decode_into(input, edit buffer)
  }) catch _ {
    none
  }

  values = intblocks.decode<T>(input, room) catch _ { return count is none }
  count == values.size and buffer[..values.size] == values
}

// The four rules below hold for both types.
pub fn views_agree_with_decode(
  input: [u8],
  start: Int,
  end: Int,
  positions: [Int],
  signed_target: Int,
  unsigned_target: u64,
) -> Bool {
  claim succeeds and result

  opens_if_it_decodes<Int>(input)
    and opens_if_it_decodes<u64>(input)
    and range_is_as_decoded<Int>(input, start, end)
    and range_is_as_decoded<u64>(input, start, end)
    and positions_are_as_decoded<Int>(input, positions)
    and positions_are_as_decoded<u64>(input, positions)
    and search_finds_the_first(input, signed_target, start)
    and search_finds_the_first(input, unsigned_target, start)
}

fn opens_if_it_decodes<T: Word>(input: [u8]) -> Bool {
  claim result

  opened: Size? = intblocks.open<T>(input).count catch _ { none }
  decoded: Size? = intblocks.decode<T>(input).size catch _ { none }
  opened == decoded
}

fn range_is_as_decoded<T: Word + Equal>(input: [u8], start: Int, end: Int) -> Bool {
  claim succeeds and result

  values = intblocks.decode<T>(input) catch _ { return true }
  if not (0 <= start <= end <= values.size) { return true }
  var buffer = List.filled(end - start, T.from_bits(0))
  intblocks.open<T>(input).read_range(start, end, edit buffer)
  buffer == values[start..end]
}

// That's so whether they're read together or singly.
fn positions_are_as_decoded<T: Word + Equal>(input: [u8], positions: [Int]) -> Bool {
  claim succeeds and result

  values = intblocks.decode<T>(input) catch _ { return true }
  if not positions.all(position => 0 <= position < values.size) { return true }
  view = intblocks.open<T>(input)
  var buffer = List.filled(positions.size, T.from_bits(0))
  view.read_positions(positions, edit buffer)
  buffer == positions.map(position => values[position])
    and positions.all(position => view.value_at(position) == values[position])
}

fn search_finds_the_first<T: Word + Ordered>(input: [u8], target: T, start: Int) -> Bool {
  claim succeeds and result

  values = intblocks.decode<T>(input) catch _ { return true }
  if not (values.is_sorted() and 0 <= start <= values.size) { return true }
  found = intblocks.open<T>(input).search(target, start)
  proof sorted_throughout(values, values.size)
  start <= found <= values.size
    and values[start..found].all(value => value < target)
    and values[found..].all(value => value >= target)
}

// If neighbors are in order, then so are any two values.
proof fn sorted_throughout<T: Word + Ordered>(values: [T], end: Int) {
  require 0 <= end <= values.size, every i in 1..end { values[i - 1] <= values[i] }
  claim every j in 0..end {
    every i in 0..j { values[i] <= values[j] }
  }

  if end > 0 { sorted_throughout(values, end - 1) }
}

// No form or width that's offered would have made any block smaller.
pub fn blocks_are_cheapest(signed: [Int], unsigned: [u64]) -> (List<Block>, List<Block>) {
  claim result.0.size == signed.size.ceil_div(256) and result.1.size == unsigned.size.ceil_div(256)
  claim every i, chosen in result.0 { offers.is_cheapest(chosen, format.chunk(bits_of(signed), i)) }
  claim every i, chosen in result.1 {
    offers.is_cheapest(chosen, format.chunk(bits_of(unsigned), i))
  }

  (intblocks.plan(signed).blocks, intblocks.plan(unsigned).blocks)
}

// Take any range of 2^width numbers that has some of a block's values, and call the rest outliers.
// Each costs at most 9 bytes, and one or two don't widen a full block.
pub proof fn outliers_cost_little(chosen: Block, values: [u64], lowest: u64, width: Width) {
  spec outlier_count = values.count(value => value -% lowest > largest(width))

  require 2 <= values.size <= 256, chosen.count == values.size, offers.is_cheapest(chosen, values)
  require outlier_count < values.size

  claim chosen.size() <= 14 + (values.size * width + 7) / 8 + 9 * outlier_count
  claim if values.size == 256 and outlier_count <= 2 { chosen.width <= width }

  prove offers.items_of(:offsets, values) == values
  offers.offer_is_small(values, lowest, width)
}

pub fn decode_any_bytes(input: [u8], max_values: Size) -> (List<Int>?, List<u64>?) {
  claim never panics
  claim terminates

  signed: List<Int>? = intblocks.decode<Int>(input, max_values) catch _ { none }
  unsigned: List<u64>? = intblocks.decode<u64>(input, max_values) catch _ { none }
  (signed, unsigned)
}

pub fn decode_any_bytes_into(input: [u8], edit signed: [Int], edit unsigned: [u64]) {
  claim never panics
  claim terminates
  claim never allocates

  _ = intblocks.value_count(input) catch _ { 0 }
  _ = intblocks.decode_into(input, edit signed) catch _ { 0 }
  _ = intblocks.decode_into(input, edit unsigned) catch _ { 0 }
}

pub fn decode_any_bytes_in_parallel(input: [u8], edit signed: [Int], edit unsigned: [u64]) {
  claim never panics
  claim terminates

  _ = intblocks.decode_into_in_parallel(input, edit signed) catch _ { 0 }
  _ = intblocks.decode_into_in_parallel(input, edit unsigned) catch _ { 0 }
}

pub fn open_any_bytes(input: [u8]) -> (View<Int>?, View<u64>?) {
  claim never panics
  claim terminates

  signed: View<Int>? = intblocks.open<Int>(input) catch _ { none }
  unsigned: View<u64>? = intblocks.open<u64>(input) catch _ { none }
  (signed, unsigned)
}

pub type Read<T> = value(Int) | range(Int, Int) | positions(List<Int>) | search(T, Int)

pub fn read_any_views(
  signed: View<Int>,
  unsigned: View<u64>,
  signed_read: Read<Int>,
  unsigned_read: Read<u64>,
  edit signed_buffer: [Int],
  edit unsigned_buffer: [u64],
) {
  claim never panics
  claim terminates
  claim never allocates

  make_read(signed, signed_read, edit signed_buffer) catch _ {}
  make_read(unsigned, unsigned_read, edit unsigned_buffer) catch _ {}
}

fn make_read<T: Word + Ordered>(view: View<T>, read: Read<T>, edit buffer: [T]) {
  match read {
    :value(position) => _ = view.value_at(position)
    :range(start, end) => view.read_range(start, end, edit buffer)
    :positions(positions) => view.read_positions(positions, edit buffer)
    :search(target, start) => _ = view.search(target, start)
  }
}

pub fn append_any_values(signed: [Int], unsigned: [u64], edit output: List<u8>) {
  claim never panics
  claim terminates

  intblocks.plan(signed).write(edit output)
  intblocks.plan(unsigned).write(edit output)
}

pub fn sizes_are_as_predicted(signed: [Int], unsigned: [u64]) -> Bool {
  claim result

  intblocks.encode(signed).size == intblocks.plan(signed).size
    and intblocks.encode(unsigned).size == intblocks.plan(unsigned).size
}
