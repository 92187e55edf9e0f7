// Runs a large array through the built package, with blocks of every form and width, and then short
// arrays of every length. builds.sh runs it again on other builds.

import intblocks { Word }
import random

fn main() {
  values = every_form_and_width()
  check_large_array(values)
  check_view(intblocks.encode(values), values)
  unsigned = values.map(value => u64.wrap(value))
  check_view(intblocks.encode(unsigned), unsigned)

  // Both types can hold these.
  halves = unsigned.map(value => value >> 1)
  signed_halves = halves.map(value => Int(value))
  check_other_type(halves, signed_halves)
  check_other_type(signed_halves, halves)
  check_short_arrays(values)
}

fn every_form_and_width() -> List<Int> {
  var rng = random.new(1), values = List<Int>(), level = 0
  for number in 0..8000 {
    width = number % 65
    shape = number / 65 % 3
    for i in 0..intblocks.block_size {
      noise = if width == 0 { 0 } else { Int.wrap(rng.next()) >> (64 - width) }
      outlier = if number % 2 == 1 and rng.chance(0.03) {
        Int.wrap(rng.next()) >> rng.below(64)
      } else {
        0
      }

      level = match shape {
        0 => number
        1 => level +% noise +% outlier
        else => (i * 1000 / 3) *% (1 <<% min(width, 44))
      }

      values.push(if shape == 1 { level } else { level +% noise +% outlier })
    }
  }

  values + [1, 2, 3]
}

fn digest_of(bytes: [u8]) -> u64 {
  var digest = u64(0)
  for byte in bytes { digest = (digest ^ byte) *% 0x100_0000_01b3 }
  digest
}

fn check_large_array(values: [Int]) {
  plan = intblocks.plan(values)
  var bytes = List<u8>()
  plan.write(edit bytes)
  if bytes.size != plan.size { panic("predicted {plan.size} bytes, and wrote {bytes.size}") }
  if intblocks.decode<Int>(bytes) != values { panic("the values didn't come back") }

  // This is what the first version wrote, on one thread and with a full sort of every form.
  if digest_of(bytes) != 0x84a1_1f09_c0ff_b092 { panic("the bytes have changed") }

  var buffer = List.filled(values.size, 1)
  if intblocks.decode_into(bytes, edit buffer) != values.size or buffer != values {
    panic("the values didn't come back into a buffer")
  }

  buffer.fill(1)
  if intblocks.decode_into_in_parallel(bytes, edit buffer) != values.size or buffer != values {
    panic("the values didn't come back in parallel")
  }

  for width in 0..=64 {
    if not plan.blocks.any(block => block.width == width) { panic("no block has width {width}") }
  }

  Console.print("{values.size} values came back from {bytes.size} bytes")
}

// The threads share one view. Their parts start at every place in a block.
fn check_view<T: Word + Ordered>(bytes: [u8], values: [T]) {
  view = intblocks.open<T>(bytes)
  var buffer = List.filled(view.count, T.from_bits(1))
  buffer.parallel_chunks(777, (start, edit part) => {
    end = start + part.size
    view.read_positions(List.filled_by(part.size, i => end - 1 - i), edit part)
    if part != values[start..end].reversed() { panic("the positions from {start} are wrong") }

    view.read_range(start, end, edit part)
    target = view.value_at(end - 1)
    if target != values[end - 1] { panic("the value before {end} is wrong") }

    found = view.search(target, start)
    if (found < values.size and values[found] < target)
        or (found != start and values[found - 1] >= target) {
      panic("the search from {start} is wrong")
    }
  })

  if buffer != values { panic("the values didn't come back in ranges") }
}

fn check_other_type<Written: Word, T: Word + Ordered>(written: [Written], values: [T]) {
  bytes = intblocks.encode(written)
  check_view(bytes, values)
  if intblocks.decode<T>(bytes) != values { panic("the values didn't convert") }

  var alone = List.filled(values.size, T.from_bits(1)), shared = copy alone
  _ = intblocks.decode_into(bytes, edit alone)
  _ = intblocks.decode_into_in_parallel(bytes, edit shared)
  if alone != values or shared != values { panic("the values didn't convert into a buffer") }

  // The check is vector code, so a value that doesn't fit is tried at each place in a block.
  for position in 0..511 { check_refusal<Written, T>(written[..511], position) }
  check_refusal<Written, T>(written, written.size - 1)
}

fn check_refusal<Written: Word, T: Word>(written: [Written], position: Int) {
  var spoiled = copy written
  spoiled[position] = Written.from_bits(u64(1) << 63)
  var buffer = List.filled(written.size, T.from_bits(1))
  _ = intblocks.decode_into_in_parallel(intblocks.encode(spoiled), edit buffer) catch :wrong_type {
    if buffer.any(value => value.to_bits() != 1) { panic("a refusal changed the buffer") }
    return
  }

  panic("the value at {position} doesn't fit, and wasn't refused")
}

// A block of under 256 values has its own code for packing, unpacking and sorting.
fn check_short_arrays(values: [Int]) {
  var all_bytes = List<u8>()
  for number in 0..values.size / intblocks.block_size {
    array = values.chunk(number, intblocks.block_size)[..1 + number % 251 + number / 251 % 5]
    bytes = intblocks.encode(array)
    if intblocks.decode<Int>(bytes) != array { panic("short array {number} didn't come back") }
    all_bytes.extend(bytes)
  }

  // The first version wrote these too.
  if digest_of(all_bytes) != 0x6555_e59d_df79_5ecf { panic("the short arrays' bytes have changed") }
}
