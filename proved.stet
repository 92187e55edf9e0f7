// This file is only here for its proofs, and the package's users can't import it. Generic code is
// proved for the types that it's given, so each function here makes its calls for both.

import ./codec/block { from_patch, from_zigzag, to_patch, to_zigzag }
import ./codec/fields { Width, largest }
import ./intblocks

pub fn decode_any_bytes(input: [u8], max_values: Size) -> (List<Int>?, List<u64>?) {
  claim never panics
  claim terminates

  signed: List<Int>? = intblocks.decode<Int>(input, max_values) catch _ { none }
  unsigned: List<u64>? = intblocks.decode<u64>(input, max_values) catch _ { none }
  (signed, unsigned)
}

pub fn decode_any_bytes_into(input: [u8], edit signed: [Int], edit unsigned: [u64]) {
  claim never panics
  claim terminates
  claim never allocates

  _ = intblocks.value_count(input) catch _ { 0 }
  _ = intblocks.decode_into(input, edit signed) catch _ { 0 }
  _ = intblocks.decode_into(input, edit unsigned) catch _ { 0 }
}

pub fn decode_any_bytes_in_parallel(input: [u8], edit signed: [Int], edit unsigned: [u64]) {
  claim never panics
  claim terminates

  _ = intblocks.decode_into_in_parallel(input, edit signed) catch _ { 0 }
  _ = intblocks.decode_into_in_parallel(input, edit unsigned) catch _ { 0 }
}

pub fn sizes_are_as_predicted(signed: [Int], unsigned: [u64]) -> Bool {
  claim result

  intblocks.encode(signed).size == intblocks.plan(signed).size
    and intblocks.encode(unsigned).size == intblocks.plan(unsigned).size
}

pub proof fn header_numbers_come_back(bits: u64) { claim from_zigzag(to_zigzag(bits)) == bits }

// However far an item is from the base, its low bits and its patch give it back.
pub proof fn patched_items_come_back(item: u64, base: u64, width: Width) {
  require width < 64

  spec distance = item -% base
  claim base +% (distance & largest(width)) +% from_patch(to_patch(distance, width), width)
    == item by bits
}
