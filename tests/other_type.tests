// Reads arrays as the type that they weren't written in. Cases that are worked by hand come first,
// and then generated ones.

import intblocks { DecodeError, Word }
import random
import ./calls { expect_not_decoded, expect_read_as, expect_refused, failure_of }
import ./samples { any_array, damaged }

const digit_bytes: List<u8> = [0, 5, 1, 2, 3, 0, 194, 64]

test "unsigned values keep their bytes, and are read as signed" {
  expect intblocks.encode<u64>([3, 1, 4, 1, 5]) == digit_bytes
  expect_read_as<Int>(digit_bytes, [3, 1, 4, 1, 5])
}

test "signed values are read as unsigned" {
  bytes = intblocks.encode<Int>([900, 0, 1_000_000_000_000, 7])
  expect_read_as<u64>(bytes, [900, 0, 1_000_000_000_000, 7])
}

test "signed values are read through an unsigned view" {
  bytes = intblocks.encode(List.filled_by(1000, i => 5_000_000 + 3 * i))
  view = intblocks.open<u64>(bytes)
  expect view.count == 1000 and view.value_at(999) == 5_002_997

  var range = [u64(7); 4], picked = [u64(7); 2]
  view.read_range(254, 258, edit range)
  expect range == [5_000_762, 5_000_765, 5_000_768, 5_000_771]
  view.read_positions([256, 0], edit picked)
  expect picked == [5_000_768, 5_000_000]

  // No signed value is as large as these targets.
  expect view.search(each(u64(1) << 63, u64.max_value())) == 1000
}

test "unsigned values are searched through a signed view" {
  values = List.filled(300, u64(10)) + List.filled(400, u64(20)) + List.filled(100, u64(30))
  bytes = intblocks.encode(values)
  view = intblocks.open<Int>(bytes)
  expect view.search(11) == 300 and view.search(30) == 700 and view.search(31) == 800
  expect view.search(20, start: 512) == 512

  // No unsigned value is as small as these targets.
  expect view.search(each(-1, Int.min_value())) == 0
}

test "a large unsigned array is decoded as signed in parallel" {
  set_time_limit(120s)
  times = List.filled_by(200_000, i => 1_800_000_000_000 + 15_000 * i)
  bytes = intblocks.encode(times.map(time => u64(time)))
  var buffer = List.filled(200_000, 9)
  expect intblocks.decode_into_in_parallel(bytes, edit buffer) == 200_000
  expect buffer == times and buffer[199_999] == 1_802_999_985_000
}

test "an empty array is read as the other type" {
  expect_read_as<Int>(intblocks.encode<u64>([]), [])
  expect_read_as<u64>(intblocks.encode<Int>([]), [])
}

test "damage and too many values give the failure that the array's own type does" {
  expect_not_decoded<Int>(digit_bytes, 4, :too_many_values(5))
  expect_refused<Int>(digit_bytes[..7], 5, :truncated(6))
  expect_refused<Int>(digit_bytes + [0], 5, :trailing_bytes(8))
  expect_refused<Int>([2] + digit_bytes[1..], 5, :malformed(0))
}

test "both types hold the values from 0 to 2^63 - 1" {
  signed = List.filled_by(each(2, 300), i => i % 2 * Int.max_value())
  unsigned = signed.map(value => u64(value))
  expect_read_as(intblocks.encode(signed), unsigned)
  expect_read_as(intblocks.encode(unsigned), signed)
}

test "one value that doesn't fit is refused, wherever it is, and nothing is written" {
  var values = List.filled_by(515, i => i % 7)
  values[each(0, 255, 256, 511, 512, 514)] = each(-1, Int.min_value())
  expect_refused<u64>(intblocks.encode(values), 515, :wrong_type)
  expect_refused<Int>(intblocks.encode(values.map(value => u64.wrap(value))), 515, :wrong_type)
}

test "only the values have to fit, and not the base that they're stored from" {
  // The base is -1 and the codes are 1, 2 and 3. The padding has a 0, which would be the base.
  expect_read_as<u64>([1, 3, 1, 1, 2, 0, 0b00_11_10_01], [0, 1, 2])
}

test "damage and too many values come before a value that doesn't fit" {
  bytes = intblocks.encode(List.filled(256, -1) + [5])
  expect bytes == [1, 0x81, 2, 0, 1, 0, 10]
  expect_not_decoded<u64>(bytes, 256, :too_many_values(257))
  expect_refused<u64>(bytes[..5] + [1, 10], 257, :truncated(7))
  expect_refused<u64>(bytes[..5] + [9, 10], 257, :malformed(5))
  expect_refused<u64>(bytes + [0], 257, :trailing_bytes(7))
}

test "a failure says that a value doesn't fit" {
  expect "{DecodeError.wrong_type}"
    == "a value is negative and was read as unsigned, or is too large to be signed"
}

// This is what a user had to do: decode the bytes as their own type, and convert each value.
fn read_by_hand<Own: Word, T: Owned>(bytes: [u8], room: Size, convert: fn(Own) -> T?) -> List<T>
    fails DecodeError {
  var converted = List<T>()
  for value in intblocks.decode<Own>(bytes, room) {
    converted.push(convert(value) else fail :wrong_type)
  }

  converted
}

fn expect_read_as_by_hand<Own: Word, T: Word + Equal>(
  bytes: [u8],
  room: Size,
  convert: fn(Own) -> T?,
) {
  var values = List<T>()
  match failure_of(() => { values = read_by_hand(bytes, room, convert) }) {
    none => {
      expect_read_as(bytes, values)

      // It's also enough to have just the room that the array's own type had.
      var buffer = List.filled(room, T.from_bits(9))
      expect buffer[..intblocks.decode_into(bytes, edit buffer)] == values
      expect intblocks.decode<T>(bytes, room) == values
    }
    some(:too_many_values(count)) => expect_not_decoded<T>(bytes, room, :too_many_values(count))
    some(failure) => expect_refused<T>(bytes, room, failure)
  }
}

// Labels the array with each type in turn, and reads it as the other.
fn expect_other_type_is_as_by_hand(bytes: [u8], room: Size) {
  expect_read_as_by_hand<u64, Int>([0] + bytes[1..], room, value => Int.of(value))
  expect_read_as_by_hand<Int, u64>([1] + bytes[1..], room, value => u64.of(value))
}

test "the other type gives the same numbers or failure, or is refused if one doesn't fit" (
  seed: u64,
) {
  set_time_limit(120s)
  var rng = random.new(seed)

  // Most arbitrary arrays have a value that doesn't fit, so half of these are made to.
  var bytes = any_array(edit rng, max_width: 1)
  if rng.chance(0.5) {
    bytes = intblocks.encode(intblocks.decode<u64>(bytes).map(value => value >> 1))
  }

  count = intblocks.value_count(bytes)
  expect_other_type_is_as_by_hand(bytes, count)
  expect_other_type_is_as_by_hand(bytes, rng.below(count + 1))
  expect_other_type_is_as_by_hand(bytes + [0], count)
  at = 1 + rng.below(bytes.size - 1)
  expect_other_type_is_as_by_hand(damaged(edit rng, bytes, :cut_short, at), count)
  expect_other_type_is_as_by_hand(damaged(edit rng, bytes, :flipped_bit, at), count)
}
