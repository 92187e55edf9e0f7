// Damaged bytes give a failure, and don't take the memory that their count asks for.

import intblocks { DecodeError, Word }
import random
import sim
import tasks
import ./calls { failure_of }
import ./samples { Damage, any_large_array, damaged }

// This states 134,217,728 signed values, which would take 1 GiB.
const preamble: List<u8> = [1, 128, 128, 128, 64]

fn zeros(count: Size) -> List<u8> { List.filled(count, 0) }

fn expect_refused_in_64_mib(bytes: [u8], failure: DecodeError) {
  expect_fails_in_64_mib(failure, () => _ = intblocks.decode<Int>(bytes))
  expect_fails_in_64_mib(failure, () => _ = intblocks.decode<u64>(bytes))
  expect_fails_in_64_mib(failure, () => _ = intblocks.open<Int>(bytes))
  expect_fails_in_64_mib(failure, () => _ = intblocks.open<u64>(bytes))
}

fn expect_fails_in_64_mib(failure: DecodeError, call: concurrent fn() fails DecodeError) {
  limits = tasks.Limits { memory: 64 << 20 }
  expect tasks.isolated(limits, f: () => failure_of(call)) == failure
}

test "a huge count before a damaged first block" {
  expect_refused_in_64_mib(preamble + List.filled(1_048_576, u8(255)), :malformed(5))
}

test "a huge count before a damaged last block, in an array of either type" {
  set_time_limit(120s)
  var bytes = preamble + zeros(1_048_574) + [4, 0]
  bytes[0] = each(1, 0)
  expect_refused_in_64_mib(bytes, :malformed(1_048_579))
}

test "a huge count with a byte after its last block" {
  set_time_limit(120s)
  expect_refused_in_64_mib(preamble + zeros(1_048_577), :trailing_bytes(1_048_581))
}

// test/huge.stet decodes it.
test "a huge array that's sound opens" {
  set_time_limit(120s)
  bytes = preamble + zeros(1_048_576)
  expect intblocks.open<Int>(bytes).count == 134_217_728
}

test "a limit and value_count go by the stated count, whether or not the blocks are sound" {
  bytes = preamble + List.filled(1_048_576, each(u8(0), 255))
  expect intblocks.decode<Int>(bytes, 1000) fails :too_many_values(134_217_728)
  expect intblocks.decode<u64>(bytes, 1000) fails :too_many_values(134_217_728)
  expect intblocks.value_count(bytes) == 134_217_728
}

// Returns a position that's usually near an end, where the count and the short block are.
fn any_place_to_damage(edit rng: random.Rng, size: Size) -> Int {
  near = rng.below(min(size, 8))
  [near, size - 1 - near, rng.below(size)][rng.below(3)]
}

// Expects that all four calls fail like this, and ask for little memory on the way.
fn expect_refused_cheaply<T: Word>(bytes: [u8], failure: DecodeError) {
  expect_fails_cheaply(bytes, failure, () => _ = intblocks.open<T>(bytes))
  expect_fails_cheaply(bytes, failure, () => _ = intblocks.decode<T>(bytes))

  var buffer = List.filled(intblocks.value_count(bytes) catch _ { 0 }, T.from_bits(0))
  expect_fails_cheaply(bytes, failure, () => _ = intblocks.decode_into(bytes, edit buffer))
  expect_fails_cheaply(bytes, failure, () => {
    _ = intblocks.decode_into_in_parallel(bytes, edit buffer)
  })
}

fn expect_fails_cheaply(bytes: [u8], failure: DecodeError, call: fn() fails DecodeError) {
  allocated = sim.bytes_allocated(() => { expect failure_of(call) == failure })
  expect allocated <= 4 * bytes.size + 1_100_000
}

test "any damage fails alike in every call and type, in memory that's in proportion" (
  seed: u64,
  kind: Damage,
) {
  set_time_limit(120s)
  var rng = random.new(seed)
  sound = any_large_array(edit rng)
  at = any_place_to_damage(edit rng, sound.size)
  bytes = damaged(edit rng, sound, kind, at)

  // There's no checksum, so the bytes may still be sound for the type that they state.
  own_failure = failure_of(() => {
    if bytes.first() == 1 { _ = intblocks.open<Int>(bytes) } else { _ = intblocks.open<u64>(bytes) }
  })

  if own_failure is some(failure) {
    expect_refused_cheaply<Int>(bytes, failure)
    expect_refused_cheaply<u64>(bytes, failure)
  }
}
