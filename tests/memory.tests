// Damaged bytes give a failure, and don't take the memory that their count asks for.

import intblocks { DecodeError }
import tasks

// This states 134,217,728 signed values, which would take 1 GiB.
const preamble: List<u8> = [1, 128, 128, 128, 64]

fn zeros(count: Size) -> List<u8> { List.filled(count, 0) }

fn expect_fails_in_64_mib(failure: DecodeError, call: concurrent fn() -> Size fails DecodeError) {
  _ = tasks.isolated(limits: tasks.Limits { memory: 64 << 20 }, call) catch DecodeError(e) {
    expect e == failure
    return
  }

  panic("damaged bytes were accepted")
}

fn expect_refused(bytes: [u8], failure: DecodeError) {
  expect_fails_in_64_mib(failure, () => intblocks.decode<Int>(bytes).size)
  expect_fails_in_64_mib(failure, () => intblocks.decode<u64>(bytes).size)
  expect_fails_in_64_mib(failure, () => intblocks.open<Int>(bytes).count)
  expect_fails_in_64_mib(failure, () => intblocks.open<u64>(bytes).count)
}

test "a huge count before a damaged first block" {
  expect_refused(preamble + List.filled(1_048_576, u8(255)), :malformed(5))
}

test "a huge count before a damaged last block, in an array of either type" {
  set_time_limit(120s)
  var bytes = preamble + zeros(1_048_574) + [4, 0]
  bytes[0] = each(1, 0)
  expect_refused(bytes, :malformed(1_048_579))
}

test "a huge count with a byte after its last block" {
  set_time_limit(120s)
  expect_refused(preamble + zeros(1_048_577), :trailing_bytes(1_048_581))
}

// test/huge.stet decodes it.
test "a huge array that's sound opens" {
  set_time_limit(120s)
  bytes = preamble + zeros(1_048_576)
  expect intblocks.open<Int>(bytes).count == 134_217_728
}

test "a limit and value_count go by the stated count, whether or not the blocks are sound" {
  bytes = preamble + List.filled(1_048_576, each(u8(0), 255))
  expect intblocks.decode<Int>(bytes, 1000) fails :too_many_values(134_217_728)
  expect intblocks.decode<u64>(bytes, 1000) fails :too_many_values(134_217_728)
  expect intblocks.value_count(bytes) == 134_217_728
}
