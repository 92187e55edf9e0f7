// Damaged bytes give a failure, and don't take the memory that their count asks for.

import intblocks { DecodeError, Word }
import leb128
import random
import sim
import tasks
import ./calls { failure_of }

// This states 134,217,728 signed values, which would take 1 GiB.
const preamble: List<u8> = [1, 128, 128, 128, 64]

fn zeros(count: Size) -> List<u8> { List.filled(count, 0) }

fn expect_refused_in_64_mib(bytes: [u8], failure: DecodeError) {
  expect_fails_in_64_mib(failure, () => _ = intblocks.decode<Int>(bytes))
  expect_fails_in_64_mib(failure, () => _ = intblocks.decode<u64>(bytes))
  expect_fails_in_64_mib(failure, () => _ = intblocks.open<Int>(bytes))
  expect_fails_in_64_mib(failure, () => _ = intblocks.open<u64>(bytes))
}

fn expect_fails_in_64_mib(failure: DecodeError, call: concurrent fn() fails DecodeError) {
  limits = tasks.Limits { memory: 64 << 20 }
  expect tasks.isolated(limits, f: () => failure_of(call)) == failure
}

test "a huge count before a damaged first block" {
  expect_refused_in_64_mib(preamble + List.filled(1_048_576, u8(255)), :malformed(5))
}

test "a huge count before a damaged last block, in an array of either type" {
  set_time_limit(120s)
  var bytes = preamble + zeros(1_048_574) + [4, 0]
  bytes[0] = each(1, 0)
  expect_refused_in_64_mib(bytes, :malformed(1_048_579))
}

test "a huge count with a byte after its last block" {
  set_time_limit(120s)
  expect_refused_in_64_mib(preamble + zeros(1_048_577), :trailing_bytes(1_048_581))
}

// test/huge.stet decodes it.
test "a huge array that's sound opens" {
  set_time_limit(120s)
  bytes = preamble + zeros(1_048_576)
  expect intblocks.open<Int>(bytes).count == 134_217_728
}

test "a limit and value_count go by the stated count, whether or not the blocks are sound" {
  bytes = preamble + List.filled(1_048_576, each(u8(0), 255))
  expect intblocks.decode<Int>(bytes, 1000) fails :too_many_values(134_217_728)
  expect intblocks.decode<u64>(bytes, 1000) fails :too_many_values(134_217_728)
  expect intblocks.value_count(bytes) == 134_217_728
}

// Returns the bytes of a full block of any form. Most are only a few, so its values take far more.
fn any_small_block(edit rng: random.Rng) -> List<u8> {
  match rng.below(5) {
    0 => [0, u8(rng.below(128))]
    1 => [1, 0, 0, 1, 8, u8.wrap(rng.next()), 2]
    2 => [2, 0, 2, 0, 0]
    3 => [3, 2, 128, 0, 0, 0]
    else => concat([[1, 0, 1, 0], [u8.wrap(rng.next()); 32]])
  }
}

// Returns a sound array of either type, with up to 4 million values.
fn any_sound_array(edit rng: random.Rng) -> List<u8> {
  count = rng.below(1 << 22) >> rng.below(5)
  var bytes: List<u8> = [u8(rng.below(2))]
  leb128.put(edit bytes, u64(count))
  blocks = List.filled_by(1 + rng.below(3), _ => any_small_block(edit rng))
  for _ in 0..count / 256 { bytes.extend(blocks[rng.below(blocks.size)]) }

  // A short block has one more way to be damaged, which is a patch beyond its end.
  if count % 256 > 0 { bytes.extend([1, 0, 0, 1, 8, u8(count % 256 - 1), 2]) }
  bytes
}

type Damage = flipped_bit | changed_byte | cut_short | byte_added | other_count

// The damage is usually near an end, where the count and the short block are.
fn damage(edit rng: random.Rng, edit bytes: List<u8>, kind: Damage) {
  near = rng.below(min(bytes.size, 8))
  at = [near, bytes.size - 1 - near, rng.below(bytes.size)][rng.below(3)]
  match kind {
    :flipped_bit => bytes[at] ^= u8(1) << rng.below(8)
    :changed_byte => bytes[at] = u8.wrap(rng.next())
    :cut_short => bytes.truncate(at)
    :byte_added => bytes.insert(at, 0)
    :other_count => {
      var blocks_start = 1, restated = copy bytes[..1]
      _ = leb128.read(bytes, edit blocks_start)
      leb128.put(edit restated, u64(rng.below(128 * bytes.size)))
      bytes = restated + bytes[blocks_start..]
    }
  }
}

// Expects that all four calls fail like this, and ask for little memory on the way.
fn expect_refused_cheaply<T: Word>(bytes: [u8], failure: DecodeError) {
  expect_fails_cheaply(bytes, failure, () => _ = intblocks.open<T>(bytes))
  expect_fails_cheaply(bytes, failure, () => _ = intblocks.decode<T>(bytes))

  var buffer = List.filled(intblocks.value_count(bytes) catch _ { 0 }, T.from_bits(0))
  expect_fails_cheaply(bytes, failure, () => _ = intblocks.decode_into(bytes, edit buffer))
  expect_fails_cheaply(bytes, failure, () => {
    _ = intblocks.decode_into_in_parallel(bytes, edit buffer)
  })
}

fn expect_fails_cheaply(bytes: [u8], failure: DecodeError, call: fn() fails DecodeError) {
  allocated = sim.bytes_allocated(() => { expect failure_of(call) == failure })
  expect allocated <= 4 * bytes.size + 1_100_000
}

test "any damage fails alike in every call and type, in memory that's in proportion" (
  seed: u64,
  kind: Damage,
) {
  set_time_limit(120s)
  var rng = random.new(seed)
  var bytes = any_sound_array(edit rng)
  damage(edit rng, edit bytes, kind)

  // There's no checksum, so the bytes may still be sound for the type that they state.
  own_failure = failure_of(() => {
    if bytes.first() == 1 { _ = intblocks.open<Int>(bytes) } else { _ = intblocks.open<u64>(bytes) }
  })

  if own_failure is some(failure) {
    expect_refused_cheaply<Int>(bytes, failure)
    expect_refused_cheaply<u64>(bytes, failure)
  }
}
