// Values and bytes for the tests to use. The bytes are built without the encoder, which wouldn't
// write most of them.

import leb128
import random

// Returns a number below the limit that looks random, but is the same for each `i` in every run.
pub fn jitter(i: Int, limit: Int) -> Int { i * i * i % 251 % limit }

// Returns a sound unsigned array of up to three full blocks, and usually a short one.
pub fn any_array(edit rng: random.Rng, max_width: Int = 64) -> List<u8> {
  count = 256 * rng.below(4) + (rng.below(256) >> rng.below(9))
  array_of(0, count, (size, edit bytes) => bytes.extend(any_block(edit rng, size, max_width)))
}

// Returns a sound array of either type, with up to 4 million values in a few blocks that repeat.
pub fn any_large_array(edit rng: random.Rng) -> List<u8> {
  count = rng.below(1 << 22) >> rng.below(5)
  type_byte = u8(rng.below(2))
  blocks = List.filled_by(1 + rng.below(3), _ => any_small_block(edit rng))
  array_of(type_byte, count, (size, edit bytes) => {
    if size == 256 {
      bytes.extend(blocks[rng.below(blocks.size)])
    } else {
      // A short block has one more way to be damaged, which is a patch beyond its end.
      bytes.extend([1, 0, 0, 1, 8, u8(size - 1), 2])
    }
  })
}

// `add_block` is given each block's number of values.
fn array_of(type_byte: u8, count: Int, add_block: fn(Int, edit List<u8>)) -> List<u8> {
  var bytes: List<u8> = [type_byte]
  leb128.put(edit bytes, u64(count))
  for start in 0..count by 256 { add_block(min(256, count - start), edit bytes) }
  bytes
}

fn any_run(edit rng: random.Rng, count: Int, width: Int) -> List<u8> {
  List.filled_by((count * width).ceil_div(8), _ => u8.wrap(rng.next()))
}

// Returns a well-formed block. Its patches come in any order and may repeat a position, and the
// bits that carry nothing are arbitrary.
fn any_block(edit rng: random.Rng, count: Int, max_width: Int) -> List<u8> {
  form = rng.below(4)
  var bytes: List<u8> = [u8(form)]
  if form >= 2 { leb128.put(edit bytes, rng.next() >> rng.below(64)) }
  if form == 3 { bytes.push(u8.wrap(rng.next())) }
  leb128.put(edit bytes, rng.next() >> rng.below(64))
  if form == 0 { return bytes }

  width = rng.below(max_width + 1)
  patch_count = if width == 64 { 0 } else { rng.below(256) >> rng.below(9) }
  patch_width = if patch_count == 0 { 0 } else { 1 + rng.below(min(max_width, 64 - width)) }
  bytes.extend([u8(width), u8(patch_count)])
  if patch_count > 0 { bytes.push(u8(patch_width)) }
  bytes.extend(any_run(edit rng, count, width))
  for _ in 0..patch_count { bytes.push(u8(rng.below(count))) }
  bytes + any_run(edit rng, patch_count, patch_width)
}

// Returns the bytes of a full block of any form. Most are only a few, so its values take far more.
fn any_small_block(edit rng: random.Rng) -> List<u8> {
  match rng.below(5) {
    0 => [0, u8(rng.below(128))]
    1 => [1, 0, 0, 1, 8, u8.wrap(rng.next()), 2]
    2 => [2, 0, 2, 0, 0]
    3 => [3, 2, 128, 0, 0, 0]
    else => concat([[1, 0, 1, 0], [u8.wrap(rng.next()); 32]])
  }
}

pub type Damage = flipped_bit | changed_byte | cut_short | byte_added | other_count

// Returns the bytes with damage at this position, or in their count for `:other_count`.
pub fn damaged(edit rng: random.Rng, take bytes: List<u8>, kind: Damage, at: Int) -> List<u8> {
  match kind {
    :flipped_bit => bytes[at] ^= u8(1) << rng.below(8)
    :changed_byte => bytes[at] = u8.wrap(rng.next())
    :cut_short => bytes.truncate(at)
    :byte_added => bytes.insert(at, 0)
    :other_count => {
      var blocks_start = 1, restated = copy bytes[..1]
      _ = leb128.read(bytes, edit blocks_start)
      leb128.put(edit restated, u64(rng.below(128 * bytes.size)))
      bytes = restated + bytes[blocks_start..]
    }
  }

  bytes
}
