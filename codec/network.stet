// Sorts up to 256 keys of 16 bits with a bitonic network, which has no branches and keeps them all
// in vector registers.

must only panic explicitly

import cpu/simd512
import ./fields { block_size }

pub const keys_per_row = 32

type Keys = [u16; keys_per_row]

// Sorts the first `count` keys. The rest mustn't be less than any of those, and may be moved.
pub inline fn sort(edit keys: [u16], count: Size) {
  require count <= block_size <= keys.size

  match count {
    0..=32 => sort_rows<1>(edit keys)
    33..=64 => sort_rows<2>(edit keys)
    65..=128 => sort_rows<4>(edit keys)
    else => sort_rows<8>(edit keys)
  }
}

// While they're sorted, place i is in row i % n and lane i / n. Most steps compare places that are
// close together, and those steps then need no shuffles.
simd fn sort_rows<n>(edit keys: [u16]) {
  require keys.size >= n * keys_per_row

  simd512.enable()
  var rows = [[u16(0); keys_per_row]; n]
  for r in 0..n {
    for k in 0..keys_per_row { rows[r][k] = keys[r * keys_per_row + k] }
  }

  if n >= 2 { order_rows<n, 1, 1>(edit rows) }
  if n >= 4 {
    order_rows<n, 3, 2>(edit rows)
    order_rows<n, 1, 1>(edit rows)
  }

  if n >= 8 {
    order_rows<n, 7, 4>(edit rows)
    order_rows<n, 2, 2>(edit rows)
    order_rows<n, 1, 1>(edit rows)
  }

  merge<n, 1>(edit rows)
  merge<n, 2>(edit rows)
  merge<n, 4>(edit rows)
  merge<n, 8>(edit rows)
  merge<n, 16>(edit rows)

  if n >= 2 { interleave(edit rows) }
  if n >= 4 { interleave(edit rows) }
  if n >= 8 { interleave(edit rows) }
  for r in 0..n {
    for k in 0..keys_per_row { keys[r * keys_per_row + k] = rows[r][k] }
  }
}

// Merges each sorted group of `half` lanes with the group beside it.
inline fn merge<n, half>(edit rows: [Keys; n]) {
  order_lanes<n, half>(edit rows, true)
  if half > 8 { order_lanes<n, 8>(edit rows, false) }
  if half > 4 { order_lanes<n, 4>(edit rows, false) }
  if half > 2 { order_lanes<n, 2>(edit rows, false) }
  if half > 1 { order_lanes<n, 1>(edit rows, false) }
  if n > 4 { order_rows<n, 4, 4>(edit rows) }
  if n > 2 { order_rows<n, 2, 2>(edit rows) }
  if n > 1 { order_rows<n, 1, 1>(edit rows) }
}

// Compares row r with row `r ^ flip`, and gives the larger keys to the one that has the `bit`.
inline fn order_rows<n, flip, bit>(edit rows: [Keys; n]) {
  for r in 0..n {
    if r & bit == 0 {
      other = (r ^ flip) % n
      var low = [u16(0); keys_per_row], high = [u16(0); keys_per_row]
      for k in 0..keys_per_row { low[k] = min(rows[r][k], rows[other][k]) }

      // This is the larger key. Unlike `max`, it can run at the same time as a `min`.
      for k in 0..keys_per_row { high[k] = rows[r][k] ^ rows[other][k] ^ low[k] }
      rows[r] = low
      rows[other] = high
    }
  }
}

// Compares each key with the one `gap` lanes away, or with its mirror image in a group of twice
// that many lanes, and gives the larger to the higher lane.
inline fn order_lanes<n, gap>(edit rows: [Keys; n], is_mirrored: Bool) {
  before = copy rows
  for r in 0..n {
    var others = [u16(0); keys_per_row]
    for k in 0..keys_per_row {
      others[k] = if is_mirrored {
        before[n - 1 - r][k ^ (2 * gap - 1)]
      } else {
        before[r][k ^ gap]
      }
    }

    for k in 0..keys_per_row {
      rows[r][k] = if k & gap == 0 {
        min(before[r][k], others[k])
      } else {
        max(before[r][k], others[k])
      }
    }
  }
}

// Deals the first half of the keys and the second alternately. Doing so once for each halving of n
// puts place i at position i.
inline fn interleave<n>(edit rows: [Keys; n]) {
  before = copy rows
  for r in 0..n {
    for k in 0..keys_per_row {
      lane = r % 2 * 16 + k / 2
      rows[r][k] = if k % 2 == 0 { before[r / 2][lane] } else { before[(r + n) / 2][lane] }
    }
  }
}
