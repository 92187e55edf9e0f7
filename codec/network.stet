// Sorts up to 256 keys of 16 bits with a bitonic network, which has no branches and keeps them all
// in vector registers.

must only panic explicitly

part proofs/network

import cpu/simd512
import ./fields { block_size }

pub const keys_per_row = 32

type Keys = [u16; keys_per_row]

pub spec fn is_in_order(keys: [u16]) -> Bool {
  every j in 0..keys.size {
    every i in 0..j { keys[i] <= keys[j] }
  }
}

// Sorts the first `count` keys. The rest are padding, which mustn't be less than any of those.
pub inline fn sort(edit keys: [u16], count: Size) {
  require count <= block_size <= keys.size
  proved require every i in count..block_size {
    keys[i] == keys[block_size - 1] and every j in 0..count { keys[j] <= keys[i] }
  }

  claim is_in_order(keys[..count]) and is_permutation(keys[..count], (old keys)[..count])

  match count {
    0..=32 => sort_rows<1>(edit keys)
    33..=64 => sort_rows<2>(edit keys)
    65..=128 => sort_rows<4>(edit keys)
    else => sort_rows<8>(edit keys)
  }

  spec size = if count <= 32 {
    32
  } else if count <= 64 {
    64
  } else if count <= 128 {
    128
  } else {
    256
  }

  proof if count < size {
    padding_stays(keys[..size], (old keys)[..size], count, (old keys)[block_size - 1])
  }
}

// While they're sorted, place i is in row i % n and lane i / n. Most steps compare places that are
// close together, and those steps then need no shuffles.
spec fn places<n>(rows: [Keys; n]) -> [u16] {
  range_list(0, n * keys_per_row).map(i => rows[i % n][i / n])
}

// The keys as they're loaded and stored.
spec fn row_by_row<n>(rows: [Keys; n]) -> [u16] {
  range_list(0, n * keys_per_row).map(i => rows[i / keys_per_row][i % keys_per_row])
}

simd fn sort_rows<n>(edit keys: [u16]) {
  require keys.size >= n * keys_per_row
  claim is_in_order(keys[..n * keys_per_row])
  claim is_permutation(keys[..n * keys_per_row], (old keys)[..n * keys_per_row])

  simd512.enable()
  var rows = [[u16(0); keys_per_row]; n]
  for r in 0..n {
    for k in 0..keys_per_row { rows[r][k] = keys[r * keys_per_row + k] }
  }

  prove row_by_row(rows) == keys[..n * keys_per_row]
  proof {
    moved_keys(
      places(rows),
      row_by_row(rows),
      range_list(0, n * keys_per_row).map(i => i % n * keys_per_row + i / n),
    )
    first_stage(places(rows))
  }

  if n >= 2 { order_rows<n, 1, 1>(edit rows) }
  if n >= 4 {
    order_rows<n, 3, 2>(edit rows)
    order_rows<n, 1, 1>(edit rows)
  }

  if n >= 8 {
    order_rows<n, 7, 4>(edit rows)
    order_rows<n, 2, 2>(edit rows)
    order_rows<n, 1, 1>(edit rows)
  }

  merge<n, 1>(edit rows)
  merge<n, 2>(edit rows)
  merge<n, 4>(edit rows)
  merge<n, 8>(edit rows)
  merge<n, 16>(edit rows)

  spec (unshuffled, sorted) = (rows, places(rows))
  proof last_stage(sorted)
  prove is_permutation(sorted, keys[..n * keys_per_row])
  if n >= 2 { interleave(edit rows) }
  if n >= 4 { interleave(edit rows) }
  if n >= 8 { interleave(edit rows) }
  proof dealt_places(unshuffled)
  prove row_by_row(rows) == sorted
  store(rows, edit keys)
}

inline fn store<n>(rows: [Keys; n], edit keys: [u16]) {
  require keys.size >= n * keys_per_row
  claim keys[..n * keys_per_row] == row_by_row(rows)

  for r in 0..n {
    for k in 0..keys_per_row { keys[r * keys_per_row + k] = rows[r][k] }
  }
}

// Merges each sorted group of `half` lanes with the group beside it.
inline fn merge<n, half>(edit rows: [Keys; n]) {
  claim is_permutation(places(rows), places(old rows))
  claim if is_at_stage(places(old rows), half * n, 1) { is_at_stage(places(rows), 2 * half * n, 1) }

  order_lanes<n, half>(edit rows, true)
  if half > 8 { order_lanes<n, 8>(edit rows, false) }
  if half > 4 { order_lanes<n, 4>(edit rows, false) }
  if half > 2 { order_lanes<n, 2>(edit rows, false) }
  if half > 1 { order_lanes<n, 1>(edit rows, false) }
  if n > 4 { order_rows<n, 4, 4>(edit rows) }
  if n > 2 { order_rows<n, 2, 2>(edit rows) }
  if n > 1 { order_rows<n, 1, 1>(edit rows) }
}

// Compares row r with row `r ^ flip`, and gives the larger keys to the one that has the `bit`.
inline fn order_rows<n, flip, bit>(edit rows: [Keys; n]) {
  proved require bit < n
  claim is_step(places(old rows), places(rows), bit, flip != bit)

  for r in 0..n {
    invariant every s in 0..n {
      every k in 0..keys_per_row {
        rows[s][k]
          == if min(s, s ^ flip) < r {
            after_row_step(old rows, flip, bit, s, k)
          } else {
            (old rows)[s][k]
          }
      }
    }

    if r & bit == 0 {
      other = (r ^ flip) % n
      var low = [u16(0); keys_per_row], high = [u16(0); keys_per_row]
      for k in 0..keys_per_row { low[k] = min(rows[r][k], rows[other][k]) }

      // This is the larger key. Unlike `max`, it can run at the same time as a `min`.
      for k in 0..keys_per_row { high[k] = rows[r][k] ^ rows[other][k] ^ low[k] }
      prove every k in 0..keys_per_row { high[k] == max(rows[r][k], rows[other][k]) }
      rows[r] = low
      rows[other] = high
    }
  }

  proof {
    row_step_is_a_step(old rows, rows, flip, bit)
    step_is_right(places(old rows), bit, flip != bit)
  }
}

// Compares each key with the one `gap` lanes away, or with its mirror image in a group of twice
// that many lanes, and gives the larger to the higher lane.
inline fn order_lanes<n, gap>(edit rows: [Keys; n], is_mirrored: Bool) {
  claim is_step(places(old rows), places(rows), gap * n, is_mirrored)

  before = copy rows
  for r in 0..n {
    var others = [u16(0); keys_per_row]
    for k in 0..keys_per_row {
      others[k] = if is_mirrored {
        before[n - 1 - r][k ^ (2 * gap - 1)]
      } else {
        before[r][k ^ gap]
      }
    }

    for k in 0..keys_per_row {
      rows[r][k] = if k & gap == 0 {
        min(before[r][k], others[k])
      } else {
        max(before[r][k], others[k])
      }
    }
  }

  proof {
    lane_step_is_a_step(before, rows, gap, is_mirrored)
    step_is_right(places(before), gap * n, is_mirrored)
  }
}

// Deals the first half of the keys and the second alternately. Doing so once for each halving of n
// puts place i at position i.
inline fn interleave<n>(edit rows: [Keys; n]) {
  claim if n >= 2 { row_by_row(rows) == dealt(row_by_row(old rows)) }

  before = copy rows
  for r in 0..n {
    invariant every s in 0..r {
      every k in 0..keys_per_row {
        rows[s][k] == before[(s + k % 2 * n) / 2][s % 2 * 16 + k / 2]
      }
    }

    for k in 0..keys_per_row {
      lane = r % 2 * 16 + k / 2
      rows[r][k] = if k % 2 == 0 { before[r / 2][lane] } else { before[(r + n) / 2][lane] }
    }
  }
}
