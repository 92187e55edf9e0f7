// Times reading unsigned values as signed, beside decoding them as unsigned and converting each
// one, and fails if that's too slow. test/speed.sh runs it.

import intblocks
import ./shapes { Shape, sample }
import ./timing { repeat_until_fast, seconds }

const min_rounds = 10

type Call = decode | into | parallel | open

fn read_directly(call: Call, bytes: [u8], edit signed: [Int]) {
  match call {
    :decode => signed[0] = intblocks.decode<Int>(bytes)[0]
    :into => _ = intblocks.decode_into(bytes, edit signed)
    :parallel => _ = intblocks.decode_into_in_parallel(bytes, edit signed)
    :open => signed[0] = intblocks.open<Int>(bytes).count
  }
}

fn read_by_hand(call: Call, bytes: [u8], edit unsigned: [u64], edit signed: [Int]) {
  match call {
    :decode | :open => signed[0] = intblocks.decode<u64>(bytes).map(value => Int(value))[0]
    :into => convert(unsigned[..intblocks.decode_into(bytes, edit unsigned)], edit signed)
    :parallel =>
      convert(unsigned[..intblocks.decode_into_in_parallel(bytes, edit unsigned)], edit signed)
  }
}

fn convert(unsigned: [u64], edit signed: [Int]) {
  for i, value in unsigned { signed[i] = Int(value) }
}

// Returns the time to read the arrays directly over the time to read them by hand.
fn slowdown(call: Call, arrays: [List<u8>], array_size: Size, limit: F64) -> F64 {
  var unsigned = List.filled(array_size, u64(1)), signed = List.filled(array_size, 1)
  var directly = F64.infinity(), by_hand = F64.infinity()
  repeat_until_fast(min_rounds, () => {
    directly = min(directly, seconds(() => {
      for bytes in arrays { read_directly(call, bytes, edit signed) }
    }))

    by_hand = min(by_hand, seconds(() => {
      for bytes in arrays { read_by_hand(call, bytes, edit unsigned, edit signed) }
    }))

    directly <= limit * by_hand
  })

  directly / by_hand
}

fn check(shape: Shape, value_count: Size, array_size: Size, limit: F64) {
  arrays = sample(shape, value_count).chunks(array_size).map(array => intblocks.encode(array))
  var line = shape.name.pad_end(12)
  for call in Call.all {
    times = slowdown(call, arrays, array_size, limit)
    if times > limit {
      panic("{call.name} takes {times} times as long for {shape.name}")
    }

    line.add(times.to_fixed(2).pad_start(10))
  }

  Console.print(line)
}

fn main() {
  // Converting costs little while an array is in the L1 cache, so checking it counts for more.
  for (value_count, array_size, limit) in [(2_000_000, 2_000_000, 1.5), (100_000, 200, 2.5)] {
    Console.print(
      "of {array_size}".pad_end(12) + Call.all.map(call => call.name.pad_start(10)).join("")
    )
    for shape in Shape.all {
      // Hashes take all 64 bits, so they don't fit.
      if shape is not :hashes { check(shape, value_count, array_size, limit) }
    }
  }
}
