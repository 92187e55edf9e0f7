// Times encoding, copying and decoding, for arrays of several shapes. Its argument is how many
// values each array has.

import intblocks
import ./shapes { Shape, sample }
import ./timing { seconds }

// Returns the nanoseconds for each value in the fastest round, which is the least disturbed. A
// round repeats the work until it has handled about `round_size` values.
fn time_per_value(count: Size, round_size: Size, work: fn()) -> F64 {
  repeats = round_size.ceil_div(count)
  var best = F64.infinity()
  for _ in 0..7 {
    best = min(best, seconds(() => {
      for _ in 0..repeats { work() }
    }))
  }

  best * 1e9 / F64(repeats * count)
}

fn column(number: F64) -> Text { number.to_fixed(2).pad_start(9) }

fn main() -> u8 {
  if Env.args() is [word] and word.to_int() is some(count) and 1 <= count <= 1 << 40 {
    report(count)
    return 0
  }

  Log.line("usage: encode_and_decode COUNT")
  2
}

fn report(count: Size) {
  Console.print("per value:      bits   encode     copy   decode  (times in ns)")
  var buffer = List.filled(count, u64(1))
  for shape in Shape.all {
    values = sample(shape, count)
    var bytes = List<u8>()
    encoding = time_per_value(count, 1 << 19, () => { bytes = intblocks.encode(values) })
    copying = time_per_value(count, 1 << 25, () => buffer.copy_from(values))
    buffer.fill(1)
    decoding = time_per_value(count, 1 << 25, () => {
      _ = intblocks.decode_into(bytes, edit buffer) catch e { panic("can't decode: {e}") }
    })

    if buffer != values { panic("the values didn't come back") }
    bits = F64(8 * bytes.size) / F64(count)
    figures = [bits, encoding, copying, decoding].map(column).join("")
    Console.print("{shape.name.pad_end(11)}{figures}")
  }
}
