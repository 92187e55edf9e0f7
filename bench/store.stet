// Times the package on the integer columns of a store of events and metrics. Each array is encoded
// once and decoded fifty times, one time in ten into a new list. Its argument is how many values
// each column has, and a second one, `parallel`, has it call `decode_into_in_parallel`.

import intblocks { Word }
import random
import ./timing { seconds }

const decode_count = 50

type Column = ids | offsets | times | counters | latencies | outliers | runs | hashes

// Half of a column is one array, a quarter is pages, and a quarter is short arrays.
type Layout = whole | pages | short

fn sample<T: Word>(column: Column, count: Size) -> List<T> {
  var rng = random.new(1), level = u64(1) << 40
  List.filled_by(count, i => T.from_bits(next_value(column, i, edit level, edit rng)))
}

fn next_value(column: Column, i: Int, edit level: u64, edit rng: random.Rng) -> u64 {
  match column {
    :ids => level += 1 + u64(rounded(-39.0 * (1.0 - rng.float()).ln()))
    :offsets => level += long_tailed(400.0, edit rng)
    :times => {
      lateness = if rng.chance(0.2) { 1 + rng.below(8) } else { 0 }
      level = u64(1_800_000_000_000 + 15_000 * i + lateness)
    }
    :counters => level = if rng.chance(0.05) { u64(1 + rng.below(100)) } else { 0 }
    :latencies => level = long_tailed(1000.0, edit rng)
    :outliers => level = if rng.chance(0.02) {
      rng.next() >> (24 + rng.below(25))
    } else {
      u64(rng.below(1000))
    }
    :runs => if rng.chance(0.025) { level = rng.next() >> 32 }
    :hashes => level = rng.next()
  }

  level
}

// Returns a number from a distribution that's close to log-normal.
fn long_tailed(median: F64, edit rng: random.Rng) -> u64 {
  bell = 2.0 * (rng.float() + rng.float() + rng.float() - 1.5)
  u64(rounded(median * bell.exp()))
}

fn rounded(number: F64) -> Int { number.round().to_int() else panic("a sample is too large") }

fn cut<T: Word>(values: [T], layout: Layout) -> List<[T]> {
  quarter = values.size / 4
  match layout {
    :whole => [values[..2 * quarter]]
    :pages => values[2 * quarter..3 * quarter].chunks(4096).list()
    :short => {
      var rng = random.new(2), arrays = List<[T]>(), at = 3 * quarter
      while at < values.size {
        end = min(at + 20 + rng.below(981), values.size)
        arrays.push(values[at..end])
        at = end
      }

      arrays
    }
  }
}

// The times are in seconds.
type Totals { encoding: F64 = 0.0, decoding: F64 = 0.0, bytes: Int = 0, digest: u64 = 0 }

fn median(times: [F64]) -> F64 { times.sorted_by(time => time)[times.size / 2] }

fn decode_into<T: Word>(bytes: [u8], is_parallel: Bool, edit buffer: [T]) -> Size {
  {
    if is_parallel { return intblocks.decode_into_in_parallel(bytes, edit buffer) }
    intblocks.decode_into(bytes, edit buffer)
  } catch e {
    panic("can't decode: {e}")
  }
}

fn time_column<T: Word + Equal>(
  column: Column,
  count: Size,
  is_parallel: Bool,
  edit totals: Totals,
) {
  values = sample<T>(column, count)
  var buffer = List.filled(count, T.from_bits(1)), line = column.name.pad_end(10)
  for layout in Layout.all {
    arrays = cut(values, layout)
    var encoded = List<List<u8>>(), into_buffer = List<F64>(), into_list = List<F64>()
    encoding = seconds(() => { encoded = arrays.map(array => intblocks.encode(array)) })
    for round in 0..decode_count {
      if round % 10 == 9 {
        into_list.push(seconds(() => {
          for i, bytes in encoded {
            decoded = intblocks.decode<T>(bytes) catch e { panic("can't decode: {e}") }
            if decoded.last() != arrays[i].last() { panic("the last value didn't come back") }
          }
        }))
      } else {
        into_buffer.push(seconds(() => {
          for bytes in encoded { _ = decode_into(bytes, is_parallel, edit buffer) }
        }))
      }
    }

    for i, bytes in encoded {
      size = decode_into(bytes, is_parallel, edit buffer)
      if buffer[..size] != arrays[i] { panic("the values didn't come back") }
      totals.bytes += bytes.size
      for byte in bytes { totals.digest = (totals.digest ^ byte) *% 0x100_0000_01b3 }
    }

    totals.encoding += encoding
    totals.decoding += into_buffer.sum() + into_list.sum()
    scale = 1e9 / F64(arrays.sum(array => array.size))
    times = [encoding, median(into_buffer), median(into_list)]
    line.add("  " + times.map(time => (time * scale).to_fixed(2).pad_start(7)).join(""))
  }

  Console.print(line)
}

fn main() -> u8 {
  args = Env.args()
  is_parallel = args is [_, "parallel"]
  if (args.size == 1 or is_parallel) and args[0].to_int() is some(count) and 4 <= count <= 1 << 32 {
    report(count, is_parallel)
    return 0
  }

  Log.line("usage: store COUNT [parallel]")
  2
}

fn report(count: Size, is_parallel: Bool) {
  Console.print("ns a value" + Layout.all.map(layout => layout.name.pad_start(23)).join(""))
  Console.print(" ".repeat(10) + "   encode buffer   list".repeat(3))
  var totals = Totals {}
  for column in Column.all {
    if column is :times | :counters | :latencies | :outliers {
      time_column<Int>(column, count, is_parallel, edit totals)
    } else {
      time_column<u64>(column, count, is_parallel, edit totals)
    }
  }

  Console.print(
    "encoding {totals.encoding.to_fixed(3)} s, decoding {totals.decoding.to_fixed(3)} s"
  )
  Console.print("{totals.bytes} bytes, with the digest {totals.digest.hex(16)}")
}
