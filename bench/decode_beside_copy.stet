// Fails if decoding takes too many times as long as copying. test/speed.sh runs it.

import intblocks
import ./shapes { Shape, Trend, of_width, sample }
import ./timing { repeat_until_fast, seconds }

// These fit in the L2 cache, so that memory's speed doesn't hide the decoder's.
const value_count = 1 << 15

const min_rounds = 200

// Returns decoding's time over copying's, for values that are cut into arrays of this size.
fn slowdown(values: [u64], array_size: Size, limit: F64) -> F64 {
  encoded = values.chunks(array_size).map(array => intblocks.encode(array))
  var buffer = List.filled(values.size, u64(1))
  var copying = F64.infinity(), decoding = F64.infinity()
  repeat_until_fast(min_rounds, () => {
    copying = min(copying, seconds(() => buffer.copy_from(values)))
    buffer.fill(1)
    decoding = min(decoding, seconds(() => {
      for i, bytes in encoded {
        _ = intblocks.decode_into(bytes, edit buffer[i * array_size..]) catch e {
          panic("can't decode: {e}")
        }
      }
    }))

    if buffer != values { panic("the values didn't come back") }
    decoding <= limit * copying
  })

  decoding / copying
}

fn check(name: Str, values: [u64], array_size: Size, limit: F64) {
  times = slowdown(values, array_size, limit)
  report = "{name}, in arrays of {array_size}: {times.to_fixed(1)} times a copy, of {limit}"
  if times > limit { panic("decoding is too slow for {report}") }
  Console.print(report)
}

// No width may be left on a slow path.
fn check_every_width(array_size: Size, limit: F64) {
  for trend in Trend.all {
    for width in 0..=64 {
      name = "a {trend.name} with {width}-bit noise"
      check(name, of_width(trend, width, false, value_count), array_size, limit)
      check("{name} and outliers", of_width(trend, width, true, value_count), array_size, limit)
    }
  }
}

// Wide codes on a line or a walk, with patches, are more work than any of the shapes.
const wide_allowance = 1.5

fn main() {
  // Each limit is about twice what the slowest shape takes.
  (long_limit, short_limit) = if Chip.vector_width() is :bytes64 { (2.8, 4.5) } else { (3.8, 14.0) }
  for (array_size, limit) in [(value_count, long_limit), (200, short_limit)] {
    for shape in Shape.all {
      check(shape.name, sample(shape, value_count), array_size, limit)
    }

    check_every_width(array_size, limit + wide_allowance)
  }
}
