// Times each way of reading a view beside a whole decode, and fails if one is too slow.
// test/speed.sh runs it.

import intblocks { block_size }
import random
import ./shapes { Shape, sample }
import ./timing { repeat_until_fast, seconds }

const value_count = 8_000_000
const block_count = F64(value_count / block_size)

// A timing of single values or of searches makes this many calls, at random positions.
const call_count = 2000

// The ascending positions are this far apart.
const stride = 8

const min_rounds = 10

// `limit` is the longest that a call may take, in blocks of a whole decode.
table Job   | limit: F64        | calls: Int {
  decode    | block_count       | 1
  open      | block_count       | 1
  range     | 1.5 * block_count | 1
  ascending | 2.0 * block_count | 1
  value     | 2.5               | call_count
  search    | 30.0              | call_count
}

// Returns the seconds that a call of each job takes.
fn time_round(values: [u64], bytes: [u8], edit buffer: [u64], edit rng: random.Rng) -> List<F64> {
  view = intblocks.open<u64>(bytes)
  ascending = List.filled_by(value_count / stride, i => i * stride)
  Job.all.map(job => {
    scattered = List.filled_by(call_count, _ => rng.below(value_count))
    targets = scattered.map(position => values[position])
    total = seconds(() => match job {
      :decode => _ = intblocks.decode_into(bytes, edit buffer)
      :open => buffer[0] = intblocks.open<u64>(bytes).value_at(scattered[0])
      :range => view.read_range(1, value_count - 1, edit buffer)
      :ascending => view.read_positions(ascending, edit buffer)
      :value => for i, position in scattered { buffer[i] = view.value_at(position) }
      :search => for i, target in targets { buffer[i] = u64(view.search(target)) }
    })

    total / F64(job.calls)
  })
}

fn slow_job(times: [F64]) -> Job? {
  block_time = times[Int(Job.decode)] / block_count
  Job.all.first_where(job => job is not :decode and times[Int(job)] > job.limit * block_time)
}

fn check(shape: Shape) {
  values = sample(shape, value_count)
  bytes = intblocks.encode(values)
  var buffer = List.filled(value_count, u64(1)), rng = random.new(1)
  var best = Job.all.map(_ => F64.infinity())
  repeat_until_fast(min_rounds, () => {
    for i, time in time_round(values, bytes, edit buffer, edit rng) { best[i] = min(best[i], time) }
    slow_job(best) is none
  })

  figures = best.map(time => (time * 1e6).to_fixed(2).pad_start(11))
  Console.print(shape.name.pad_end(12) + figures.join(""))
  if slow_job(best) is some(job) { panic("{job.name} is too slow for {shape.name}") }
}

fn main() {
  Console.print("microseconds" + Job.all.map(job => job.name.pad_start(11)).join(""))
  for shape in Shape.all { check(shape) }
}
