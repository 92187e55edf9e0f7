// A user's library for other languages, which passes the package's failures on to its callers.

import intblocks { DecodeError, ReadError }

export fn decode_signed(bytes: [u8]) -> List<Int> fails DecodeError { intblocks.decode<Int>(bytes) }

export fn value_at(bytes: [u8], position: Int) -> Int fails DecodeError | ReadError {
  intblocks.open<Int>(bytes).value_at(position)
}

// The rest of the calls that can fail.

export fn decode_into(bytes: [u8], edit buffer: [u64]) -> Size fails DecodeError {
  intblocks.decode_into(bytes, edit buffer)
}

export fn decode_into_in_parallel(bytes: [u8], edit buffer: [u64]) -> Size fails DecodeError {
  intblocks.decode_into_in_parallel(bytes, edit buffer)
}

export fn value_count(bytes: [u8]) -> Size fails DecodeError { intblocks.value_count(bytes) }

export fn read_range(bytes: [u8], start: Int, end: Int, edit buffer: [Int])
    fails DecodeError | ReadError {
  intblocks.open<Int>(bytes).read_range(start, end, edit buffer)
}

export fn read_positions(bytes: [u8], positions: [Int], edit buffer: [Int])
    fails DecodeError | ReadError {
  intblocks.open<Int>(bytes).read_positions(positions, edit buffer)
}

export fn search(bytes: [u8], target: Int, start: Int) -> Size fails DecodeError | ReadError {
  intblocks.open<Int>(bytes).search(target, start)
}
