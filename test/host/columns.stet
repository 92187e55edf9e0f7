// A user's library for other languages, which passes the package's failures on to its callers.

import intblocks { DecodeError, ReadError }

export fn decode_signed(bytes: [u8]) -> List<Int> fails DecodeError { intblocks.decode<Int>(bytes) }

export fn value_at(bytes: [u8], position: Int) -> Int fails DecodeError | ReadError {
  intblocks.open<Int>(bytes).value_at(position)
}
