// Helpers that give the same bytes to all four calls: the three ways of decoding, and `open`.

import intblocks { DecodeError, Word }

// Returns how the call fails, or none if it succeeds.
pub fn failure_of(call: fn() fails DecodeError) -> DecodeError? {
  call() catch e { return e }
  none
}

// Expects that all four calls accept the bytes, and give these values.
pub fn expect_read_as<T: Word + Equal>(bytes: [u8], values: [T]) {
  expect intblocks.decode<T>(bytes) == values

  nines = List.filled(values.size + 2, T.from_bits(9))
  var alone = copy nines, shared = copy nines, viewed = copy nines
  expect intblocks.decode_into(bytes, edit alone) == values.size
  expect intblocks.decode_into_in_parallel(bytes, edit shared) == values.size
  view = intblocks.open<T>(bytes)
  expect view.count == values.size
  view.read_range(0, view.count, edit viewed)
  expect alone == values + nines[..2] and shared == alone and viewed == alone
}

// Expects that all three ways of decoding fail like this, given room for this many values. Only
// damage may leave a buffer changed.
pub fn expect_not_decoded<T: Word + Equal>(bytes: [u8], room: Size, failure: DecodeError) {
  nines = List.filled(room, T.from_bits(9))
  var buffer = copy nines
  expect failure_of(() => _ = intblocks.decode<T>(bytes, room)) == failure
  expect failure_of(() => _ = intblocks.decode_into(bytes, edit buffer)) == failure
  expect failure_of(() => _ = intblocks.decode_into_in_parallel(bytes, edit buffer)) == failure
  if failure is :wrong_type | :too_many_values(_) { expect buffer == nines }
}

// Expects that opening fails like this too.
pub fn expect_refused<T: Word + Equal>(bytes: [u8], room: Size, failure: DecodeError) {
  expect_not_decoded<T>(bytes, room, failure)
  expect failure_of(() => _ = intblocks.open<T>(bytes)) == failure
}
