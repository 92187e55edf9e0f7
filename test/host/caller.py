# Calls columns.stet from Python. Its argument is the wheel.

import sys
import tempfile
import zipfile
from array import array

folder = tempfile.TemporaryDirectory()
zipfile.ZipFile(sys.argv[1]).extractall(folder.name)
sys.path.insert(0, folder.name)

import stet_columns as columns
from stet_columns import DecodeError, ReadError


def expect_failure(call, family, kind, numbers, message):
    try:
        call()
    except family as failure:
        found = (failure.name, list(failure.args), str(failure))
        assert found == (kind, numbers, message), found
    else:
        raise AssertionError(f"the call didn't fail with {kind}")


digits = bytes([0, 5, 1, 2, 3, 0, 194, 64])

assert columns.decode_signed(digits) == [3, 1, 4, 1, 5]
expect_failure(
    lambda: columns.decode_signed(digits[:-1]),
    DecodeError, "truncated", [6], "the input ends inside the part that starts at byte 6")

assert columns.value_at(digits, 2) == 4
expect_failure(
    lambda: columns.value_at(digits, 5),
    ReadError, "bad_position", [5], "position 5 is outside the array")

# Every other call that can fail, and every other kind of failure.
expect_failure(
    lambda: columns.value_count(bytes([2, 0])),
    DecodeError, "malformed", [0], "the part that starts at byte 0 can't be right")
expect_failure(
    lambda: columns.search(digits + bytes([0]), 4, 0),
    DecodeError, "trailing_bytes", [8], "there's more data after the last block, at byte 8")
expect_failure(
    lambda: columns.decode_into(bytes([1, 1, 0, 1]), array("Q", [0])),
    DecodeError, "wrong_type", [],
    "a value is negative and was read as unsigned, or is too large to be signed")
expect_failure(
    lambda: columns.decode_into_in_parallel(digits, array("Q", [0])),
    DecodeError, "too_many_values", [5],
    "the input has 5 values, which is over max_values or the buffer's size")
expect_failure(
    lambda: columns.read_range(digits, 3, 2, array("q", [0])),
    ReadError, "bad_range", [], "the range goes outside the array, or ends before it starts")
expect_failure(
    lambda: columns.read_positions(digits, [0, 1], array("q", [0])),
    ReadError, "buffer_too_small", [2], "the buffer has no room for 2 values")
