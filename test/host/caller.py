# Calls columns.stet from Python. Its argument is the wheel.

import sys
import tempfile
import zipfile

folder = tempfile.TemporaryDirectory()
zipfile.ZipFile(sys.argv[1]).extractall(folder.name)
sys.path.insert(0, folder.name)

import stet_columns as columns
from stet_columns import DecodeError, ReadError


def expect_failure(call, family, kind, numbers, message):
    try:
        call()
    except family as failure:
        found = (failure.name, list(failure.args), str(failure))
        assert found == (kind, numbers, message), found
    else:
        raise AssertionError(f"the call didn't fail with {kind}")


digits = bytes([0, 5, 1, 2, 3, 0, 194, 64])

assert columns.decode_signed(digits) == [3, 1, 4, 1, 5]
expect_failure(
    lambda: columns.decode_signed(digits[:-1]),
    DecodeError, "truncated", [6], "the input ends inside the part that starts at byte 6")

assert columns.value_at(digits, 2) == 4
expect_failure(
    lambda: columns.value_at(digits, 5),
    ReadError, "bad_position", [5], "position 5 is outside the array")
