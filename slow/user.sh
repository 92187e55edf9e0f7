#!/bin/sh
# Adds the package to a new project, and releases these there:
# - README.md's two examples.
# - A program that makes every call, and reads each type as the other.
# - A program that makes the calls that are allowed under `must not panic`.
# - A library for Python, which passes on the package's failures.
#
# A user's project proves the package's claims again, without proofs/found/, so one that only just
# passes can fail.
set -eu

package=$(cd "$(dirname "$0")/.." && pwd)
folder=$(mktemp -d)
trap 'rm -rf "$folder"' EXIT

# A user's machine has none of this one's results.
export STET_CACHE="$folder/cache"

stet new "$folder/user" tool empty
cd "$folder/user"
stet add "$package" me/intblocks

# Releases the example that has this number, and checks what it prints.
try_example() {
  awk -v wanted="$1" '/^```/ { inside = /stet/ && ++number == wanted; next } inside' \
    "$package/README.md" > src/main.stet
  stet release
  test "$(out/main)" = "$2"
}

try_example 1 "35 bytes, true"
try_example 2 "[40, 41, 42, 43]"

# Generic code is checked again for each type that a user gives it.
cat > src/main.stet <<'END'
import me/intblocks

fn comes_back<Written: intblocks.Word, T: intblocks.Word + Equal>(
  written: [Written],
  values: [T],
) -> Bool {
  var bytes = List<u8>()
  intblocks.plan(written).write(edit bytes)
  count = intblocks.value_count(bytes)
  var first = List.filled(count, values[0]), second = List.filled(count, values[0])
  _ = intblocks.decode_into(bytes, edit first)
  _ = intblocks.decode_into_in_parallel(bytes, edit second)
  first == values and second == values and intblocks.decode<T>(intblocks.encode(written)) == values
}

fn is_viewed<T: intblocks.Word + Ordered>(bytes: [u8], low: T, high: T) -> Bool {
  view = intblocks.open<T>(bytes)
  var range = [low, low], picked = [low, low]
  view.read_range(0, view.count, edit range)
  view.read_positions([1, 0], edit picked)
  range == [low, high] and picked == [high, low] and view.value_at(view.search(high)) == high
}

fn main() {
  results = [
    comes_back<Int, Int>([3, -1, 4], [3, -1, 4]),
    comes_back<u64, u64>([3, 1, 4], [3, 1, 4]),
    comes_back<Int, u64>([3, 1, 4], [3, 1, 4]),
    comes_back<u64, Int>([3, 1, 4], [3, 1, 4]),
    is_viewed<Int>(intblocks.encode<Int>([-1, 4]), -1, 4),
    is_viewed<u64>(intblocks.encode<u64>([1, 4]), 1, 4),
    is_viewed<Int>(intblocks.encode<u64>([1, 4]), 1, 4),
    is_viewed<u64>(intblocks.encode<Int>([1, 4]), 1, 4),
  ]

  Console.print("{results.count(is_right => is_right)} are right")
}
END
stet release
test "$(out/main)" = "8 are right"

# These two calls can be made where no panic is allowed, whichever type the bytes have.
cat > src/counts.stet <<'END'
must not panic

import me/intblocks

pub fn counts<T: intblocks.Word>(bytes: [u8], edit buffer: [T]) -> (Size, Size) {
  (intblocks.decode_into(bytes, edit buffer), intblocks.open<T>(bytes).count)
}
END
cat > src/main.stet <<'END'
import ./counts { counts }

fn main() {
  var signed = [0], unsigned = [u64(0)]
  Console.print("{counts([0, 1, 0, 6], edit signed)} {counts([1, 1, 0, 6], edit unsigned)}")
}
END
stet release
test "$(out/main)" = "(1, 1) (1, 1)"

# A library for another language can pass on the package's failures.
sed 's|^import intblocks|import me/intblocks|' "$package/test/host/columns.stet" > src/columns.stet
stet release --lib python src/columns.stet -o dist
python3 "$package/test/host/caller.py" dist/*.whl

# A user's own claims may depend on any of the others.
stet prove deps
