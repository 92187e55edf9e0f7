#!/bin/sh
# Adds the package to a new project, and releases README.md's examples there. A user's project
# proves the package's claims again, without proofs/found/, so one that only just passes can fail.
set -eu

package=$(cd "$(dirname "$0")/.." && pwd)
folder=$(mktemp -d)
trap 'rm -rf "$folder"' EXIT

# A user's machine has none of this one's results.
export STET_CACHE="$folder/cache"

stet new "$folder/user" tool empty
cd "$folder/user"
stet add "$package" me/intblocks

# Releases the example that has this number, and checks what it prints.
try_example() {
  awk -v wanted="$1" '/^```/ { inside = /stet/ && ++number == wanted; next } inside' \
    "$package/README.md" > src/main.stet
  stet release
  test "$(out/main)" = "$2"
}

try_example 1 "35 bytes, true"
try_example 2 "[40, 41, 42, 43]"

# Generic code is checked again for each type that a user gives it.
cat > src/main.stet <<'END'
import me/intblocks

fn comes_back<T: intblocks.Word + Equal>(values: [T]) -> Bool {
  var bytes = List<u8>()
  intblocks.plan(values).write(edit bytes)
  count = intblocks.value_count(bytes)
  var first = List.filled(count, values[0]), second = List.filled(count, values[0])
  _ = intblocks.decode_into(bytes, edit first)
  _ = intblocks.decode_into_in_parallel(bytes, edit second)
  first == values and second == values and intblocks.decode<T>(intblocks.encode(values)) == values
}

fn is_viewed<T: intblocks.Word + Ordered>(low: T, high: T) -> Bool {
  bytes = intblocks.encode([low, high])
  view = intblocks.open<T>(bytes)
  var range = [low, low], picked = [low, low]
  view.read_range(0, view.count, edit range)
  view.read_positions([1, 0], edit picked)
  range == [low, high] and picked == [high, low] and view.value_at(view.search(high)) == high
}

fn main() {
  Console.print("{comes_back<Int>([3, -1, 4])} {comes_back<u64>([3, 1, 4])}")
  Console.print("{is_viewed<Int>(-1, 4)} {is_viewed<u64>(1, 4)}")
}
END
stet release
test "$(out/main)" = "$(printf 'true true\ntrue true')"

# A user's own claims may depend on any of the others.
stet prove deps
