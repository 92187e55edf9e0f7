#!/bin/sh
# Adds the package to a new project, and releases README.md's example there. A user's project proves
# the package's claims again, without proofs/found/, so a proof that only just passes here can fail.
set -eu

package=$(cd "$(dirname "$0")/.." && pwd)
folder=$(mktemp -d)
trap 'rm -rf "$folder"' EXIT

# A user's machine has none of this one's results.
export STET_CACHE="$folder/cache"

stet new "$folder/user" tool empty
cd "$folder/user"
stet add "$package" me/intblocks
sed -n '/^```stet$/,/^```$/p' "$package/README.md" | grep -v '^```' > src/main.stet
stet release
test "$(out/main)" = "35 bytes, true"

# Generic code is checked again for each type that a user gives it.
cat > src/main.stet <<'END'
import me/intblocks

fn comes_back<T: intblocks.Word + Equal>(values: [T]) -> Bool {
  var bytes = List<u8>()
  intblocks.plan(values).write(edit bytes)
  count = intblocks.value_count(bytes)
  var first = List.filled(count, values[0]), second = List.filled(count, values[0])
  _ = intblocks.decode_into(bytes, edit first)
  _ = intblocks.decode_into_in_parallel(bytes, edit second)
  first == values and second == values and intblocks.decode<T>(intblocks.encode(values)) == values
}

fn main() { Console.print("{comes_back<Int>([3, -1, 4])} {comes_back<u64>([3, 1, 4])}") }
END
stet release
test "$(out/main)" = "true true"

# A user's own claims may depend on any of the others.
stet prove deps
