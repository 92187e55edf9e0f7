#!/bin/sh
# Adds the package to a new project, and releases README.md's example there. A user's project proves
# the package's claims again, without proofs/found/, so a proof that only just passes here can fail.
set -eu

package=$(cd "$(dirname "$0")/.." && pwd)
folder=$(mktemp -d)
trap 'rm -rf "$folder"' EXIT

# A user's machine has none of this one's results.
export STET_CACHE="$folder/cache"

stet new "$folder/user" tool empty
cd "$folder/user"
stet add "$package" me/intblocks
sed -n '/^```stet$/,/^```$/p' "$package/README.md" | grep -v '^```' > src/main.stet
stet release
test "$(out/main)" = "35 bytes, true"
