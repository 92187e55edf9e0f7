#!/bin/sh
# Checks that every language accepts a user's library, and calls it from Python. slow/user.sh
# releases the same one.
set -eu

folder=$(mktemp -d)
trap 'rm -rf "$folder"' EXIT

# An export in this project may use its private types, so the library gets a project of its own. A
# restricted folder hides as much as an added package does, and doesn't have to be proved first.
mkdir "$folder/intblocks"
cp -R intblocks.stet codec "$folder/intblocks"
cp package.stet test/host/columns.stet "$folder"
printf '\nfolder intblocks restricted\n' >> "$folder/package.stet"

stet check --lib python,rust,go,swift,kotlin,js,wasm,c "$folder/columns.stet"
stet build --lib python "$folder/columns.stet" -o "$folder/dist"
python3 test/host/caller.py "$folder"/dist/*.whl
