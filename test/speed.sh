#!/bin/sh
# Checks that decoding keeps up with copying, and views with decoding, with and without AVX-512.
set -eu

folder=$(mktemp -d)
trap 'rm -rf "$folder"' EXIT

for flag in "" --no-avx512; do
  stet build bench/limits.stet $flag -o "$folder/limits"
  "$folder/limits"
  stet build bench/views.stet $flag -o "$folder/views"
  "$folder/views"
done
