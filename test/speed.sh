#!/bin/sh
# Checks that decoding keeps up with copying, views with decoding, and reading as the other type with
# converting by hand, with and without AVX-512.
set -eu

folder=$(mktemp -d)
trap 'rm -rf "$folder"' EXIT

for flag in "" --no-avx512; do
  stet build bench/limits.stet $flag -o "$folder/limits"
  "$folder/limits"
  stet build bench/views.stet $flag -o "$folder/views"
  "$folder/views"
  stet build bench/other_type.stet $flag -o "$folder/other_type"
  "$folder/other_type"
done
