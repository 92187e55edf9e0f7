#!/bin/sh
# Checks that decoding keeps up with copying, views with decoding, and reading as the other type with
# converting by hand, with and without AVX-512.
set -eu

folder=$(mktemp -d)
trap 'rm -rf "$folder"' EXIT

for flag in "" --no-avx512; do
  for name in decode_beside_copy views other_type; do
    stet build "bench/$name.stet" $flag -o "$folder/$name"
    "$folder/$name"
  done
done
