#!/bin/sh
# Runs large.stet optimized, with and without AVX-512, on several numbers of cores. The other tests
# run vector code a lane at a time, so only this one checks the instructions that users get.
set -eu

folder=$(mktemp -d)
trap 'rm -rf "$folder"' EXIT

for flag in "" --no-avx512; do
  stet build test/large.stet $flag -o "$folder/large"
  for cores in 1 2 3 8; do
    echo "STET_CORES=$cores $flag"
    STET_CORES=$cores "$folder/large"
  done
done
