#!/bin/sh
# Times pixels of more than 32 bits in an optimized build, with and without AVX-512.
set -e

built=$(mktemp -d)
trap 'rm -r "$built"' EXIT

for flag in --no-avx512 ""; do
  stet build bench/check_wide.stet $flag -o "$built/wide"
  "$built/wide"
done
