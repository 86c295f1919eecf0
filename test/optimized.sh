#!/bin/sh
# Speed and vector instructions show only in an optimized build, so this makes its own. It runs each
# program with and without AVX-512.
set -e

built=$(mktemp -d)
trap 'rm -r "$built"' EXIT

for name in large speed; do
  for flag in "" --no-avx512; do
    stet build "bench/check_$name.stet" $flag -o "$built/$name"
    "$built/$name"
  done
done
