#!/bin/sh
# Runs test/optimized.sh's check of pixels with 8K pictures to and from gray as well.
set -e

built=$(mktemp -d)
trap 'rm -r "$built"' EXIT

for flag in "" --no-avx512; do
  stet build bench/check_large.stet $flag -o "$built/large"
  "$built/large" large_gray
done
