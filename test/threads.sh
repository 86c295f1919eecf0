#!/bin/sh
# Checks that each parallel call starts threads for a large picture, and none for a small one.
set -e

if [ ! -d /proc/self/task ] || [ "$(nproc)" -lt 2 ]; then
  echo "counting threads needs Linux and two cores" > "$SKIP_FILE"
  exit 0
fi

built=$(mktemp -d)
trap 'rm -r "$built"' EXIT

stet build bench/check_threads.stet -o "$built/threads"
for case in apart flipped same_stride shrinking growing; do
  echo "$case"
  STET_CORES=2 "$built/threads" "$case"
done
