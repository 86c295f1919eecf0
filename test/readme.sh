#!/bin/sh
# Runs the README's programs, and checks that each prints what the README shows below it. The BMP
# example has no main, and demo/bmp.tests checks that one.
set -e

# Only a program inside this folder can import the package without adding it.
mkdir -p tmp
work=$(mktemp -d tmp/readme_XXXXXX)
trap 'rm -r "$work"' EXIT

for heading in "## Converting a picture" "### Gray" "### A big-endian display"; do
  echo "$heading"
  sh testing/readme_block.sh "$heading" stet > "$work/shown.txt"
  sed 's#^import graphics/repack#import repack#' "$work/shown.txt" > "$work/main.stet"
  stet build "$work/main.stet" --dev -o "$work/main"
  "$work/main" > "$work/printed.txt"
  sh testing/readme_block.sh "$heading" text | diff - "$work/printed.txt"
done
