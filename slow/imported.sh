#!/bin/sh
# Adds the package to new projects, and proves and releases a program in each, as a user would.
# An importer proves the package's claims again, and takes less for granted than this folder does.
set -e

package=$(pwd)
user=$(mktemp -d)
trap 'rm -rf "$user"' EXIT

# Releases the program on standard input. It has to print this line, and all that its build does.
ship() {
  echo "== $1"
  sed 's#^import repack#import graphics/repack#' > "$user/$1.stet"
  cd "$user"
  stet new "$1" tool empty > /dev/null
  cd "$1"
  stet add "$package" graphics/repack
  cp "../$1.stet" src/main.stet
  stet prove
  stet release
  stet build src/main.stet -o tmp/built
  tmp/built > tmp/built.txt
  out/main > tmp/released.txt
  cmp tmp/built.txt tmp/released.txt
  grep -Fx "$2" tmp/released.txt
  cd "$package"
}

block() { sh testing/readme_block.sh "$@"; }

first="## Converting a picture"
block "$first" stet | ship readme "$(block "$first" text | head -n 1)"
{
  echo 'import codec'
  echo 'import repack { Layout, Plan, Rows }'
  block "### A BMP's rows" stet
  echo 'fn main() { Console.print(codec.hex(read_bmp([1, 2, 3], 1, 1))) }'
} | ship bmp 010203ff
ship demo "5 shift groups, 2 pixels to a word" < demo/main.stet
ship one_pixel ffff0000 < slow/users/one_pixel.stet
ship all_rows "0000ffff ff00 ffff0000 00ff" < slow/users/all_rows.stet
ship every_call "0 2 255" < slow/users/every_call.stet

# A new call has to be added to that program.
for call in $(sed -n 's/^pub fn [A-Za-z]*\.\([a-z_]*\)(.*/\1/p' repack.stet layout.stet); do
  grep -q "\.$call(" slow/users/every_call.stet || { echo "nothing imports $call"; exit 1; }
done
