#!/bin/sh
# Adds the package to a new project and runs the demo there, as a user would. An import that starts
# at the project's root works in this folder, but not in theirs.
set -e

package=$(pwd)
user=$(mktemp -d)
trap 'rm -rf "$user"' EXIT

cd "$user"
stet new app tool empty
cd app
stet add "$package" graphics/repack
sed 's#^import repack#import graphics/repack#' "$package/demo/main.stet" > src/main.stet
stet build src/main.stet -o demo
./demo | grep "5 shift groups, 2 pixels to a word"
