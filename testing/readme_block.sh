#!/bin/sh
# Prints the README's first block of code after a heading ($1) that's in a language ($2).
awk -v heading="$1" -v fence='```'"$2" '$0 == heading { found = 1 }
  inside && /^```/ { exit }
  inside
  found && $0 == fence { inside = 1 }
  END { if (!inside) exit 1 }' README.md
