#!/bin/sh
# Terms that are by 50 stores have to fit in seconds, beside many products and beside each other.
set -eu

folder=$(mktemp -d)
trap 'rm -rf "$folder"' EXIT
stet build bench/splits.stet -o "$folder/splits"

# The arguments are the most milliseconds, the terms that are split and the least share that's
# explained, and then the benchmark's. There's a line for each order of the terms.
check() {
  most=$1 splits=$2 least=$3
  shift 3
  "$folder/splits" "$@" > "$folder/lines"
  cat "$folder/lines"
  awk -v most="$most" -v splits="$splits" -v least="$least" '
    $1 < most && $3 == splits && $6 + 0 > least { passed++ }
    END { exit passed != 2 }
  ' "$folder/lines"
}

check 5000 1 0.96 hour 100000 500
check 5000 3 0.93 smooth 50000 0 3

# The full sizes, and then both causes at once, since a product links every store to the others.
check 27000 1 0.96 hour 100000 5000
check 34000 5 0.94 smooth 50000 0 5
check 30000 2 0.93 smooth 20000 2000 2
