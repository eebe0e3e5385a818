#!/bin/sh
# Terms that are by 50 stores have to fit in seconds, beside many products and beside each other.
set -eu

folder=$(mktemp -d)
trap 'rm -rf "$folder"' EXIT
stet build bench/splits.stet -o "$folder/splits"

# The arguments are the benchmark's, and then the most milliseconds, the terms that are split and
# the least share that's explained. There's a line for each order of the terms.
check() {
  "$folder/splits" "$1" "$2" "$3" > "$folder/lines"
  cat "$folder/lines"
  awk -v most="$4" -v splits="$5" -v least="$6" '
    $1 < most && $3 == splits && $6 + 0 > least { passed++ }
    END { exit passed != 2 }
  ' "$folder/lines"
}

check 100000 500 0 5000 1 0.96
check 50000 0 3 5000 3 0.93

# The full sizes, and then both causes at once, since a product links every store to the others.
check 100000 5000 0 27000 1 0.96
check 50000 0 5 34000 5 0.94
check 20000 2000 2 30000 2 0.93
