#!/bin/sh
# A trend and a season with many segments have to fit, and in under 10 seconds.
set -eu

folder=$(mktemp -d)
trap 'rm -rf "$folder"' EXIT
stet build bench/detail.stet -o "$folder/detail"

# The arguments are the benchmark's, and then the least share that's explained. There's a line for
# each draw and each order of the terms.
check() {
  "$folder/detail" "$1" "$2" "$3" "$4" > "$folder/lines"
  cat "$folder/lines"
  awk -v least="$5" '$1 < 10000 && $4 > least { passed++ } END { exit NR < 2 || passed != NR }' \
    "$folder/lines"
}

check 17520 24 365 0 0.81
check 800 1 365 0 0.84
check 450 1 200 0 0.81
for rows in 365 400 450 500 600; do
  check "$rows" 1 150 3 0.6
  check "$rows" 1 200 3 0.6
done
