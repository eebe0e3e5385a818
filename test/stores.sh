#!/bin/sh
# A year of hourly rows for each of 50 stores has to fit in 30 seconds, whether or not they differ.
set -eu

folder=$(mktemp -d)
trap 'rm -rf "$folder"' EXIT
stet build bench/stores.stet -o "$folder/stores"

check() {
  line=$("$folder/stores" 50 "$1" | grep '^fitted')
  echo "$line"
  [ "${line#*: }" = "hour is $2, temperature is curved, store is categorical" ]
  [ "$(echo "$line" | cut -d ' ' -f 3)" -le 30000 ]
}

check 100 split
check 0 curved
