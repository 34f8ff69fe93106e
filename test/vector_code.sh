#!/bin/sh
# Tests run vector code a lane at a time, so this compares real builds with the plain version.
set -e
folder=$(mktemp -d)
trap 'rm -rf "$folder"' EXIT

stet build tests/programs/compare.stet -o "$folder/widest"
"$folder/widest" 0 500
stet build tests/programs/compare.stet --no-avx512 -o "$folder/avx2"
"$folder/avx2" 500 500
