#!/bin/sh
# This reads ranges of 72 million samples, and salvages hostile bytes, in an optimized build.
set -e
folder=$(mktemp -d)
trap 'rm -rf "$folder"' EXIT

stet build bench/reading.stet -o "$folder/reading"
"$folder/reading"
