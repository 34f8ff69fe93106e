#!/bin/sh
# This records more than 2^32 samples, which takes a few minutes. Run it from the project's top.
set -e
folder=$(mktemp -d)
trap 'rm -rf "$folder"' EXIT

stet build tests/programs/long_count.stet -o "$folder/long_count"
"$folder/long_count"
