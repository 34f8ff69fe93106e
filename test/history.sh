#!/bin/sh
# This codes about 320 million samples, which needs an optimized build.
set -e
folder=$(mktemp -d)
trap 'rm -rf "$folder"' EXIT

stet build tests/programs/history.stet -o "$folder/history"
"$folder/history"
