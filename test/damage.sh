#!/bin/sh
# This reads tens of thousands of damaged recordings, which needs an optimized build.
set -e
folder=$(mktemp -d)
trap 'rm -rf "$folder"' EXIT

stet build tests/programs/damage.stet -o "$folder/damage"
"$folder/damage"
