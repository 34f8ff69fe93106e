#!/bin/sh
# This codes hundreds of millions of samples, which needs an optimized build.
set -e
folder=$(mktemp -d)
trap 'rm -rf "$folder"' EXIT

stet build tests/programs/rhythms.stet -o "$folder/rhythms"
"$folder/rhythms"
