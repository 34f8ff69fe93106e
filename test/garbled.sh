#!/bin/sh
# This times garbled channels, which needs an optimized build.
set -e
folder=$(mktemp -d)
trap 'rm -rf "$folder"' EXIT

stet build bench/garbled.stet -o "$folder/garbled"
"$folder/garbled"
