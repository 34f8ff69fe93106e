#!/bin/sh
# This codes about 180 million samples, which takes an unoptimized script most of a minute.
set -e
folder=$(mktemp -d)
trap 'rm -rf "$folder"' EXIT

stet build tests/history.stet -o "$folder/history"
"$folder/history"
