#!/bin/sh
# This does what damage.sh does, to recordings that have first numbers.
set -e
folder=$(mktemp -d)
trap 'rm -rf "$folder"' EXIT

stet build tests/programs/damage.stet -o "$folder/damage"
"$folder/damage" numbered
