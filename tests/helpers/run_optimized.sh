#!/bin/sh
# Builds a program with optimization, which a script in Stet doesn't get, and runs it. Call it from
# the project's top:
#
#     tests/helpers/run_optimized.sh [--no-avx512] PROGRAM.stet [ARGUMENT...]
set -e
option=
if [ "$1" = --no-avx512 ]; then
  option=$1
  shift
fi

program=$1
shift
folder=$(mktemp -d)
trap 'rm -rf "$folder"' EXIT

stet build "$program" $option -o "$folder/program" >&2
"$folder/program" "$@"
