#!/bin/sh
# Tests run vector code a lane at a time, so this compares real builds with the plain version.
set -e
tests/helpers/run_optimized.sh tests/programs/compare.stet 0 500
tests/helpers/run_optimized.sh --no-avx512 tests/programs/compare.stet 500 500
