#!/bin/sh
# This holds a whole instrument's recordings to known bytes, with restart points and without. They
# should only change when the planner is meant to choose differently.
set -ex
test "$(tests/helpers/run_optimized.sh bench/load.stet)" = "77986966 bytes, CRC f233629c"
test "$(tests/helpers/run_optimized.sh bench/load.stet 16384)" = "78299804 bytes, CRC ad9cb674"
