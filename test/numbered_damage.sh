#!/bin/sh
# This does what damage.sh does, to recordings that have first numbers.
exec tests/helpers/run_optimized.sh tests/programs/damage.stet numbered
