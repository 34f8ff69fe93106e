#!/bin/sh
# This checks that the coder catches up after any history, on about 320 million samples.
exec tests/helpers/run_optimized.sh tests/programs/history.stet
