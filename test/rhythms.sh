#!/bin/sh
# This checks that the coder catches up at about 800 rhythms of flushing.
exec tests/helpers/run_optimized.sh tests/programs/rhythms.stet
