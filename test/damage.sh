#!/bin/sh
# This reads tens of thousands of damaged recordings.
exec tests/helpers/run_optimized.sh tests/programs/damage.stet
