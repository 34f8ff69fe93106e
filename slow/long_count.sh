#!/bin/sh
# This records more than 2^32 samples, which takes a few minutes. Run it from the project's top.
exec tests/helpers/run_optimized.sh tests/programs/long_count.stet
