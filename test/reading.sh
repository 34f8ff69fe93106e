#!/bin/sh
# This times range reads of 72 million samples, and salvage of hostile bytes.
exec tests/helpers/run_optimized.sh bench/reading.stet
