#!/bin/sh
# This times garbled channels.
exec tests/helpers/run_optimized.sh bench/garbled.stet
