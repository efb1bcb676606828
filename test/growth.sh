#!/bin/sh
# Checks that long ranges, patterns and runs take about as long as short ones.
set -e
stet build checks/growth.stet -o tmp/growth

# Some hard inputs keep just one core busy, so with many cores the ratios would be unfair.
STET_CORES=2 tmp/growth
