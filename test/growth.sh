#!/bin/sh
# Checks that long ranges, patterns and runs take about as long as short ones.
set -e
stet build bench/growth/main.stet -o tmp/growth
tmp/growth
