#!/bin/sh
# Runs every job as optimized code, on a buffer that's far larger than the tests' and the caches.
# The benchmark fails if an answer is wrong.
set -e
stet build bench/large.stet -o tmp/large
tmp/large 20
