#!/bin/sh
# Checks the time, the memory and the answers of find_shared, when min_size is a large part of 100 MB.
set -e
stet build checks/long_sharing.stet -o tmp/long_sharing
for millions in $(seq 2 2 36); do tmp/long_sharing versions ${millions}000000; done
tmp/long_sharing thue-morse
for seed in $(seq 10); do tmp/long_sharing edited $seed; done
