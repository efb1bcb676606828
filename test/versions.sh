#!/bin/sh
# Checks the time, the memory and the answers of comparing two buffers of 100 MB.
set -e
stet build checks/versions.stet -o tmp/versions
tmp/versions
