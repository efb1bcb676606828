#!/bin/sh
# Checks that positions past 2^32 survive. It needs about 1 GB of memory, as most of its buffer is
# never written. The positions in huge.expected are where checks/huge.stet puts its passages.
set -e
stet build checks/huge.stet -o tmp/huge
tmp/huge | diff test/huge.expected -
