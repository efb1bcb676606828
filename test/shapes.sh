#!/bin/sh
# Runs every job as optimized code on unusual buffers, which are just large enough to be shared out
# among the cores. The answers in shapes.expected came from the package before it was tuned.
set -e
stet build bench/shapes.stet -o tmp/shapes
tmp/shapes 1100003 | sed -E 's/ +[0-9]+ ms +/ /' | diff test/shapes.expected -
