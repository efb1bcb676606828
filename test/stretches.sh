#!/bin/sh
# Checks the memory that repeat finding takes in buffers that are little but blank stretches.
set -e
stet build bench/images/stretches.stet -o tmp/stretches
{
  tmp/stretches records 0 1016 4096
  tmp/stretches records 255 1016 4096
  tmp/stretches records 0 120 512
  tmp/stretches records 0 56 256
} > tmp/stretches.answers
diff test/stretches.expected tmp/stretches.answers
