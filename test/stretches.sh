#!/bin/sh
# Checks the memory that repeat finding takes in buffers that are little but blank stretches. The
# drawn buffers' answers came from the package as it was when they could take any amount.
set -e
stet build checks/stretches.stet -o tmp/stretches
{
  tmp/stretches records 0 1016 4096
  tmp/stretches records 255 1016 4096
  tmp/stretches records 0 120 512
  tmp/stretches records 0 56 256
  tmp/stretches stairs 3000
  tmp/stretches stairs 4096
  for seed in $(seq 8); do tmp/stretches growing $seed; done
  for seed in $(seq 16) 32 33 69 129 134 145 164 199; do tmp/stretches drawn $seed; done
} > tmp/stretches.answers
diff test/stretches.expected tmp/stretches.answers
