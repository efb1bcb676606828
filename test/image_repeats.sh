#!/bin/sh
# Checks the memory that repeat finding takes in buffers that are mostly blank. The answers in
# image_repeats.expected came from the package as it was when it had no limit on memory.
set -e
stet build checks/image_repeats.stet -o tmp/image_repeats
{
  for seed in $(seq 30); do tmp/image_repeats $seed; done
  for fill in 00 ff deadbeef; do
    for job in 256 4096 8192 65536 longest; do tmp/image_repeats $fill 12800 $job; done
  done

  tmp/image_repeats 00 12800 copied
  tmp/image_repeats ff 12800 packed
} > tmp/image_repeats.answers
diff test/image_repeats.expected tmp/image_repeats.answers
