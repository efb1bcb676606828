#!/bin/sh
# Checks the memory that longest_repeat takes with no minimum, in buffers that have a long repeat. The
# answers in longest.expected came from the package as it was when they could take any amount.
set -e
stet build checks/longest.stet -o tmp/longest
{
  tmp/longest sectors 1000 512 90000
  tmp/longest sectors 2 512 90000
  tmp/longest sectors 5000 300 18000
  tmp/longest copies
  for seed in $(seq 20); do tmp/longest drawn $seed; done
} > tmp/longest.answers
diff test/longest.expected tmp/longest.answers
