#!/bin/sh
# Checks the memory that longest_repeat takes with no minimum, in buffers that have a long repeat.
set -e
stet build bench/images/longest.stet -o tmp/longest
{
  tmp/longest sectors 1000 512 90000
  tmp/longest sectors 2 512 90000
  tmp/longest sectors 5000 300 18000
  tmp/longest copies
} > tmp/longest.answers
diff test/longest.expected tmp/longest.answers
