#!/bin/sh
# Checks the time, the memory and the answers of find_shared, on 100 MB of documents. The counts in
# sharing.expected came from a separate program, which sorted every window by a 128-bit hash.
set -e
stet build checks/sharing.stet -o tmp/sharing
{
  tmp/sharing zeros
  tmp/sharing copies 2 256
  tmp/sharing copies 100000 256
  tmp/sharing grouped 100000 256
  tmp/sharing source 2 256
  tmp/sharing source 100000 256
  for fill in 00 ff deadbeef; do
    for min_size in 4096 8192; do tmp/sharing pages $fill $min_size; done
  done

  for seed in 3 5 12 11; do tmp/sharing drawn $seed; done
} > tmp/sharing.answers
sed -E 's/ \(passages [0-9]+\)//' tmp/sharing.answers | diff test/sharing.expected -

# Which copies are named is up to the package, but mustn't depend on the cores.
test "$(STET_CORES=1 tmp/sharing drawn 11)" = "$(tail -n 1 tmp/sharing.answers)"
