#!/bin/sh
# Runs a caller's whole load as optimized code, on all cores and then on one. The answers in
# load.expected came from the package as it was before it was tuned.
set -e
stet build bench/load/main.stet -o tmp/load
answers() { sed -E -e '/^total/d' -e 's/ +[0-9]+ ms */ /' -e 's/ \(in [0-9]+ repeats\)//' -e 's/ +$//'; }
tmp/load 20 | answers | diff test/load.expected -
STET_CORES=1 tmp/load 20 | answers | diff test/load.expected -
