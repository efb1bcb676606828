#!/bin/sh
# Runs a caller's whole load as optimized code, on all cores and then on one. The answers in
# load.expected came from the package as it was before it was tuned.
set -e
stet build bench/load.stet -o tmp/load
untimed() { sed -E -e '/^total/d' -e 's/ +[0-9]+ ms */ /' -e 's/ +$//'; }
tmp/load 20 | untimed > tmp/load.answers
sed -E 's/ \(in [0-9]+ repeats\)//' tmp/load.answers | diff test/load.expected -

# Which copies are reported is up to the package, but mustn't depend on the cores.
STET_CORES=1 tmp/load 20 | untimed | diff tmp/load.answers -
