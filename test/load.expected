source index/1: build
source index/1: fingerprint a9fce6deb0d86c66
source index/1: join a9fce6deb0d86c66
source index/1: equal 78194
source index/1: likely_equal 78393
source index/1: agreement 1645870688
source index/1: likely_agreement 1644771769
source index/16: build
source index/16: fingerprint a9fce6deb0d86c66
source index/16: join a9fce6deb0d86c66
source index/16: equal 78194
source index/16: likely_equal 78393
source index/16: agreement 1645870688
source index/16: likely_agreement 1644771769
source index/256: build
source index/256: fingerprint a9fce6deb0d86c66
source index/256: join a9fce6deb0d86c66
source index/256: equal 78194
source index/256: likely_equal 78393
source index/256: agreement 1645870688
source index/256: likely_agreement 1644771769
source repeats/32 10098708 windows
source repeats/64 4126407 windows
source repeats/1000 3129026 windows
source repeats/longest 313449
source search 708257 matches, da6396d657087915
log index/1: build
log index/1: fingerprint 5ec3cedb8bf09377
log index/1: join 5ec3cedb8bf09377
log index/1: equal 25594
log index/1: likely_equal 25861
log index/1: agreement 2987036
log index/1: likely_agreement 3000256
log index/16: build
log index/16: fingerprint 5ec3cedb8bf09377
log index/16: join 5ec3cedb8bf09377
log index/16: equal 25594
log index/16: likely_equal 25861
log index/16: agreement 2987036
log index/16: likely_agreement 3000256
log index/256: build
log index/256: fingerprint 5ec3cedb8bf09377
log index/256: join 5ec3cedb8bf09377
log index/256: equal 25594
log index/256: likely_equal 25861
log index/256: agreement 2987036
log index/256: likely_agreement 3000256
log repeats/32 16032669 windows
log repeats/64 8862365 windows
log repeats/1000 0 windows
log repeats/longest 220
log search 178223 matches, 0321c5ade76d0389
dna index/1: build
dna index/1: fingerprint c29c16ede2c1956b
dna index/1: join c29c16ede2c1956b
dna index/1: equal 0
dna index/1: likely_equal 0
dna index/1: agreement 33666
dna index/1: likely_agreement 33403
dna index/16: build
dna index/16: fingerprint c29c16ede2c1956b
dna index/16: join c29c16ede2c1956b
dna index/16: equal 0
dna index/16: likely_equal 0
dna index/16: agreement 33666
dna index/16: likely_agreement 33403
dna index/256: build
dna index/256: fingerprint c29c16ede2c1956b
dna index/256: join c29c16ede2c1956b
dna index/256: equal 0
dna index/256: likely_equal 0
dna index/256: agreement 33666
dna index/256: likely_agreement 33403
dna repeats/32 0 windows
dna repeats/64 0 windows
dna repeats/1000 0 windows
dna repeats/longest 24
dna search 10000 matches, c7a6996ed7684f92
