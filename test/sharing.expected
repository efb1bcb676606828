zeros: 1000256 bytes
copies 2 256: 100000000 bytes
copies 100000 256: 100000000 bytes
grouped 100000 256: 100000000 bytes
source 2 256: 16263703 bytes
source 100000 256: 32443403 bytes
pages 00 4096: 80542338 bytes
pages 00 8192: 0 bytes
pages ff 4096: 80542332 bytes
pages ff 8192: 0 bytes
pages deadbeef 4096: 80541537 bytes
pages deadbeef 8192: 0 bytes
drawn 3: 91830421 bytes
drawn 5: 91734795 bytes
drawn 12: 93896105 bytes
drawn 11: 92045854 bytes
