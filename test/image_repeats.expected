00 12800 256: 81135551 windows
00 12800 4096: 31983551 windows
00 12800 8192: 0 windows
00 12800 65536: 0 windows
00 12800 longest: 7992 bytes
ff 12800 256: 81135558 windows
ff 12800 4096: 31983558 windows
ff 12800 8192: 0 windows
ff 12800 65536: 0 windows
ff 12800 longest: 7992 bytes
deadbeef 12800 256: 81133853 windows
deadbeef 12800 4096: 31981853 windows
deadbeef 12800 8192: 0 windows
deadbeef 12800 65536: 0 windows
deadbeef 12800 longest: 7992 bytes
00 12800 copied: Repeat { first: 34768, second: 73721808, size: 14384 }
