period 9, pages of 2048, 2004: 0 windows
period 1, pages of 1024, 725: 5360294 windows
period 11, pages of 1024, 1244: 0 windows
period 2, pages of 32768, longest: 31966 bytes
period 3, pages of 131072, 152518: 0 windows
period 31, pages of 1024, 817: 2388219 windows
period 5, pages of 2097152, 1941158: 24748 windows
period 20, pages of 131072, 102737: 2797634 windows
period 1, pages of 1024, longest: 1000 bytes
period 27, pages of 256, 24916481: 0 windows
period 1, pages of 512, longest: 502 bytes
period 4, pages of 4194304, 3758402: 554841 windows
period 2, pages of 512, longest: 502 bytes
period 21, pages of 4194304, 2849790: 5320512 windows
period 7, pages of 256, 256: 0 windows
period 2, pages of 256, longest: 252 bytes
period 12, pages of 8388608, 16908421: 0 windows
period 12, pages of 16384, 14618: 517900 windows
period 16, pages of 512, 502: 5 windows
period 6, pages of 2048, 1759: 1036994 windows
period 1, pages of 2048, 1209: 10814835 windows
period 9, pages of 256, longest: 252 bytes
period 2, pages of 256, 256: 0 windows
period 27, pages of 131072, 116644: 570225 windows
period 20, pages of 256, 256: 0 windows
period 1, pages of 256, longest: 253 bytes
period 4, pages of 8192, 8964: 0 windows
period 2, pages of 256, 256: 0 windows
period 2, pages of 65536, longest: 63922 bytes
period 1, pages of 4096, 10268157: 0 windows
00 12800 256: 81135551 windows
00 12800 4096: 31983551 windows
00 12800 8192: 0 windows
00 12800 65536: 0 windows
00 12800 longest: 7992 bytes
ff 12800 256: 81135558 windows
ff 12800 4096: 31983558 windows
ff 12800 8192: 0 windows
ff 12800 65536: 0 windows
ff 12800 longest: 7992 bytes
deadbeef 12800 256: 81133853 windows
deadbeef 12800 4096: 31981853 windows
deadbeef 12800 8192: 0 windows
deadbeef 12800 65536: 0 windows
deadbeef 12800 longest: 7992 bytes
00 12800 copied: Repeat { first: 34768, second: 73721808, size: 14384 }
ff 12800 packed: 7992 bytes
