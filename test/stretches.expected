records 0 1016 4096: repeats of 4096 cover 99945461 bytes
records 255 1016 4096: repeats of 4096 cover 99945461 bytes
records 0 120 512: repeats of 512 cover 99992949 bytes
records 0 56 256: repeats of 256 cover 99996341 bytes
stairs 3000: repeats of 3000 cover 98874249 bytes
stairs 4096: repeats of 4096 cover 97901823 bytes
growing 1: repeats of 4092 cover 98135415 bytes
growing 2: repeats of 4059 cover 98453148 bytes
growing 3: repeats of 3274 cover 98806449 bytes
growing 4: repeats of 2677 cover 99325662 bytes
growing 5: repeats of 3550 cover 98815860 bytes
growing 6: repeats of 2565 cover 99175035 bytes
growing 7: repeats of 4973 cover 97680564 bytes
growing 8: repeats of 3188 cover 99045999 bytes
drawn 1: shrinking near 864, period 1, repeats of 611 cover 49999992 bytes
drawn 2: a_few near 68, period 5, repeats of 256 cover 49984323 bytes
drawn 3: any_size near 108, period 7, repeats of 256 cover 48324768 bytes
drawn 4: a_few near 1280, period 3, repeats of 8096 cover 48203858 bytes
drawn 5: shrinking near 1280, period 26, repeats of 1086 cover 49999968 bytes
drawn 6: a_few near 475136, period 1, repeats of 375547 cover 49999991 bytes
drawn 7: a_few near 432, period 95, repeats of 2380 cover 49246984 bytes
drawn 8: any_size near 928, period 4, repeats of 6016 cover 0 bytes
drawn 9: nearly_equal near 16, period 3, repeats of 256 cover 771818 bytes
drawn 10: any_size near 32, period 1, repeats of 256 cover 4431400 bytes
drawn 11: shrinking near 19, period 1, repeats of 256 cover 7980411 bytes
drawn 12: nearly_equal near 43008, period 3, repeats of 42465 cover 49999971 bytes
drawn 13: any_size near 81920, period 1, repeats of 1078016 cover 0 bytes
drawn 14: any_size near 28672, period 7, repeats of 43582 cover 46720660 bytes
drawn 15: any_size near 108, period 1, repeats of 256 cover 41619340 bytes
drawn 16: any_size near 31, period 1, repeats of 256 cover 11382 bytes
drawn 32: shrinking near 104, period 1, repeats of 1248 cover 17955641 bytes
drawn 33: shrinking near 42, period 2, repeats of 456 cover 46405463 bytes
drawn 69: a_few near 32, period 1, repeats of 256 cover 31886358 bytes
drawn 129: a_few near 224, period 1, repeats of 1624 cover 49857725 bytes
drawn 134: shrinking near 352, period 1, repeats of 4176 cover 39924100 bytes
drawn 145: nearly_equal near 38, period 6, repeats of 256 cover 49997388 bytes
drawn 164: nearly_equal near 384, period 1, repeats of 3752 cover 46677545 bytes
drawn 199: nearly_equal near 42, period 1, repeats of 256 cover 42021619 bytes
