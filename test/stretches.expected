records 0 1016 4096: repeats of 4096 cover 99945461 bytes
records 255 1016 4096: repeats of 4096 cover 99945461 bytes
records 0 120 512: repeats of 512 cover 99992949 bytes
records 0 56 256: repeats of 256 cover 99996341 bytes
