sectors 1000 512 90000: 515 bytes
sectors 2 512 90000: 512 bytes
sectors 5000 300 18000: 303 bytes
copies: Repeat { first: 0, second: 50000000, size: 50000000 }
drawn 1: 16 letters and then 16, 256 bytes
drawn 2: 16 letters and then 2, 2048 bytes
drawn 3: 16 letters and then 2, 16384 bytes
drawn 4: 256 letters and then 4, 1024 bytes
drawn 5: 16 letters and then 16, 2048 bytes
drawn 6: 256 letters and then 256, 16384 bytes
drawn 7: 4 letters and then 256, 256 bytes
drawn 8: 16 letters and then 16, 131072 bytes
drawn 9: 4 letters and then 2, 1025 bytes
drawn 10: 4 letters and then 2, 260 bytes
drawn 11: 2 letters and then 2, 258 bytes
drawn 12: 256 letters and then 256, 16384 bytes
drawn 13: 256 letters and then 256, 2048 bytes
drawn 14: 16 letters and then 256, 512 bytes
drawn 15: 4 letters and then 4, 8193 bytes
drawn 16: 2 letters and then 256, 65536 bytes
drawn 17: 16 letters and then 256, 256 bytes
drawn 18: 16 letters and then 4, 2048 bytes
drawn 19: 4 letters and then 2, 1033 bytes
drawn 20: 2 letters and then 16, 512 bytes
