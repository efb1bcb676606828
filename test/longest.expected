sectors 1000 512 90000: 515 bytes
sectors 2 512 90000: 512 bytes
sectors 5000 300 18000: 303 bytes
copies: Repeat { first: 0, second: 50000000, size: 50000000 }
