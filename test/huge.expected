spacing 256, passage 0: true (3000000, 3000000)
spacing 256, passage 1: true (3000000, 3000000)
spacing 256, passage 2: true (3000000, 3000000)
spacing 256, whole: true
spacing 5000, passage 0: true (3000000, 3000000)
spacing 5000, passage 1: true (3000000, 3000000)
spacing 5000, passage 2: true (3000000, 3000000)
spacing 5000, whole: true
the tail from 0: (true, true) (4314967295, 4314967295)
the tail from 4294967297: (true, true) (19999998, 19999998)
pattern 0 is at 1000
pattern 1 is at 4294965296
pattern 2 is at 4297967296
pattern 0 is at 4300967296
pattern 1 is at 4303967296
pattern 2 is at 4306967296
each_match visits the same: true
4300967296 is a copy of [1000]
4303967296 is a copy of [4294965296]
4306967296 is a copy of [4297967296]
document 0 shares 30000 bytes
5000 at 1000 are in document 1: true
5000 at 4294965296 are in document 2: true
5000 at 4297967296 are in document 3: true
5000 at 4300967296 are in document 1: true
5000 at 4303967296 are in document 2: true
5000 at 4306967296 are in document 3: true
document 1 shares 5000 bytes
5000 at 0 are in document 0: true
document 2 shares 5000 bytes
5000 at 0 are in document 0: true
document 3 shares 5000 bytes
5000 at 0 are in document 0: true
the longest is Repeat { first: 0, second: 1, size: 4297967295 }
