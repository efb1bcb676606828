# Speed
This page has measurements, which aren't promises. README.md has the
[limits on time and memory](../README.md#limits-and-warnings), and the inputs that are slow.

The figures are for 100 MB buffers, on four shared cores of a 2.1 GHz Xeon with AVX-512, and vary by about
a fifth from run to run. To measure your own machine, run
`stet build bench/load.stet -o tmp/load && tmp/load 100`. bench/large.stet times other inputs,
and bench/shapes.stet times unusual ones.

## An index
A query runs on the caller's core. These are at random places, so they mostly wait for memory. Two
ranges that differ near their start are told apart in about 30 ns, at any spacing.

| Spacing | Memory for each byte | Indexing | `fingerprint` | `likely_equal`, of equal megabytes | `likely_agreement`, of megabytes |
|-|-|-|-|-|-|
| 1 | 8 bytes | 110 ms | 45 ns | 150 ns | 1.5 µs |
| 16 | 1/2 byte | 30 ms | 105 ns | 320 ns | 2 µs |
| 256 | 1/32 byte | 10 ms | 130 ns | 400 ns | 3 µs |

Across two buffers, a query costs about what it would at the wider of their spacings. At 16 and 256,
`likely_equal_across` takes 450 ns, and `likely_agreement_across` 3.5 µs.
checks/versions.stet is the program.

## Repeats and searches
| Job | Source code | Access log | Random DNA |
|-|-|-|-|
| Repeats of 32 bytes or more | 750 ms | 440 ms | 150 ms |
| Repeats of 64 bytes or more | 330 ms | 500 ms | 80 ms |
| Repeats of 1,000 bytes or more | 60 ms | 50 ms | 45 ms |
| The longest repeat | 50 ms | 95 ms | 330 ms |
| Searching for 10,000 patterns | 230 ms | 80 ms | 35 ms |

Disk images and database files are full of blank stretches. These figures are for page files, whose
pages of 8,192 bytes each have 200 to 3,000 random bytes and then a fill. The memory is beside the
buffer and the results. checks/image_search.stet and checks/image_repeats.stet are the programs.

| Job | Size | Filled with 00 or FF | Filled with DE AD BE EF |
|-|-|-|-|
| Searching for 5,000 fragments of 64 to 1,024 bytes | 10 MB | 270 ms | 250 ms |
| Repeats of 256 bytes or more | 105 MB | 200 ms, 120 MB | 120 ms, 60 MB |
| Repeats of 4,096 bytes or more | 105 MB | 900 ms, 145 MB | 550 ms, 145 MB |
| Repeats of 8,192 bytes or more, which it hasn't | 105 MB | 850 ms, 135 MB | 450 ms, 130 MB |
| The longest repeat | 105 MB | 2 s, 140 MB | 1 s, 140 MB |

In 4.3 GB that's filled with zeros, repeats of 4,096 bytes take 37 s and 5.2 GB, and the longest repeat
takes 115 s and 3.1 GB.

## Shared passages
`find_shared` looks up every window that isn't blank, so its cost depends little on what the documents
hold. These times were half as long again when the machine was busy. checks/sharing.stet and
checks/long_sharing.stet are the programs.

| 100 MB of | `min_size` | Time | Memory |
|-|-|-|-|
| Source code, in 2 to 100,000 documents | 256 | 1.8 s | 360 MB |
| Source code, in 7,000 documents | 4,096 | 1.4 s | 320 MB |
| The same | 32 | 3.4 s | 600 MB |
| The same | 8 | 5.8 s | 2 GB |
| Two page files | 256 | 0.8 s | 360 MB |
| The same | 4,096 | 1.6 s | 320 MB |
| The same, which share nothing | 8,192 | 2.1 s | 320 MB |
| Two copies of one document | 256 | 2 s | 380 MB |
| The same, with one byte changed | 20,000,000 | 1.2 s | 290 MB |
| 100,000 copies of one document | 256 | 1.2 s | 370 MB |

Two copies of 2.2 GB of random bytes take two minutes and 15 GB.
