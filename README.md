# fingerprints
A Stet package of polynomial prefix hashes modulo 2^61 - 1. After one pass over a buffer, it can
fingerprint any ranges without rereading them, and compare them with each other or with another
buffer's. It also finds repeated passages and those that documents share, and searches for thousands of
patterns at once. On large inputs, these jobs and indexing use all cores, and give the same answers on
any number of them. It needs no permissions.

Add it to a project with `stet add PATH/TO/THIS/FOLDER local/fingerprints`, and then:

```stet
import local/fingerprints { Hasher, Index, Repeat, Searcher, find_repeats }

test "a short tour" {
  hasher = Hasher.new(u64(Random.below(Int.max_value())))
  text = "one fish, two fish"

  index = Index.new(hasher, text, spacing: 16)
  expect index.fingerprint(4, 8) == index.fingerprint(14, 18)
  expect index.fingerprint(0, 5).join(index.fingerprint(5, 18)) == hasher.fingerprint(text)
  expect index.agreement(3, 13) == 5

  expect find_repeats(hasher, text, min_size: 4) == [Repeat { first: 3, second: 13, size: 5 }]

  searcher = Searcher.new(hasher, ["fish", "is"])
  expect searcher.find_all(text).map(found => found.start) == [4, 5, 14, 15]
}
```

demo/main.stet is a whole program: `stet build demo/main.stet -o tmp/demo && tmp/demo`.

## Comparing two buffers
Each comparison has an `_across` form, which takes a second index. Each position counts from the start
of its own buffer, and may be at its end. The indexes may differ in size and in spacing, or be the same
one. Nothing is copied or built.

```stet
import local/fingerprints { Hasher, Index }

test "two versions of a file are compared" {
  hasher = Hasher.new(u64(Random.below(Int.max_value())))
  before = Index.new(hasher, "the cat sat")
  after = Index.new(hasher, "a cat sat down", spacing: 16)

  // The first position is in `before`, and the second is in `after`.
  expect before.equal_across(after, 4, 2, size: 3)
  expect not before.likely_equal_across(after, 4, 6, size: 3)

  // They agree on " cat sat", and there `before` ends.
  expect before.agreement_across(after, 3, 1) == 8
  expect after.likely_agreement_across(before, 1, 3) == 8
}
```

**Make both indexes with the same seed or base.** Fingerprints from different bases can't be compared,
so the `likely_` calls then read the bytes. Their answers are exact, but take that much longer.

## What documents share
`find_shared` takes many documents, and says which parts of each are also somewhere else. Each document
may have a group, which is any Int, such as that of its author. Without groups, each has its own.

A byte is *shared* if it lies in `min_size` bytes of its document that also occur wholly inside one
document of another group, earlier or later in the list. Copies within a group count for nothing.

```stet
import local/fingerprints { Hasher, Passage, find_shared }

test "new files are checked against known ones" {
  known: List<[u8]> = ["def area(r): return pi * r * r", "def double(x): return x + x"]
  arrivals: List<[u8]> = ["# mine\ndef area(r): return pi * r * r", "def half(x): return x / 2"]

  // With these groups, new files are only compared with known ones, and not with each other.
  groups = List.filled(known.size, 0) + List.filled(arrivals.size, 1)
  hasher = Hasher.new(u64(Random.below(Int.max_value())))
  found = find_shared(hasher, known + arrivals, min_size: 16, groups: groups)

  reports = found[known.size..]
  expect reports.map(report => report.byte_count) == [30, 0]
  expect reports[0].passages == [Passage { start: 7, size: 30, other: 0, other_start: 0 }]
}
```

Each document gets the count of its shared bytes, and passages that cover exactly those, in order of
their start. A passage has at least `min_size` bytes, and reaches both ways for as long as its copies
agree. Each start counts from the beginning of its own document. Passages may overlap, but each has a
byte that no other covers.

**The document that a passage names may be one of many that have it,** and isn't always the one that
agrees for longest. So the passages don't list every document that another has something in common with.

## The calls
Positions and sizes count bytes. A range or a position outside its buffer, a `min_size` or `spacing` of
0, a list of groups that isn't as long as the list of documents, or a join of fingerprints from different
bases or of over 2^56 bytes in all is the caller's bug, and panics.

| Call | What it does |
|-|-|
| `Hasher.new(seed)` | Chooses the hash function, and makes 100 KB of tables in about 30 µs, so keep it. A seed always gives the same one. `Hasher.with_base(base)` sets the polynomial's base directly. |
| `hasher.fingerprint(bytes)` | Returns a `Fingerprint`, which has a `hash` and a `size`, and can be compared or used as a key. |
| `left.join(right)` | Returns the fingerprint of one run followed by the other, in constant time. |
| `Index.new(hasher, bytes, spacing = 1)` | Borrows the buffer, and stores 8 bytes for every `spacing` of its bytes. Use 16 or more when memory is tight. A spacing from 2 to 15 is stored as 16, which is as fast. |
| `index.fingerprint(start, end)` | Returns the fingerprint of `bytes[start..end]`, in a time that depends on the spacing and not on the range. |
| `index.equal(first, second, size)` | Says whether two ranges are the same, and confirms a yes by reading them. |
| `index.agreement(first, second)` | Counts the bytes that are the same from two positions on, by reading them. |
| `index.likely_equal(…)`, `index.likely_agreement(…)` | The same in constant and logarithmic time, since they trust the hashes of long ranges. A collision can make them say too much, but never too little. |
| `index.equal_across(other, first, second, size)` | Like `equal`, where `first` is in this index's buffer and `second` is in the other's. |
| `index.agreement_across(other, first, second)` | Like `agreement`, with a position in each buffer. The count stops at the end of either. |
| `index.likely_equal_across(…)`, `index.likely_agreement_across(…)` | The same in constant and logarithmic time, if the indexes have the same base. A collision can make them say too much, but never too little. |
| `find_repeats(hasher, bytes, min_size)` | Returns each `Repeat { first, second, size }`, in order of `second`. Any `min_size` bytes that also occur earlier are inside one of the later copies. Copies may overlap. |
| `longest_repeat(hasher, bytes, min_size = 1)` | Returns a longest repeat, or none. On a large buffer with only short repeats, a `min_size` of 32 or more saves a slower search for them, and one of 192 or more takes a single search. |
| `find_shared(hasher, documents, min_size, groups = none)` | Returns a `Shared { byte_count, passages }` for each document. A `Passage { start, size, other, other_start }` says that those bytes are also in document number `other`. |
| `Searcher.new(hasher, patterns)` | Prepares patterns of any sizes. It fails with `EmptyPattern` if one is empty. |
| `searcher.find_all(text)` | Returns every `Match { start, end, pattern }`, overlapping ones included, ordered by those fields. |
| `searcher.each_match(text, visit)` | Visits the same matches, storing only a limited batch at a time, and stops if `visit` fails. |

**Collisions.** Under a random seed, two different runs of n bytes have the same fingerprint with a
chance of about n in 2^60 at most. Only `==` on fingerprints and the `likely_` calls can then be wrong.
The rest just take longer. This isn't a cryptographic hash: anyone who knows the seed, or sees a
fingerprint of bytes that they know, can make collisions.

**Weak bases.** `Hasher.with_base` takes any base, but 0, 1 and every power of two are weak ones, and that
includes the textbook's 256. Under 256, swapping two bytes that are 61 apart leaves a fingerprint
unchanged, and repeats and shared passages in sparse data can take hundreds of times longer.

## Speed
These are for 100 MB buffers, on four shared cores of a 2.1 GHz Xeon with AVX-512, and vary by about
a fifth from run to run. To measure your own machine, run
`stet build bench/load.stet -o tmp/load && tmp/load 100`. bench/large.stet times other inputs,
and bench/shapes.stet times unusual ones.

A query runs on the caller's core. These are at random places, so they mostly wait for memory. Two
ranges that differ near their start are told apart in about 30 ns, at any spacing.

| Spacing | Memory for each byte | Indexing | `fingerprint` | `likely_equal`, of equal megabytes | `likely_agreement`, of megabytes |
|-|-|-|-|-|-|
| 1 | 8 bytes | 110 ms | 45 ns | 150 ns | 1.5 µs |
| 16 | 1/2 byte | 30 ms | 105 ns | 320 ns | 2 µs |
| 256 | 1/32 byte | 10 ms | 130 ns | 400 ns | 3 µs |

Across two buffers, a query costs about what it would at the wider of their spacings. At 16 and 256,
`likely_equal_across` takes 450 ns, and `likely_agreement_across` 3.5 µs. checks/versions.stet has the program.

| Job | Source code | Access log | Random DNA |
|-|-|-|-|
| Repeats of 32 bytes or more | 750 ms | 440 ms | 150 ms |
| Repeats of 64 bytes or more | 330 ms | 500 ms | 80 ms |
| Repeats of 1,000 bytes or more | 60 ms | 50 ms | 45 ms |
| The longest repeat | 50 ms | 95 ms | 330 ms |
| Searching for 10,000 patterns | 230 ms | 80 ms | 35 ms |

Disk images and database files are full of blank stretches. These figures are for page files, whose
pages of 8,192 bytes each have 200 to 3,000 random bytes and then a fill. The memory is beside the
buffer and the results. checks/image_*.stet are the programs.

| Job | Size | Filled with 00 or FF | Filled with DE AD BE EF |
|-|-|-|-|
| Searching for 5,000 fragments of 64 to 1,024 bytes | 10 MB | 270 ms | 250 ms |
| Repeats of 256 bytes or more | 105 MB | 200 ms, 120 MB | 120 ms, 60 MB |
| Repeats of 4,096 bytes or more | 105 MB | 900 ms, 145 MB | 550 ms, 145 MB |
| Repeats of 8,192 bytes or more, which it hasn't | 105 MB | 850 ms, 135 MB | 450 ms, 130 MB |
| The longest repeat | 105 MB | 2 s, 140 MB | 1 s, 140 MB |

In 4.3 GB that's filled with zeros, repeats of 4,096 bytes take 37 s and 5.2 GB, and the longest repeat
takes 115 s and 3.1 GB.

`find_shared` looks up every window that isn't blank, so its cost depends little on what the documents
hold. With 100 MB in all and a `min_size` of 256 or more, however large, it takes under 5 seconds on
four cores. Beside the documents and the results, it takes at most four times their size and 20 MB. A
weak base takes more of both. These times were half as long again when the machine was busy.
checks/sharing.stet has the program.

| 100 MB of | `min_size` | Time | Memory |
|-|-|-|-|
| Source code, in 2 to 100,000 documents | 256 | 1.8 s | 360 MB |
| Source code, in 7,000 documents | 4,096 | 1.4 s | 320 MB |
| The same | 32 | 3.4 s | 600 MB |
| The same | 8 | 5.8 s | 2 GB |
| Two page files | 256 | 0.8 s | 360 MB |
| The same | 4,096 | 1.6 s | 320 MB |
| The same, which share nothing | 8,192 | 2.1 s | 320 MB |
| Two copies of one document | 256 | 2 s | 380 MB |
| The same, with one byte changed | 20,000,000 | 1.2 s | 290 MB |
| 100,000 copies of one document | 256 | 1.2 s | 370 MB |

Two copies of 2.2 GB of random bytes take two minutes and 15 GB.

**What's still slow.**
- Confirming a match or a repeat reads its bytes, so an `agreement` of megabytes is slow.
- If any pattern is blank for most of its first 80 bytes, a search has to stop at every blank position
  of the text. That takes about 30 ms for each MB of blanks, even with thousands of such patterns of
  different sizes, and so two minutes for 4 GB.
- Along a run, a long pattern mostly reads only the bytes that are new, but it's read afresh a few
  times in each piece of the text. That shows if it has megabytes and the text has so many matches that
  the pieces must be small, or if dozens of long patterns that begin differently all fit the run.
  Searching 100 MB for 1,000 patterns of 200 KB that all nearly fit one run takes about 48 seconds.
- Where blank stretches are a little shorter than `min_size`, repeat finding takes about 30 ms for each
  MB, and up to 50 where dozens of them fit in `min_size`. A `min_size` of a large part of the buffer
  leaves work for only one or two cores.

**Memory.** Beside its results, repeat finding usually takes less than half the buffer's size if
`min_size` is 256 or more, and one to five times its size at 32 or 64. That can pass ten times if
`min_size` is under 12. In a buffer with many blank stretches, of any fill and any sizes, it takes at
most twice the buffer's size and 20 MB if `min_size` is 256 or more, and so does `longest_repeat`. In
any buffer whose longest repeat has 256 bytes or more, finding it with no minimum takes about the memory
that it takes with a minimum of 256. These can take more:
- `longest_repeat` of a buffer that has only short repeats, of under 256 bytes, takes what so small a
  `min_size` would, which is nine times the size of random bytes.
- A buffer that isn't blank, but is full of passages that almost repeat, has no such limit. It takes
  8 bytes or more for each window that the first anchors leave in doubt.
- Nor has a buffer that was made to defeat the package's fixed way of thinning its anchors.

core/README.md says how each job works, and which files serve it.

## What's proved, and what's tested
These are proved for every input and every base, however often hashes collide, for calls that return:
- `hasher.fingerprint` and `index.fingerprint` give the polynomial of the bytes, wherever the range is
  and at any spacing. Joining the fingerprints of adjacent ranges gives exactly that of the whole.
- No seed gives a base that's less than 256 from 0 or from the prime, such as 0, 1 or -1.
- An index keeps at most one 8-byte hash for every `spacing` bytes, and one more.
- `equal`, `agreement` and their `_across` forms are exact, for any two indexes.
- The `likely_` calls never say too little, and say too much only of two ranges whose hashes collide.
  If two indexes have different bases, they're exact.
- No agreement, exact or likely, runs past the end of either buffer.
- `Searcher.new` keeps the patterns as they were given, and refuses them only if one is empty.
- `find_all` returns every occurrence of every pattern and nothing else, once each and in order.
- `each_match` finds the same matches in the same order, and only stops early if `visit` fails. The last
  step, a line that hands each one to `visit`, is only tested.
- `each_match` holds at most 64 batches of matches, and is done with those before it looks for more. A
  batch has at most 32,768 matches, or one for each pattern if that's more.
- Every repeat from `find_repeats` or `longest_repeat` is two equal ranges at different places, is at
  least `min_size` long, and reaches forward for as long as they agree. It needn't reach back as far.
- `find_repeats` overlooks nothing: any `min_size` bytes that also occur earlier are inside one of its
  later copies. Those are in order, and none lies inside another.
- No repeat is longer than the one from `longest_repeat`, which returns none only if there's no repeat
  of `min_size` bytes.
- Every passage from `find_shared` is really in its document and in one of another group, is at least
  `min_size` long, and reaches both ways for as long as its copies agree.
- A document's passages cover every byte that it shares and no other, and its count is exactly the
  number of those bytes. They're in order of their start, and each has a byte that no other covers.

The claims are in fingerprints.stet, in proved.stet, and on the methods in core/. The lemmas are in
the proofs/ folders there.

**Where the proofs stop.**
- Nothing is proved about how long a call takes. `likely_agreement`, its `_across` form and
  `Searcher.new` are proved to end. So are the main steps of a search and of repeat finding, but no
  whole call that uses all cores is.
- The only limits on memory that are proved are the two above, on an index's hashes and on the batches
  of `each_match`. They leave out the hasher's tables, the searcher itself, a list's spare room, and each
  core's scratch space.
- `each_match` is proved for the visitors that this package gives it, one of which can fail. It isn't
  proved afresh for yours.
- The proofs rely on the claims of Stet's own library, and on parallel loops giving a plain loop's result.

**Checked on every call:** the rules for arguments under "The calls", and any index or sum that the
compiler can't show to be in range. A mistake there panics, and doesn't give a wrong answer.

**Only tested:**
- No call panics or loops forever on valid arguments.
- A seed always gives the same base, and which copies are reported doesn't depend on the seed unless
  hashes collide.
- A long run is reported in few pieces.
- Comparing two buffers copies nothing, and the `likely_` forms are quick however long the ranges are.
- `find_shared` names the same copies under every hasher and on any number of cores.
- Blank stretches don't make a search slow.
- `find_shared` keeps to its limits on time and memory, and repeat finding and `longest_repeat` to theirs
  on memory, on the tests' inputs.

The chance of a collision, the times in the tables, and the memory that repeat finding takes in other
buffers are neither proved nor tested.

The tests also compare the answers with the slow versions in tests/plain.tests, with bases that are
chosen to collide as well as good ones. Twelve scripts run the optimized code on several cores:
- test/large.sh and test/load.sh run each job on 20 MB. test/load.sh does so on one core too.
- test/shapes.sh does so on 1 MB each of 11 unusual buffers, such as zeros and a Fibonacci word. It and
  test/load.sh compare their answers with those of the package before it was tuned.
- test/huge.sh indexes, compares, searches, and finds repeats and shared passages in over 4 GiB.
- test/versions.sh measures the time and memory of comparing two buffers of 100 MB.
- test/growth.sh checks that an index's queries take about as long on long ranges as on short ones,
  and that in a run, so does a long pattern or `min_size`.
- test/image_search.sh times searches of blank stretches with many fills, for patterns that look like
  them or like each other, and checks every match.
- test/image_repeats.sh measures repeat finding's peak memory in page files with many fills and sizes of
  page, and compares its answers with those of the package before it had a limit.
- test/stretches.sh does so in blank records, growing stretches, and ones of drawn fills and sizes.
- test/longest.sh compares the memory of `longest_repeat` with no minimum and with one of 256.
- test/sharing.sh measures the time and memory of `find_shared` on source code, page files and copies,
  checks every passage, and compares the counts with those of a separate program.
- test/long_sharing.sh measures them on versions of a file, with a `min_size` of megabytes, and checks
  every passage.
