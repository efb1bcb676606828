# The calls
This page lists every call, and then shows how to compare two buffers and how to find what documents
share. Positions and sizes count bytes. README.md has the [limits and
warnings](../README.md#limits-and-warnings), including the arguments that make a call panic.

| Call | What it does |
|-|-|
| `Hasher.new(seed)` | Chooses the hash function, and makes 100 KB of tables in about 30 µs, so keep it. A seed always gives the same one. `Hasher.with_base(base)` sets the polynomial's base directly. |
| `hasher.fingerprint(bytes)` | Returns a `Fingerprint`, which has a `hash` and a `size`, and can be compared or used as a key. |
| `left.join(right)` | Returns the fingerprint of one run followed by the other, in constant time. |
| `Index.new(hasher, bytes, spacing = 1)` | Borrows the buffer, and stores 8 bytes for every `spacing` of its bytes. Use 16 or more when memory is tight. A spacing from 2 to 15 is stored as 16, which is as fast. |
| `index.fingerprint(start, end)` | Returns the fingerprint of `bytes[start..end]`, in a time that depends on the spacing and not on the range. |
| `index.equal(first, second, size)` | Says whether two ranges are the same, and confirms a yes by reading them. |
| `index.agreement(first, second)` | Counts the bytes that are the same from two positions on, by reading them. |
| `index.likely_equal(…)`, `index.likely_agreement(…)` | The same in constant and logarithmic time, since they trust the hashes of long ranges. A collision can make them say too much, but never too little. |
| `index.equal_across(other, first, second, size)` | Like `equal`, where `first` is in this index's buffer and `second` is in the other's. |
| `index.agreement_across(other, first, second)` | Like `agreement`, with a position in each buffer. The count stops at the end of either. |
| `index.likely_equal_across(…)`, `index.likely_agreement_across(…)` | The same in constant and logarithmic time, if the indexes have the same base. A collision can make them say too much, but never too little. |
| `find_repeats(hasher, bytes, min_size)` | Returns each `Repeat { first, second, size }`, in order of `second`. Any `min_size` bytes that also occur earlier are inside one of the later copies. Copies may overlap. |
| `longest_repeat(hasher, bytes, min_size = 1)` | Returns a longest repeat, or none. On a large buffer with only short repeats, a `min_size` of 32 or more saves a slower search for them, and one of 192 or more takes a single search. |
| `find_shared(hasher, documents, min_size, groups = none)` | Returns a `Shared { byte_count, passages }` for each document. A `Passage { start, size, other, other_start }` says that those bytes are also in document number `other`. |
| `Searcher.new(hasher, patterns)` | Prepares patterns of any sizes. It fails with `EmptyPattern` if one is empty. |
| `searcher.find_all(text)` | Returns every `Match { start, end, pattern }`, overlapping ones included, ordered by those fields. |
| `searcher.each_match(text, visit)` | Visits the same matches, storing only a limited batch at a time, and stops if `visit` fails. |

## Comparing two buffers
Each comparison has an `_across` form, which takes a second index. Each position counts from the start
of its own buffer, and may be at its end. The indexes may differ in size and in spacing, or be the same
one. Nothing is copied or built.

```stet
import local/fingerprints { Hasher, Index }

test "two versions of a file are compared" {
  hasher = Hasher.new(u64(Random.below(Int.max_value())))
  before = Index.new(hasher, "the cat sat")
  after = Index.new(hasher, "a cat sat down", spacing: 16)

  // The first position is in `before`, and the second is in `after`.
  expect before.equal_across(after, 4, 2, size: 3)
  expect not before.likely_equal_across(after, 4, 6, size: 3)

  // They agree on " cat sat", and there `before` ends.
  expect before.agreement_across(after, 3, 1) == 8
  expect after.likely_agreement_across(before, 1, 3) == 8
}
```

**Make both indexes with the same seed or base.** Fingerprints from different bases can't be compared,
so the `likely_` calls then read the bytes. Their answers are exact, but take that much longer.

## What documents share
`find_shared` takes many documents, and says which parts of each are also somewhere else. Each document
may have a group, which is any Int, such as that of its author. Without groups, each has its own.

A byte is *shared* if it lies in `min_size` bytes of its document that also occur wholly inside one
document of another group, earlier or later in the list. Copies within a group count for nothing.

```stet
import local/fingerprints { Hasher, Passage, find_shared }

test "new files are checked against known ones" {
  known: List<[u8]> = ["def area(r): return pi * r * r", "def double(x): return x + x"]
  arrivals: List<[u8]> = ["# mine\ndef area(r): return pi * r * r", "def half(x): return x / 2"]

  // With these groups, new files are only compared with known ones, and not with each other.
  groups = List.filled(known.size, 0) + List.filled(arrivals.size, 1)
  hasher = Hasher.new(u64(Random.below(Int.max_value())))
  found = find_shared(hasher, known + arrivals, min_size: 16, groups: groups)

  reports = found[known.size..]
  expect reports.map(report => report.byte_count) == [30, 0]
  expect reports[0].passages == [Passage { start: 7, size: 30, other: 0, other_start: 0 }]
}
```

Each document gets the count of its shared bytes, and passages that cover exactly those, in order of
their start. A passage has at least `min_size` bytes, and reaches both ways for as long as its copies
agree. Each start counts from the beginning of its own document. Passages may overlap, but each has a
byte that no other covers.

**The document that a passage names may be one of many that have it,** and isn't always the one that
agrees for longest. So the passages don't list every document that another has something in common with.
