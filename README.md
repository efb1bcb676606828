# fingerprints
A Stet package of polynomial prefix hashes modulo 2^61 - 1. After one pass over a buffer, it can
fingerprint and compare any ranges without rereading them. It also finds repeated passages, and
searches for thousands of patterns at once. It needs no permissions.

Add it to a project with `stet add PATH/TO/THIS/FOLDER local/fingerprints`, and then:

```stet
import local/fingerprints { Hasher, Index, Repeat, Searcher, find_repeats }

test "a short tour" {
  hasher = Hasher.new(u64(Random.below(Int.max_value())))
  text = "one fish, two fish"

  index = Index.new(hasher, text, spacing: 16)
  expect index.fingerprint(4, 8) == index.fingerprint(14, 18)
  expect index.fingerprint(0, 5).join(index.fingerprint(5, 18)) == hasher.fingerprint(text)
  expect index.agreement(3, 13) == 5

  expect find_repeats(hasher, text, min_size: 4) == [Repeat { first: 3, second: 13, size: 5 }]

  searcher = Searcher.new(hasher, ["fish", "is"])
  expect searcher.find_all(text).map(found => found.start) == [4, 5, 14, 15]
}
```

demo/main.stet is a whole program: `stet build demo/main.stet -o tmp/demo && tmp/demo`.

## The calls
Positions and sizes count bytes. A range outside the buffer, a `min_size` or `spacing` of 0, or a
join of fingerprints from different bases is the caller's bug, and panics.

| Call | What it does |
|-|-|
| `Hasher.new(seed)` | Chooses the hash function. A seed always gives the same one. `Hasher.with_base(base)` sets the polynomial's base directly. |
| `hasher.fingerprint(bytes)` | Returns a `Fingerprint`, which has a `hash` and a `size`, and can be compared or used as a key. |
| `left.join(right)` | Returns the fingerprint of one run followed by the other, in constant time. |
| `Index.new(hasher, bytes, spacing = 1)` | Borrows the buffer, and stores 8 bytes for every `spacing` of its bytes. Use 16 or more when memory is tight. |
| `index.fingerprint(start, end)` | Returns the fingerprint of `bytes[start..end]`, in a time that depends on the spacing and not on the range. |
| `index.equal(first, second, size)` | Says whether two ranges are the same, and confirms a yes by reading them. |
| `index.agreement(first, second)` | Counts the bytes that are the same from two positions on, by reading them. |
| `index.likely_equal(…)`, `index.likely_agreement(…)` | The same, from the hashes, in constant and logarithmic time. A collision can make them say too much, but never too little. |
| `find_repeats(hasher, bytes, min_size)` | Returns each `Repeat { first, second, size }`, in order of `second`. Any `min_size` bytes that also occur earlier are inside one of the later copies. Copies may overlap. |
| `longest_repeat(hasher, bytes, min_size = 1)` | Returns a longest repeat, or none. On a large buffer, a `min_size` of 32 or more saves a slow search for short ones. |
| `Searcher.new(hasher, patterns)` | Prepares patterns of any sizes. It fails with `EmptyPattern` if one is empty. |
| `searcher.find_all(text)` | Returns every `Match { start, end, pattern }`, overlapping ones included, ordered by those fields. |
| `searcher.each_match(text, visit)` | Visits the same matches without storing them, and stops if `visit` fails. |

**Collisions.** Under a random seed, two different runs of n bytes have the same fingerprint with a
chance of about n in 2^60 at most. Only `==` on fingerprints and the `likely_` calls can then be wrong.
The rest just take longer. This isn't a cryptographic hash: anyone who knows the seed, or sees a
fingerprint of bytes that they know, can make collisions.

## Speed
These are for a 100 MB buffer, on one core of a 2.1 GHz Xeon. To measure your own machine, run
`stet build bench/main.stet -o tmp/bench && tmp/bench 100`.

| Spacing | Memory for each byte | Indexing, for each byte | `likely_equal`, at random | `likely_agreement`, of megabytes |
|-|-|-|-|-|
| 1 | 8 bytes | 4.4 ns | 120 ns | 2 µs |
| 16 | 1/2 byte | 0.5 ns | 300 ns | 5 µs |
| 256 | 1/32 byte | 0.2 ns | 800 ns | 12 µs |

| Job | For each byte |
|-|-|
| Fingerprinting the whole buffer | 0.1 ns |
| Searching for 10,000 patterns of 16 to 200 bytes | 3 ns |
| Searching for 10,000 patterns of 2 to 40 bytes | 10 ns |
| Finding repeats of 64 bytes or more | 9 ns |
| Finding repeats of 12 bytes or more, in text | 70 ns |
| Finding the longest repeat, if it's half of the buffer | 16 ns |
| Finding the longest repeat in random bytes, where it's only a few bytes long | 410 ns |

Confirming a match or a repeat reads all of its bytes, so a long pattern that matches everywhere is
slow. Repeat finding needs no index. Beside its results, it usually takes less than half the
buffer's size in memory if `min_size` is 256 or more. That can reach about ten times its size if
`min_size` is small, or the buffer is full of passages that almost repeat.

## What's proved, and what's tested
These are proved for every input and every base, for calls that return:
- If two fingerprints are right for their bytes, their join is exactly the fingerprint of the whole.
  The modular arithmetic beneath it is exact.
- Every match from `find_all` is really that pattern at that place. `Searcher.new` keeps the patterns
  as they were given, and refuses them only if one is empty.
- Every repeat from `find_repeats` or `longest_repeat` is two equal ranges at different places, is at
  least `min_size` long, and goes on for as long as they agree.
- `agreement` is exact, and `equal` says yes only of equal bytes.

These are only tested, against the slow versions in tests/plain.tests, and with bases that are
chosen to collide as well as good ones:
- A hasher and an index give the right fingerprint, at any spacing.
- A search misses nothing, and reports each match once and in order.
- No repeat is overlooked, and the longest is the longest.
- `equal` and the `likely_` calls never miss an agreement.
- No call panics or loops forever on valid arguments.

test/large.sh also runs each job as optimized code on 20 MB.
