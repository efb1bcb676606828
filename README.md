# fingerprints
This Stet package is for programs that compare pieces of a large buffer, and would otherwise keep
rereading the same bytes. It gives any range of bytes a *fingerprint*, which is a polynomial hash modulo
2^61 - 1, and builds four jobs on that:
- An `Index` reads a buffer once. It can then fingerprint any range without rereading it, and compare
  ranges with each other or with those of another buffer.
- `find_repeats` and `longest_repeat` find the passages that occur more than once in a buffer.
- A `Searcher` finds every occurrence of thousands of patterns at once.
- `find_shared` says which parts of each of many documents are also in another.

On large inputs, these jobs use all cores, and give the same answers on any number of them. The package
needs no permissions.

## A first program
Make a project, and add this package to it.

```sh
stet new fish tool empty
cd fish
stet add PATH/TO/THIS/FOLDER local/fingerprints
```

Put this in src/main.stet.

```stet
import local/fingerprints { Hasher, Index, Searcher, find_repeats }

fn main() {
  text = "one fish, two fish"

  // With a random seed, nobody can prepare bytes whose hashes collide. Make one hasher, and keep it.
  hasher = Hasher.new(u64(Random.below(Int.max_value())))

  // This index keeps a hash for every 16 bytes. Positions count bytes, from 0.
  index = Index.new(hasher, text, spacing: 16)
  are_same = index.fingerprint(4, 8) == index.fingerprint(14, 18)
  Console.print("4..8 and 14..18 have the same fingerprint: {are_same}")
  joined = index.fingerprint(0, 5).join(index.fingerprint(5, 18))
  Console.print("two pieces join to the whole: {joined == hasher.fingerprint(text)}")
  Console.print("positions 3 and 13 agree for {index.agreement(3, 13)} bytes")

  for repeat in find_repeats(hasher, text, min_size: 4) {
    Console.print("{repeat.size} bytes at {repeat.first} come again at {repeat.second}")
  }

  for found in Searcher.new(hasher, ["fish", "two"]).find_all(text) {
    Console.print("pattern {found.pattern} is at {found.start}")
  }
}
```

Then `stet run` prints this.

```text
4..8 and 14..18 have the same fingerprint: true
two pieces join to the whole: true
positions 3 and 13 agree for 5 bytes
5 bytes at 3 come again at 13
pattern 0 is at 4
pattern 1 is at 10
pattern 0 is at 14
```

`stet run` doesn't optimize, so use `stet build` for large inputs. demo/main.stet is a slightly longer
tour, and these pages have the rest:
- [docs/CALLS.md](docs/CALLS.md) lists every call, with examples for two buffers and for documents.
- [docs/SPEED.md](docs/SPEED.md) has measurements of time and memory.
- [core/README.md](core/README.md) and [docs/TESTING.md](docs/TESTING.md) are for someone who changes
  the package. They say how it works, and how it's checked.

## Limits and warnings
**Some arguments panic,** since they're the caller's bug. They are a range or a position outside its
buffer, a `min_size` or `spacing` of 0, a list of groups that isn't as long as the list of documents, and
a join of fingerprints from different bases or of over 2^56 bytes in all. `Searcher.new` fails with
`EmptyPattern` if a pattern is empty.

**Hashes can collide.** Under a random seed, two different runs of n bytes have the same fingerprint with
a chance of about n in 2^60 at most. Only `==` on fingerprints and the `likely_` calls can then be wrong,
since they trust the hashes. The rest, such as `equal` and `agreement`, read the bytes, and just take
longer. This isn't a cryptographic hash: anyone who knows the seed, or sees a fingerprint of bytes that
they know, can make collisions.

**Some bases are weak.** `Hasher.with_base` takes any base, but 0, 1 and every power of two are weak
ones, and that includes the textbook's 256. With that one, swapping two bytes that are 61 apart leaves a
fingerprint unchanged, and repeats and shared passages in sparse data can take hundreds of times longer.

**Make two indexes with the same seed or base if you'll compare them.** Fingerprints from different bases
can't be compared, so the `likely_` calls then read the bytes. They don't panic, and their answers are
exact, but they take that much longer. With one base, their time depends on the wider of the spacings.

**Not every copy is named.** A repeat names just one earlier copy, and the repeats are only enough to
cover every passage that occurred earlier. The document that a shared passage names may be one of many
that have it, and isn't always the one that agrees for longest. So the passages don't list every document
that another has something in common with. Copies within a *group* of documents, which is any Int that
you give them, count for nothing.

### Memory
A hasher makes 100 KB of tables. An index borrows its buffer, and stores 8 bytes for every `spacing` of
its bytes. The default spacing is 1, so use 16 or more when memory is tight. A spacing from 2 to 15 is
stored as 16. `find_all` returns all of its matches at once, while `each_match` stores only a limited
batch at a time.

Beside its results, repeat finding usually takes less than half the buffer's size if `min_size` is 256
or more, and one to five times its size at 32 or 64. That can pass ten times if `min_size` is under 12.
In a buffer with many blank stretches, of any fill and any sizes, it takes at most twice the buffer's
size and 20 MB if `min_size` is 256 or more, and so does `longest_repeat`. In any buffer whose longest
repeat has 256 bytes or more, finding it with no minimum takes about the memory that it takes with a
minimum of 256. These can take more:
- `longest_repeat` of a buffer that has only short repeats, of under 256 bytes, takes what so small a
  `min_size` would, which is nine times the size of random bytes.
- A buffer that isn't blank, but is full of passages that almost repeat, has no such limit. It takes
  8 bytes or more for each window that the first anchors leave in doubt.
- Nor has a buffer that was made to defeat the package's fixed way of thinning its anchors.

With a `min_size` of 256 or more, `find_shared` takes at most four times the documents' size and 20 MB,
beside the documents and the results. A smaller `min_size` or a weak base can take more.

### Time
With 100 MB in all and a `min_size` of 256 or more, however large, `find_shared` takes under 5 seconds on
four cores. A smaller `min_size` or a weak base can take longer. These are slow too:
- `longest_repeat` is slower in a large buffer that has only short repeats. A `min_size` of 32 or more
  saves the slowest search for them, and one of 192 or more takes a single search.
- Confirming a match or a repeat reads its bytes, so an `agreement` of megabytes is slow.
- If any pattern is blank for most of its first 80 bytes, a search has to stop at every blank position
  of the text. That takes about 30 ms for each MB of blanks, even with thousands of such patterns of
  different sizes, and so two minutes for 4 GB.
- Along a run, a long pattern mostly reads only the bytes that are new, but it's read afresh a few
  times in each piece of the text. That shows if it has megabytes and the text has so many matches that
  the pieces must be small, or if dozens of long patterns that begin differently all fit the run.
  Searching 100 MB for 1,000 patterns of 200 KB that all nearly fit one run takes about 48 seconds.
- Where blank stretches are a little shorter than `min_size`, repeat finding takes about 30 ms for each
  MB, and up to 50 where dozens of them fit in `min_size`. A `min_size` of a large part of the buffer
  leaves work for only one or two cores.

## What's proved, and what's tested
These are proved for every input and every base, however often hashes collide, for calls that return:
- `hasher.fingerprint` and `index.fingerprint` give the polynomial of the bytes, wherever the range is
  and at any spacing. Joining the fingerprints of adjacent ranges gives exactly that of the whole.
- No seed gives a base that's less than 256 from 0 or from the prime, such as 0, 1 or -1.
- An index keeps at most one 8-byte hash for every `spacing` bytes, and one more.
- `equal`, `agreement` and their `_across` forms are exact, for any two indexes.
- The `likely_` calls never say too little, and say too much only of two ranges whose hashes collide.
  If two indexes have different bases, they're exact.
- No agreement, exact or likely, runs past the end of either buffer.
- `Searcher.new` keeps the patterns as they were given, and refuses them only if one is empty.
- `find_all` returns every occurrence of every pattern and nothing else, once each and in order.
- `each_match` finds the same matches in the same order, and only stops early if `visit` fails. The last
  step, a line that hands each one to `visit`, is only tested.
- `each_match` holds at most 64 batches of matches, and is done with those before it looks for more. A
  batch has at most 32,768 matches, or one for each pattern if that's more.
- Every repeat from `find_repeats` or `longest_repeat` is two equal ranges at different places, is at
  least `min_size` long, and reaches forward for as long as they agree. It needn't reach back as far.
- `find_repeats` overlooks nothing: any `min_size` bytes that also occur earlier are inside one of its
  later copies. Those are in order, and none lies inside another.
- No repeat is longer than the one from `longest_repeat`, which returns none only if there's no repeat
  of `min_size` bytes.
- Every passage from `find_shared` is really in its document and in one of another group, is at least
  `min_size` long, and reaches both ways for as long as its copies agree.
- A document's passages cover every byte that it shares and no other, and its count is exactly the
  number of those bytes. They're in order of their start, and each has a byte that no other covers.

The claims are in fingerprints.stet, in proved.stet, and on the methods in core/. The lemmas are in
the proofs/ folders there.

**Where the proofs stop.**
- Nothing is proved about how long a call takes. `likely_agreement`, its `_across` form and
  `Searcher.new` are proved to end. So are the main steps of a search and of repeat finding, but no
  whole call that uses all cores is.
- The only limits on memory that are proved are the two above, on an index's hashes and on the batches
  of `each_match`. They leave out the hasher's tables, the searcher itself, a list's spare room, and each
  core's scratch space.
- `each_match` is proved for the visitors that this package gives it, one of which can fail. It isn't
  proved afresh for yours.
- The proofs rely on the claims of Stet's own library, and on parallel loops giving a plain loop's result.

**Some things are checked on every call.** Those are the rules for arguments under "Limits and
warnings", and any index or sum that the compiler can't show to be in range. A mistake there panics, and
doesn't give a wrong answer.

**These are only tested:**
- No call panics or loops forever on valid arguments.
- A seed always gives the same base, and which copies are reported doesn't depend on the seed unless
  hashes collide.
- A long run is reported in few pieces.
- Comparing two buffers copies nothing, and the `likely_` forms are quick however long the ranges are.
- `find_shared` names the same copies under every hasher and on any number of cores.
- Blank stretches don't make a search slow.
- `find_shared` keeps to its limits on time and memory, and repeat finding and `longest_repeat` to theirs
  on memory, on the tests' inputs.

The chance of a collision, the times in docs/SPEED.md, and the memory that repeat finding takes in other
buffers are neither proved nor tested.

The tests also compare the answers with slow and obvious versions, under bases that are chosen to collide
as well as good ones. Scripts run the optimized code on large inputs, some of over 4 GiB.
