# Reviews

## 2027-01-07, at e10652b
I saw no wrong answer, and no panic on valid arguments. I found three bugs, in time and memory. The
figures are from optimized builds on four cores, with `Hasher.new(7)` unless another seed is given.
Memory is the process's peak, less the buffer and the results. Random bytes are from `random.new(1)`.

### Bugs
1. **`find_shared` takes over a minute on two versions of a file, if `min_size` is large.**
   - Input: `a = rng.bytes(50_000_000)`, and `b` is a copy with `b[35_000_000] ^= 1`. Call
     `find_shared(hasher, [a, b], 24_000_000)`, which asks whether about half the file is unchanged.
   - Right: under 5 seconds, which README.md promises for 100 MB and any `min_size` of 256 or more.
     With a `min_size` of 256 or 1,000,000, the same documents take under 1.5 s.
   - Seen: the right answer after 84 s, and after 73 to 85 s with seeds 1, 2 and 3. Other values of
     `min_size` took 28 s (20,000,000), 13 s (16,000,000), 0.9 s (10,000,000) and 5 s (8,000,000).
     The two halves of 100 MB of the Thue-Morse word took 72 s at 24,000,000.
2. **`longest_repeat` takes four times its limit on memory, if the blank stretches are scattered.**
   - Input: 100,000,000 bytes, each `rng.below(256)`. For each k below 1,000, the 512 bytes at
     `10_000_000 + k * 90_000` are set to zero, like blank sectors. Call `longest_repeat(hasher, bytes)`.
   - Right: at most 220 MB. README.md promises twice the size and 20 MB for a buffer with many blank
     stretches. It excepts one that has only short repeats, but this has a thousand of 512 bytes or so.
   - Seen: the right answer, of 515 bytes, in 850 MB. 5,000 stretches of 300 bytes, 18,000 apart, took
     846 MB. With twice as many stretches of 512 it takes 83 MB, and with a `min_size` of 256, 73 MB.
3. **`find_repeats` goes a little over the same limit, if the blank stretches keep growing.**
   - Input: 100,000,000 bytes, made of runs of 0, 1, 2, 3, … zeros, each followed by the byte 1. The
     `min_size` is 3,000 or 4,096.
   - Right: at most 220 MB, by the same promise.
   - Seen: 227 to 232 MB on every run.

### For the owner to decide
README.md or NOTES.md already names these gaps, or comes close to it.
- **Indexes with different seeds make the `likely_` calls slow, with no warning.** On the ticket's case
  6, 1,000 agreements take 2 ms with one seed and 3 s with two, so its 100,000 would take five minutes.
  README.md's examples draw a new seed for each hasher, so a user who does that for each version meets
  this. The answers are right. NOTES.md asks whether it should panic instead.
- **`longest_repeat` can take over 12 times the buffer's size when the repeat is huge.** Two copies of
  50 MB of random bytes, end to end, take 1,260 MB, or 80 MB with a `min_size` of 256. README.md gives no
  limit for this, but only warns of such a cost, at nine times, for a buffer with only short repeats.
- A long pattern slows a search that has very many matches, as README.md says, but I found it mild. In
  10 MB of zeros, 20 short patterns of zeros take 1 s, and 5 s with one more pattern of 4 MB.

### What I tried
- About two million generated buffers, mostly small and up to 8 MB, of runs, periods and copies, through
  all the jobs. Joins and the `_across` calls were compared with plain loops, at spacings from 1 to 2^56,
  near both ends, and with weak or different bases. So were the counts of matches in small texts. There
  were empty documents, extreme groups, and values of `min_size` up to and past the buffer's size.
- Positions and ranges outside either buffer, which panic as they should.
- Time and memory of repeats and shared passages on 16 kinds of 100 MB buffer, such as machine code,
  versions of a file, records and sparse files, with a `min_size` from 256 to 30,000,000. Repeats kept to
  their limit on memory in over 200 drawn page files. Ten million tiny documents were fine too.
- Searches for near misses of 4 KB to 1 MB in 14 kinds of text, for a million patterns, and for one
  pattern that's listed 50,000 times.
- I didn't try buffers of over 4 GiB, or other numbers of cores.

## 2027-01-07, at a08b252
This second review looked where the one above didn't. The code is the same, so its three bugs still
stand. I saw no wrong answer and no panic, and found one more bug, in memory. The figures were taken in
the same way.

### Bugs
1. **`find_repeats` takes over six times its limit on memory, on blank records of nearly equal sizes.**
   - Input: 100,000,000 zeros. Starting at `at = 0`, and for as long as it fits, write `RECORD` at `at`,
     and then add `6 + rng.between(1016, 1024)` to `at`. Call `find_repeats(hasher, bytes, 4096)`.
   - Right: at most 220 MB. README.md promises twice the size and 20 MB "in a buffer with many blank
     stretches, of any fill", and NOTES.md's rule 8 says that they don't make it run out of memory.
     README.md excepts near repeats only in "a buffer that isn't blank". This one is over 99% zeros, in
     97,000 stretches.
   - Seen: 97,516 repeats, all real, in 1,457 MB. It took about as much with seeds 1, 2 and 3, and on
     one core. A buffer of 1 GB took 14 GB.
   - It isn't one unlucky size. In the worst cases, each stretch is about a quarter of `min_size`:

     | Zeros after each `RECORD` | `min_size` | Memory |
     |-|-|-|
     | 120 to 128 | 512 | 1,305 MB |
     | 56 to 64 | 256 | 950 MB |
     | 1,000 to 1,020 | 4,096 | 439 MB |
     | 240 to 250 | 1,024 | 300 MB |
     | 2,000 to 2,020 | 4,096 | 184 MB, which is within the limit |
     | 900 to 1,000 | 4,096 | 71 MB, likewise |

### For the owner to decide
- **`Hasher.with_base(256)` makes repeats and shared passages up to hundreds of times slower in blank
  data.** That's the textbook base, so a user who matches another program's hashes may well choose it.
  README.md only warns of a weak base "such as 0 or 1", and counts 256 among those that a seed may give.
  The bytes and windows that were covered came to the same counts as under seed 7. Bases 31 and 257 were
  fine on the first input and on 10 MB of pages.
  - 10,000,000 zeros, with 3,333 random bytes at random places: `find_shared` of its two halves, with a
    `min_size` of 4,096, takes 40 s where seed 7 takes 0.2 s. `find_repeats` takes 9 s against 0.2 s.
  - A picture of 2 MB, whose row y has y zeros and then 6,400 - y bytes of FF: `find_repeats` with a
    `min_size` of 4,096 takes 20 s against 0.05 s.
  - README.md's page file of 105 MB, filled with zeros: `longest_repeat` takes 20 s against 2.3 s.
- **Many long patterns that fit one run can make a search take a minute.** README.md names this gap,
  but gives no figure. The text is 100 MB of one random page of 4,096 bytes, over and over. For each k
  below 1,000, a pattern has the 200,000 bytes from k on, and then a wrong byte. Finding that there's no
  match takes 64 s. With 100 such patterns of 1 MB, it takes 7 s.

### What I tried
- Buffers of 4.3 GB that are random, periodic or zeros, with copies planted across 2^32. There were
  spacings from 2 to over 2^32, values of `min_size` past 2^30, 2^31 and 2^32, 10,000 patterns, and a
  pattern of over 4 GiB. Shared passages were only tried in zeros at that size. All were right.
- The same jobs on 1, 3 and 4 cores, without AVX-512, unoptimized, as Wasm and as JavaScript, and from
  inside a caller's own tasks and parallel loops. The answers were identical. JavaScript was only
  compared on buffers of under 25 KB, since a run with ones of up to 2 MB hadn't ended in five minutes.
- Adding the package to a new project with no permissions, and running README.md's three examples there.
- Time and memory of repeats, shared passages and searches on 30 more kinds of 40 MB buffer, such as
  counters, drifting versions, pictures, sampled tones and runs of zeros with drawn sizes. None took over
  2.2 s. Then 430 drawn buffers of blank records, which found the bug.
- `find_shared` on two 50 MB versions with 10 to 1,000 edits and a `min_size` of up to 1 MB, and on
  periodic documents. It kept to its limits.
- Searches for 5,000 fragments of page files with 20 fills. The slowest took about a second.
- I didn't try more than four cores, or another kind of processor.
