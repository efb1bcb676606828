# Reviews

## 2027-01-07, at e10652b
I saw no wrong answer, and no panic on valid arguments. I found three bugs, in time and memory. The
figures are from optimized builds on four cores, with `Hasher.new(7)` unless another seed is given.
Memory is the process's peak, less the buffer and the results. Random bytes are from `random.new(1)`.

### Bugs
1. **`find_shared` takes over a minute on two versions of a file, if `min_size` is large.**
   - Input: `a = rng.bytes(50_000_000)`, and `b` is a copy with `b[35_000_000] ^= 1`. Call
     `find_shared(hasher, [a, b], 24_000_000)`, which asks whether about half the file is unchanged.
   - Right: under 5 seconds, which README.md promises for 100 MB and any `min_size` of 256 or more.
     With a `min_size` of 256 or 1,000,000, the same documents take under 1.5 s.
   - Seen: the right answer after 84 s, and after 73 to 85 s with seeds 1, 2 and 3. Other values of
     `min_size` took 28 s (20,000,000), 13 s (16,000,000), 0.9 s (10,000,000) and 5 s (8,000,000).
     The two halves of 100 MB of the Thue-Morse word took 72 s at 24,000,000.
2. **`longest_repeat` takes four times its limit on memory, if the blank stretches are scattered.**
   - Input: 100,000,000 bytes, each `rng.below(256)`. For each k below 1,000, the 512 bytes at
     `10_000_000 + k * 90_000` are set to zero, like blank sectors. Call `longest_repeat(hasher, bytes)`.
   - Right: at most 220 MB. README.md promises twice the size and 20 MB for a buffer with many blank
     stretches. It excepts one that has only short repeats, but this has a thousand of 512 bytes or so.
   - Seen: the right answer, of 515 bytes, in 850 MB. 5,000 stretches of 300 bytes, 18,000 apart, took
     846 MB. With twice as many stretches of 512 it takes 83 MB, and with a `min_size` of 256, 73 MB.
3. **`find_repeats` goes a little over the same limit, if the blank stretches keep growing.**
   - Input: 100,000,000 bytes, made of runs of 0, 1, 2, 3, … zeros, each followed by the byte 1. The
     `min_size` is 3,000 or 4,096.
   - Right: at most 220 MB, by the same promise.
   - Seen: 227 to 232 MB on every run.

### For the owner to decide
README.md or NOTES.md already names these gaps, or comes close to it.
- **Indexes with different seeds make the `likely_` calls slow, with no warning.** On the ticket's case
  6, 1,000 agreements take 2 ms with one seed and 3 s with two, so its 100,000 would take five minutes.
  README.md's examples draw a new seed for each hasher, so a user who does that for each version meets
  this. The answers are right. NOTES.md asks whether it should panic instead.
- **`longest_repeat` can take over 12 times the buffer's size when the repeat is huge.** Two copies of
  50 MB of random bytes, end to end, take 1,260 MB, or 80 MB with a `min_size` of 256. README.md gives no
  limit for this, but only warns of such a cost, at nine times, for a buffer with only short repeats.
- A long pattern slows a search that has very many matches, as README.md says, but I found it mild. In
  10 MB of zeros, 20 short patterns of zeros take 1 s, and 5 s with one more pattern of 4 MB.

### What I tried
- About two million generated buffers, mostly small and up to 8 MB, of runs, periods and copies, through
  all the jobs. Joins and the `_across` calls were compared with plain loops, at spacings from 1 to 2^56,
  near both ends, and with weak or different bases. So were the counts of matches in small texts. There
  were empty documents, extreme groups, and values of `min_size` up to and past the buffer's size.
- Positions and ranges outside either buffer, which panic as they should.
- Time and memory of repeats and shared passages on 16 kinds of 100 MB buffer, such as machine code,
  versions of a file, records and sparse files, with a `min_size` from 256 to 30,000,000. Repeats kept to
  their limit on memory in over 200 drawn page files. Ten million tiny documents were fine too.
- Searches for near misses of 4 KB to 1 MB in 14 kinds of text, for a million patterns, and for one
  pattern that's listed 50,000 times.
- I didn't try buffers of over 4 GiB, or other numbers of cores.
