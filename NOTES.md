# Notes

## Rules that must always hold
1. A range's fingerprint depends only on its bytes and the hasher, and never on where the range is or on
   the checkpoint spacing. Joining the fingerprints of adjacent ranges gives exactly that of the whole.
2. Whatever I'm told is the same really is, even if hashes collide. That goes for every match, every
   repeat, every passage in both of its documents, and every exact comparison, in one buffer or two.
3. Equal ranges are never called different. An agreement is never measured too short, and never runs
   past the end of either buffer. That holds in one buffer and across any two.
4. A search finds every occurrence, including overlapping ones, once each and in order, however much
   its patterns look like each other or like a blank stretch.
5. No repeated passage of the size that I asked for is overlooked, however little memory finding
   them takes.
6. I'm told of every byte that a document shares with another group, and of no other, whatever order
   my documents are in.
7. An index stores no more than its spacing allows. Comparing two buffers copies nothing, and neither
   builds an index nor makes one larger.
8. `each_match` holds only a limited batch of matches, however many the text has.
9. Blank stretches in my buffer don't make a search hang, or repeat finding run out of memory. If it has
   many, of any fill and any sizes, repeats of 256 bytes or more take at most twice its size and 20 MB,
   beside the buffer and the results.
10. If the longest repeat has 256 bytes or more, finding it with no minimum takes about the memory that
    it takes with a minimum of 256.
11. Shared passages in 100 MB take under 5 seconds on four cores, for any minimum of 256 or more, however
    large.
12. All of this but the time holds for buffers, and for sets of documents, of over 4 GiB.

## Other rules
- Where several answers would do, any may be given. A repeat may name any earlier copy, and not always
  the one that agrees for longest. Any of the repeats that tie for longest may be returned, and any list
  of shared passages that keeps the rules. The seed only affects the choice of repeats, and only if
  parts of hashes collide.
- A `likely_` call reads short ranges and the start of long ones, so under a collision it may say
  no where `==` on the fingerprints says yes.
- A pattern that's listed twice is reported once under each of its numbers.
- Having nothing to find isn't an error. There may be no patterns, or ones that are longer than the text.
  There may be no documents, a single group, or documents that are empty or shorter than `min_size`.
- An empty list of groups isn't the same as giving none, so it panics unless there are no documents
  either.
- Patterns that share a long beginning don't cost a try for each of their sizes. A search for 5,000
  fragments of a page file of 10 MB takes under a second on four cores, whatever fills its pages.
- Where passages almost repeat, repeat finding puts memory before speed only if the buffer has many blank
  stretches. It looks for those at up to 8,192 places. It's enough that one place begins 32 bytes and
  eight copies of a fill of up to 1,024 bytes, or that a quarter of them begin two copies.
- `longest_repeat` may take the time to rule out long repeats in a buffer that has only short ones. If
  none near the start has 192 bytes, it pays for one search for 256. That's about 70 ms in 100 MB of DNA,
  and a second or so in blank pages.
