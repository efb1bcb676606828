# Notes

## Open questions
- May `longest_repeat` be slower in a buffer whose repeats are all short? I asked that nothing get slower,
  but rule 15 means ruling out long repeats first, so for now it is. If none near the start has 192 bytes,
  it pays for one search for 256. That's about 70 ms in 100 MB of DNA, and a second or so in blank pages.

## Rules that must always hold
1. Joining the fingerprints of adjacent ranges gives exactly the fingerprint of the whole.
2. A range's fingerprint depends only on its bytes and the hasher, and never on where the range is
   or on the checkpoint spacing.
3. Every match or repeat that I'm told of is really in the bytes, even if hashes collide.
4. A search finds every occurrence, including overlapping ones, once each and in order, however much
   its patterns look like each other or like a blank stretch.
5. No repeated passage of the size that I asked for is overlooked, however little memory finding
   them takes.
6. Equal ranges are never called different, and an agreement is never measured too short, in one buffer or
   across any two.
7. An index stores no more than its spacing allows, and `each_match` holds only a limited batch of
   matches, however many the text has.
8. Blank stretches in my buffer don't make a search hang, or repeat finding run out of memory. If it has
   many, of any fill and any sizes, repeats of 256 bytes or more take at most twice its size and 20 MB,
   beside the buffer and the results.
9. I'm told of every byte that a document shares with another group, and of no other, whatever order
   my documents are in.
10. Every passage is really in both documents, even if hashes collide.
11. Bytes that an exact comparison says are the same really are, in both buffers, even if hashes collide.
12. An agreement never runs past the end of either buffer.
13. Comparing two buffers copies nothing, and neither builds an index nor makes one larger.
14. Shared passages in 100 MB take under 5 seconds on four cores, for any minimum of 256 or more, however
    large.
15. If the longest repeat has 256 bytes or more, finding it with no minimum takes about the memory that
    it takes with a minimum of 256.
16. All of this but the time holds for buffers, and for sets of documents, of over 4 GiB.

## Other rules
- The exact comparisons, `equal` and `agreement`, read the bytes. The `likely_` ones trust the hashes.
  So it is with their `_across` forms, whose time depends on the wider of the two indexes' spacings.
- Comparing two indexes with different bases doesn't panic, though joining their fingerprints does.
- Repeats are a covering set: enough to cover every passage that occurred earlier, each with one
  earlier copy.
- Patterns that share a long beginning don't cost a try for each of their sizes. A search for 5,000
  fragments of a page file of 10 MB takes under a second on four cores, whatever fills its pages.
- Where passages almost repeat, repeat finding puts memory before speed only if the buffer has many blank
  stretches. It looks for those at up to 8,192 places. It's enough that one place begins 32 bytes and
  eight copies of a fill of up to 1,024 bytes, or that a quarter of them begin two copies.
- A pattern that's listed twice is reported once under each of its numbers.
- A `likely_` call reads short ranges and the start of long ones, so under a collision it may say
  no where `==` on the fingerprints says yes.
- The patterns of a searcher may be none at all, or longer than the text. Neither is an error.
- No repeat's later copy lies inside another's, though they may overlap in part.
- If a passage has several earlier copies, a repeat may name any of them, and not always the one that
  agrees for longest. If several repeats tie for longest, any of them may be returned. The choice never
  depends on the number of cores, and depends on the seed only if parts of hashes collide.
- Where several copies or lists of shared passages would do, any may be given. The choice never depends
  on the number of cores or on the seed.
- A group may be negative. An empty list of groups isn't the same as giving none, so it panics unless
  there are no documents either.
- No documents, a single group, and documents that are empty or shorter than `min_size` aren't errors.
