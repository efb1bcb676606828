# Notes

## Open questions about the spec
- **Is a comparison of two ranges a "reported match"?** The spec wants ranges compared at once, and
  also wants every match confirmed against the bytes. No call can do both for long equal ranges. So
  `equal` and `agreement` read the bytes and are exact, while `likely_equal` and `likely_agreement`
  trust the hashes and say so in their names.
- **Which repeats are wanted?** Listing every pair of copies can take quadratic space. The package
  reports enough repeats to cover every passage that occurred earlier, each with one earlier copy.
- **Must a search be quick when many sizes of pattern share a long beginning?** Each size is tried
  wherever the text has that beginning, so 1,000 sizes that begin with 100 zeros take 9 seconds for
  each MB of zeros. A trie of the patterns would avoid that, but the spec asks for rolling windows.
- **May repeat finding take 25 times the buffer's size in memory?** It can if the buffer is mostly runs
  of one byte that are shorter than `min_size`, as a disk image may be. The spec only limits an index's
  memory. Using less would take a new way to pick anchors in a run, or a slower search in several passes.

## Rules that must always hold
1. Joining the fingerprints of adjacent ranges gives exactly the fingerprint of the whole.
2. A range's fingerprint depends only on its bytes and the hasher, and never on where the range is
   or on the checkpoint spacing.
3. Every match or repeat that I'm told of is really in the bytes, even if hashes collide.
4. A search never misses an occurrence, including overlapping ones, and reports none twice.
5. No repeated passage of the size that I asked for is overlooked.
6. Equal ranges are never called different, and an agreement is never measured too short.
7. An index stores no more than its spacing allows, and `each_match` holds only a limited batch of
   matches, however many the text has.
8. All of this holds for buffers of over 4 GiB.

## Other rules
- A pattern that's listed twice is reported once under each of its numbers.
- A `likely_` call reads short ranges and the start of long ones, so under a collision it may say
  no where `==` on the fingerprints says yes.
- The patterns of a searcher may be none at all, or longer than the text. Neither is an error.
- No repeat's later copy lies inside another's, though they may overlap in part.
- If a passage has several earlier copies, a repeat may name any of them, and not always the one that
  agrees for longest. If several repeats tie for longest, any of them may be returned. The choice never
  depends on the number of cores, and depends on the seed only if parts of hashes collide.
