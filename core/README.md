# What's in core/
Callers only import fingerprints.stet, which hands each job to one of these private modules. The files
in this folder hash and compare ranges, and each subfolder builds one more job on them. No subfolder uses
another. A module's tests are beside it, and its lemmas are in the nearest proofs/.

## Hashing and comparing ranges
An index reaches each end of a range from the nearest checkpoint, with one dot product in vectors.

| File | What it has |
|-|-|
| hasher.stet | `Hasher` and `Fingerprint` |
| index.stet | `Index`, and its comparisons in one buffer and across two |
| prefixes.stet | The hashing of an index's checkpoints, on all cores |
| strides.stet | The dot product that moves a hash from a checkpoint to a position near it |
| window.stet | A rolling hash, for repeats and shared passages |
| field.stet | Arithmetic modulo the prime |
| bits.stet | A set of positions, with a bit for each |
| polynomials.stet, ranges.stet | The words that claims use for hashes and for equal ranges |

## Repeats, in repeats/
Repeat finding rolls a small window to pick anchors, and looks up the fingerprints at those. It then
rolls a whole window over just the places that are still in doubt. Long windows are compared by an index
before they're read. If blank stretches give it too many anchors, it only looks up some at a time.

| File | What it has |
|-|-|
| repeats.stet | `Repeat`, `find_repeats` and its rounds. Start here. |
| longest.stet | `longest_repeat`, and the order in which it tries samples and sizes |
| budget.stet | How much memory a round may take |
| region.stet | One core's steps in a round |
| nearby.stet | A cache of recent anchors, which saves looking many up |
| compare.stet | The reading of the bytes around an anchor and its earlier copy |
| anchors.stet | The choice of positions to look up |
| shards.stet | The lookup of where each hash first occurred |
| lots.stet | The thinning of anchors when there are too many |
| blanks.stet | A guess at whether a buffer has many blank stretches |

## Searching for patterns, in search/
A search rolls a few short windows, each of which looks for a rare part of some patterns. Patterns that
are long, or much alike, are then told apart by a trie. The short windows' hashes, here and for anchors,
are polynomials modulo 2^16 and 2^32, which suit vectors. They only choose where to look.

| File | What it has |
|-|-|
| search.stet | `Searcher` and `Match`. Start here. |
| band.stet | Patterns of about the same size, which share one window |
| screen.stet | The rolling of that window, in vectors |
| trie.stet | The telling apart of patterns that have the same window |
| reader.stet | The comparison of a long pattern with the text |

## Shared passages, in sharing/
`find_shared` hashes every window, and deals them out so that equal ones meet, a seventh at a time. It
reads only the first and last shared window in each short block, and then follows those to the ends of
their passages.

| File | What it has |
|-|-|
| sharing.stet | `find_shared`. Start here. |
| corpus.stet | The documents and their groups, `Passage` and `Shared` |
| blocks.stet | A position for each window, in blocks |
| inner_windows.stet | The windows of a blank stretch that can be skipped |
| dealer.stet | The hashing of windows, and their dealing to shards |
| twins.stet | The passes that find equal windows in other groups |
| collisions.stet | The part of twins.stet that recovers from a wrong guess |
| classes.stet | A table that gives a window an equal one of another group |
| ends.stet | The first and last shared window of each block |
| cover.stet | The turning of shared windows into whole passages |
