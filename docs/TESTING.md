# Testing and measuring
A change has to pass `stet prove --thorough`, and then `stet test --thorough --scripts`. While you work,
`stet test --fix` runs just the tests, in a few seconds.

| Folder | What it has |
|-|-|
| tests/ | Tests of what callers see, with the slow models in plain.tests and the inputs in samples.tests |
| core/ | The code, with the tests of each private module beside it. [core/README.md](../core/README.md) is its map. |
| test/ | Scripts that run optimized code on several cores, and the answers that they expect |
| bench/ | Benchmarks, which print how long each job takes at a size that you choose, and set no limit on that |
| checks/ | Checks, which have fixed inputs. All but huge.stet fail if a job takes too much time or memory. |
| harness/ | What the benchmarks and checks share: their measuring, their checks of answers, and their inputs |

## The scripts
test/readme.sh follows README.md's example in a new project. Each of the others runs the program that has
its name, in bench/ or checks/.

These three run a benchmark at a small size, to check its answers:
- test/large.sh runs each job on 20 MB.
- test/load.sh runs each job on 20 MB of source code, of an access log and of DNA, on all cores and then
  on one. It compares the answers with those of the package before it was tuned.
- test/shapes.sh makes the same comparison on 1 MB each of 11 unusual buffers, such as zeros and a
  Fibonacci word.

These run a check:
- test/huge.sh indexes, compares, searches, and finds repeats and shared passages in over 4 GiB.
- test/versions.sh measures the time and memory of comparing two buffers of 100 MB.
- test/growth.sh checks that an index's queries take about as long on long ranges as on short ones,
  and that in a run, so does a long pattern or `min_size`.
- test/image_search.sh times searches of blank stretches with many fills, for patterns that look like
  them or like each other, and checks every match.
- test/image_repeats.sh measures repeat finding's peak memory in page files with many fills and sizes of
  page, and compares its answers with those of the package before it had a limit.
- test/stretches.sh measures it in blank records, growing stretches, and ones of drawn fills and sizes.
- test/longest.sh compares the memory of `longest_repeat` with no minimum and with one of 256.
- test/sharing.sh measures the time and memory of `find_shared` on source code, page files and copies,
  checks every passage, and compares the counts with those of a separate program.
- test/long_sharing.sh measures the same on versions of a file, with a `min_size` of megabytes, and
  checks every passage.
