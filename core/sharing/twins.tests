// A real sector, shard or pass is larger than any test's documents, so these use small ones.

import sim
import /core/sharing/corpus { Corpus, Passage }
import /tests/plain
import /tests/samples { cut_up, each_hasher, letters, pages, patchwork }

// Returns the first and last shared window of each block, each with its first copy.
fn plain_ends(documents: [[u8]], groups: [Int], min_size: Size, width: Size) -> List<Passage> {
  var ends = List<Passage>()
  for document in 0..documents.size {
    var windows = plain.shared_windows(documents, groups, min_size, document)
    windows.dedup_by(window => window.0)
    for i, (start, other, other_start) in windows {
      is_inner =
        [i - 1, i + 1].all(k => windows.get(k) is some(near) and near.0 / width == start / width)
      if not is_inner {
        ends.push(Passage { start, size: min_size, other, other_start })
      }
    }
  }

  ends
}

fn check_ends(hasher: Hasher, seed: u64, bytes: [u8], min_size: Size) {
  (documents, groups) = cut_up(seed, bytes)
  blocks = Blocks.new(Corpus { documents, groups, min_size })

  // Each run draws these, since trying every pair with `each` would take too long. Only the larger
  // sectors have more than a few collisions in a hand. The rooms give a pass one shard, a few, or
  // all.
  sector_size = sim.one_of([20, 20, 200])
  room = sim.one_of([0, 40, 1000])
  found = find_with(Dealer.new(hasher, blocks, sector_size, 10), room)
  expect found.map(pair => blocks.passage_of(pair))
    == plain_ends(documents, groups, min_size, blocks.width)
}

test "two letters have the plain version's ends, under any hasher" (seed: u64, bits: List<Bool>) {
  check_ends(each_hasher(), seed, letters(bits), each(1, 4, 7))
}

test "copies of copies have the plain version's ends, under any hasher" (seed: u64) {
  check_ends(each_hasher(), seed, patchwork(seed, 300), sim.one_of([3, 8, 13, 24, 50]))
}

test "blank pages have the plain version's ends, under any hasher" (seed: u64) {
  check_ends(each_hasher(), seed, pages(seed), sim.one_of([16, 40, 90]))
}

test "a pass takes as many shards as there's room for, and at least one" {
  tallies: List<List<Size>> = [[1, 2, 9, 0], [3, 0, 9, 1]]
  expect [0, 1, 2, 3].map(low => end_of_pass(tallies, low, 4, 6)) == [2, 2, 3, 4]
}
