import sim
import /core/sharing/corpus { Corpus }
import /tests/samples { cut_up, patchwork }

test "each needed window is dealt once, with the shard and tag that its hash gives" (seed: u64) {
  (documents, groups) = cut_up(seed, patchwork(seed, 3000))
  (hasher, min_size) = (Hasher.new(seed), sim.one_of([1, 7, 300]))
  blocks = Blocks.new(Corpus { documents, groups, min_size })
  dealer = Dealer.new(hasher, blocks, each(100, 5000), 200)
  var times = List.filled(blocks.count() * blocks.width, 0)
  for sector in 0..dealer.sector_count() {
    (tally, half) = (dealer.tally(sector), dealer.shard_count / 2)
    hands = dealer.deal(sector, 0, half, tally) + dealer.deal(sector, half, tally.size, tally)
    expect hands.map(hand => Size(hand.size)) == tally
    for shard, hand in hands {
      for entry in hand {
        at = dealer.start_of(sector) + entry.offset
        hash = hasher.fingerprint(blocks.window_at(at)).hash
        expect shard == dealer.shard_of(hash) and entry.tag == u32.wrap(hash)
        times[at] += 1
      }
    }
  }

  needed = blocks.needed_in(0, blocks.count())
  for at, count in times { expect count == Int(needed.has(at)) }
}
