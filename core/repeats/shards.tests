// A test doesn't work out what only proofs read.
fn any_ask() -> ProofOnly<Ask> {
  proof_only(Ask { track: Track { base: 0, bytes: [], size: 0 }, start: 0, offsets: Bits.empty(0) })
}

fn any_lookup(layout: Layout) -> ProofOnly<Lookup> {
  proof_only(Lookup { layout, track: Track { base: 0, bytes: [], size: 0 }, asked: [] })
}

test "each hash is linked to its first occurrence" (numbers: List<u8>) {
  region_size = 7
  hashes = numbers.map(number => field.reduce(u64(number % 32)))
  layout = Layout.new(each(hashes.size, 1 << 33, 1 << 56), region_size, each(0, 3 * shard_size))
  regions = hashes.chunks(region_size).list()
  sources = layout.find_sources(
    regions.map(region => { some(layout.deal(region, Bits.full(region.size), any_ask())) }),
    any_lookup(layout),
  )

  for number, region in regions {
    links = sources.links(number, region_size, any_lookup(layout))
    var count = 0
    for offset, hash in region {
      source = hashes.find(hash) else panic("it's one of them")
      if source == number * region_size + offset { continue }
      expect links.get(count) == Link { offset, source }
      count += 1
    }

    expect links.get(count) is none
  }
}
