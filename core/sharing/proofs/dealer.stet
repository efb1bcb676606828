// Why equal windows meet in a shard, and why the windows that are dealt stand for all the others.

part of dealer

// Whether these are the needed windows of the sector with this number.
spec fn is_sector(blocks: Blocks, sector_blocks: Int, sector: Int, offsets: Bits) -> Bool {
  low = sector * sector_blocks
  offsets.size == (min(low + sector_blocks, blocks.count()) - low) * blocks.width
    and blocks.are_needed(low * blocks.width, offsets)
}

// The track is of the document that has the position `first`.
proof fn hash_is_right(dealer: Dealer, track: Track, first: Int, at: Int, hash: Residue) {
  spec (blocks, document) = (dealer.blocks, dealer.blocks.document(first))

  require blocks.has(at),
    blocks.document(at) == document,
    0 <= document < blocks.corpus.documents.size
  require track.base == dealer.hasher.base, track.size == blocks.corpus.min_size
  require track.bytes == blocks.corpus.documents[document], track.has(blocks.offset(at), hash)

  claim hash == dealer.hash_at(at)
}

pub proof fn equal_windows_meet(dealer: Dealer, at: Int, other: Int) {
  require dealer.blocks.window(at) == dealer.blocks.window(other)

  claim dealer.hash_at(at) == dealer.hash_at(other)
}

// The sector that has a window's position.
pub spec fn Dealer.sector_at(self, at: Int) -> Int {
  opaque
  at / @blocks.width / @sector_blocks
}

// A window's sector deals it, or else equal ones on both sides of it in its block.
pub proof fn is_dealt_around(dealer: Dealer, at: Int) {
  spec (blocks, sector) = (dealer.blocks, dealer.sector_at(at))

  require blocks.has(at)

  claim any low in 0..at + 1 { dealer.deals(sector, low) and blocks.are_alike(low, at) }
  claim any high in at..dealer.end() { dealer.deals(sector, high) and blocks.are_alike(high, at) }

  (block, first) = (at / blocks.width, sector * dealer.sector_blocks)
  offsets = dealer.dealt[sector]
  last = min(first + dealer.sector_blocks, blocks.count())
  prove dealer.start(sector) == first * blocks.width
    and dealer.start(sector) + offsets.size == last * blocks.width
  prove 0 <= first * blocks.width <= at < last * blocks.width <= dealer.end()
}
