// Finds the windows that have a twin, which is an equal window in another group.
//
// Every window is hashed and dealt to a shard, which guesses a twin for it by its tag. A window
// with no guess has no twin. Reading all the others would be slow, so a sector only confirms the
// first and last guess in each block. If one was a collision, the windows that it leaves in doubt
// are looked up by their bytes.
//
// Either way, a window gets the first of its twins, so the answer is the same under every hasher.
//
// Entries for all the windows would take too much memory. So each pass hashes the documents again,
// and only deals to as many shards as there's room for.

import parallel
import ./blocks { Blocks, Twins }
import ./classes { Classes }
import ./dealer { Dealer, Entry, Hands }
import ./ends { Ends }
import ./hasher { Hasher }

// Smaller sectors aren't worth a core.
const usual_sector_size = 1 << 16

// A table of this many tags fits in a core's cache.
const usual_shard_size = 30_000

// An entry and its guess take 16 bytes, and the allocator adds about a quarter. So a pass takes
// under three times the documents' size.
const bytes_per_entry = 7

// So few entries aren't worth another pass.
const least_room = 1 << 18

// Returns the first and last window of each block that has a twin, in order.
pub fn find(hasher: Hasher, blocks: Blocks) -> List<Twins> {
  room = blocks.corpus.documents.sum(bytes => bytes.size) / bytes_per_entry + least_room
  find_with(Dealer.new(hasher, blocks, usual_sector_size, usual_shard_size), room)
}

fn find_with(dealer: Dealer, room: Size) -> List<Twins> {
  var ends = List.filled_by(dealer.sector_count(), sector => {
    Ends.new(dealer.first_block(sector), dealer.first_block(sector + 1), dealer.blocks.width)
  })

  tallies = parallel.filled_by(ends.size, sector => dealer.tally(sector))
  var low: Size = 0
  while low < dealer.shard_count {
    high = end_of_pass(tallies, low, dealer.shard_count, room)
    hands = parallel.filled_by(ends.size, sector => dealer.deal(sector, low, high, tallies[sector]))
    guesses = parallel.filled_by(high - low, shard => guess(dealer, hands, shard))
    pass = Pass { dealer, hands, guesses }
    ends.parallel_each((sector, edit own) => pass.settle(sector, edit own))
    low = high
  }

  ends.flat_map(own => own.list())
}

// A pass takes the shards from `low` on whose entries there's room for, and at least one.
fn end_of_pass(tallies: [List<Size>], low: Size, shard_count: Size, room: Size) -> Size {
  var total = 0
  for shard in low..shard_count {
    total += tallies.sum(tally => tally[shard])
    if total > room and shard > low { return shard }
  }

  shard_count
}

// For each sector's entries in a shard, the first window of another group that has the same tag.
type Guesses = List<List<Size?>>

fn guess(dealer: Dealer, hands: [Hands], shard: Size) -> Guesses {
  // In a loop of their own, many of these can wait for memory together.
  groups = List.filled_by(hands.size, sector => {
    start = dealer.start_of(sector)
    hands[sector][shard].map(entry => dealer.blocks.group_at(start + entry.offset))
  })

  var classes = Classes<u32>.new(min(groups.sum(own => own.size), 2 * usual_shard_size))
  for sector in 0..hands.size {
    (start, hand, own) = (dealer.start_of(sector), hands[sector][shard][..], groups[sector][..])
    for i, entry in hand { classes.add(entry.tag, start + entry.offset, own[i]) }
  }

  // A crowded shard's groups are large, so they're freed as they're used.
  var guesses = Guesses()
  for sector, own in take groups {
    hand = hands[sector][shard][..]
    guesses.push(List.filled_by(hand.size, i => classes.outside(hand[i].tag, own[i])))
  }

  guesses
}

// What each sector dealt, and what each shard made of it. A pass numbers its own shards from 0.
type Pass { dealer: read Dealer, hands: [Hands], guesses: [Guesses] }

// Widens a sector's ends until they surround each of its entries that has a twin.
fn Pass.settle(self, sector: Size, edit ends: Ends) {
  start = @dealer.start_of(sector)
  var guessed = copy ends
  for shard in 0..@guesses.size {
    hand = @hands[sector][shard]
    for i, other in @guesses[shard][sector] {
      if other is some(at) {
        guessed.widen(Twins { at: start + hand[i].offset, other: at })
      }
    }
  }

  var is_sure = true
  for pair in guessed.list() {
    if ends.surround(pair.at) { continue }
    if @dealer.blocks.confirm(pair) { ends.widen(pair) } else { is_sure = false }
  }

  if is_sure { return }
  for shard in 0..@guesses.size { @settle_doubts(sector, shard, edit ends) }
}

// Only a collision leaves an entry that has a guess outside the ends.
fn Pass.settle_doubts(self, sector: Size, shard: Size, edit ends: Ends) {
  (start, blocks) = (@dealer.start_of(sector), @dealer.blocks)
  var doubts = List<Entry>()
  for i, entry in @hands[sector][shard] {
    if @guesses[shard][sector][i] is not none and not ends.surround(start + entry.offset) {
      doubts.push(entry)
    }
  }

  if doubts.is_empty() { return }
  classes = @classes_by_bytes(shard, Set.of(doubts.map(entry => entry.tag)))
  for entry in doubts {
    at = start + entry.offset
    if classes.outside(blocks.window_at(at), blocks.group_at(at)) is some(other) {
      ends.widen(Twins { at, other })
    }
  }
}

// Sorts those of a shard's windows that have one of these tags.
fn Pass.classes_by_bytes(self, shard: Size, tags: Set<u32>) -> Classes<[u8]> {
  var classes = Classes<[u8]>.new(tags.size)
  for sector, own in @hands {
    for entry in own[shard] {
      if not tags.has(entry.tag) { continue }
      at = @dealer.start_of(sector) + entry.offset
      classes.add(@dealer.blocks.window_at(at), at, @dealer.blocks.group_at(at))
    }
  }

  classes
}
