// Finds the windows that have a twin, which is an equal window in another group.
//
// Every window is hashed and dealt to a shard, which guesses a twin for it by its tag. A window
// with no guess has no twin. Reading all the others would be slow, so a sector only confirms the
// first and last guess in each block. If one was a collision, collisions.stet recovers from that.
//
// Either way, a window gets the first of its twins, so the answer is the same under every hasher.
//
// Entries for all the windows would take too much memory. So each pass hashes the documents again,
// and only deals to as many shards as there's room for.

part collisions, proofs/twins

import parallel
import ../hasher { Hasher }
import ./blocks { Blocks, Twins, share_a_block }
import ./classes { Classes }
import ./dealer { Dealer, Entry, Hands, equal_windows_meet, is_dealt_around }
import ./ends { Ends, are_in_order, is_between }

// Smaller sectors aren't worth a core.
const usual_sector_size = 1 << 16

// A table of this many tags fits in a core's cache.
const usual_shard_size = 30_000

// An entry and its guess take 16 bytes, and the allocator adds about a quarter. So a pass takes
// under three times the documents' size.
const bytes_per_entry = 7

// So few entries aren't worth another pass.
const least_room = 1 << 18

// Whether these are real twins, in order, and any window that has a twin is between two of them.
pub spec fn are_enough(found: [Twins], blocks: Blocks) -> Bool {
  are_in_order(found)
    and (every pair in found { blocks.are_twins(pair.at, pair.other) })
    and every pair: Twins {
      if blocks.are_twins(pair.at, pair.other) { is_between(found, blocks.width, pair.at) }
    }
}

// Returns the first and last window of each block that has a twin, in order.
pub fn find(hasher: Hasher, blocks: Blocks) -> List<Twins> {
  claim are_enough(result, blocks)

  room = blocks.corpus.documents.sum(bytes => bytes.size) / bytes_per_entry + least_room
  find_with(Dealer.new(hasher, blocks, usual_sector_size, usual_shard_size), room)
}

fn find_with(dealer: Dealer, room: Size) -> List<Twins> {
  claim are_enough(result, dealer.blocks)

  var sectors = List.filled_by(dealer.sector_count(), sector => {
    Ends.new(dealer.first_block(sector), dealer.first_block(sector + 1), dealer.blocks.width)
  })

  tallies = parallel.filled_by(sectors.size, sector => dealer.tally(sector))
  var low: Size = 0
  while low < dealer.shard_count {
    // Each window that's dealt to an earlier shard, and has a twin, is between its block's ends.
    invariant are_settled(dealer, sectors, low)

    high = end_of_pass(tallies, low, dealer.shard_count, room)
    run_pass(dealer, tallies, low, high, edit sectors)
    low = high
  }

  found = gather(sectors)
  proof nothing_is_missed(dealer, sectors, low, found)
  found
}

// A pass takes the shards from `low` on whose entries there's room for, and at least one.
fn end_of_pass(tallies: [List<Size>], low: Size, shard_count: Size, room: Size) -> Size {
  claim if low < shard_count { low < result <= shard_count }

  var total = 0
  for shard in low..shard_count {
    total += tallies.sum(tally => tally[shard])
    if total > room and shard > low { return shard }
  }

  shard_count
}

fn run_pass(dealer: Dealer, tallies: [List<Size>], low: Size, high: Size, edit sectors: [Ends]) {
  proved require are_settled(dealer, sectors, low)

  claim are_settled(dealer, sectors, high)

  hands =
    parallel.filled_by(sectors.size, sector => dealer.deal(sector, low, high, tallies[sector]))
  guesses = parallel.filled_by(high - low, shard => guess_twins(dealer, hands, shard))
  pass = Pass { dealer, hands, guesses }
  sectors.parallel_each((sector, edit own) => {
    invariant every k in 0..sector { pass.has_settled(k, (old sectors)[k], sectors[k]) }

    pass.settle(sector, edit own)
  })

  proof pass_settles_its_shards(pass, low, high, old sectors, sectors)
}

fn gather(sectors: [Ends]) -> List<Twins> {
  proved require follow_each_other(sectors)

  claim has_gathered(result, sectors)

  var found = List<Twins>()
  for done, own in sectors {
    spec before = found
    more = own.list()
    found.extend(more)
    proof gather_one(sectors, done, before, more)
  }

  found
}

// For each sector's entries in a shard, the first window of another group that has the same tag.
type Guesses = List<List<Size?>>

fn guess_twins(dealer: Dealer, hands: [Hands], shard: Size) -> Guesses {
  claim are_guesses(result, dealer, hands, shard)

  // In a loop of their own, many of these can wait for memory together.
  groups = List.filled_by(hands.size, sector => groups_of(dealer, sector, hands[sector][shard]))

  var classes = Classes<u32>.new(min(groups.sum(own => own.size), 2 * usual_shard_size))
  for sector in 0..hands.size {
    (start, hand, own) = (dealer.start_of(sector), hands[sector][shard][..], groups[sector][..])
    for i, entry in hand {
      invariant has_tags(classes, dealer, sector, hand[..i])

      classes.add(entry.tag, start + entry.offset, own[i])
    }
  }

  // A crowded shard's groups are large, so they're freed as they're used.
  var guesses = Guesses()
  for sector, own in take groups {
    hand = hands[sector][shard][..]
    guesses.push(List.filled_by(hand.size, i => classes.outside(hand[i].tag, own[i])))
    proof matches_are_guessed(classes, dealer, hands, shard, sector, guesses[sector])
  }

  guesses
}

inline fn groups_of(dealer: Dealer, sector: Size, hand: [Entry]) -> List<Int> {
  claim result.size == hand.size
  claim every i, entry in hand {
    result[i] == dealer.blocks.group(place(dealer, sector, entry))
  }

  start = dealer.start_of(sector)
  hand.map(entry => dealer.blocks.group_at(start + entry.offset))
}

// What each sector dealt, and what each shard made of it. A pass numbers its own shards from 0.
type Pass { dealer: read Dealer, hands: [Hands], guesses: [Guesses] }

// Widens a sector's ends until they surround each of its entries that has a twin.
fn Pass.settle(self, sector: Size, edit own: Ends) {
  proved require @is_valid() and sector < @hands.size

  claim @has_settled(sector, old own, own)

  guessed = @guess_ends(sector, own)
  pairs = guessed.list()
  var is_sure = true
  for done, pair in pairs {
    invariant not is_sure or every i in 0..done { own.surrounds(pairs[i].at) }

    if own.check_surrounds(pair.at) { continue }
    if @dealer.blocks.confirm(pair) { own.widen(pair) } else { is_sure = false }
  }

  proof if is_sure { sure_guesses_settle(self, sector, guessed, pairs, own) }
  if not is_sure { @recover(sector, edit own) }
}

// Returns the ends that a sector would have if all of its guesses were right.
fn Pass.guess_ends(self, sector: Size, known: Ends) -> Ends {
  proved require @is_valid() and sector < @hands.size

  claim result.width == known.width
  claim every shard in 0..@guesses.size { @surrounds_matches(sector, shard, result) }

  start = @dealer.start_of(sector)
  var guessed = copy known
  for shard in 0..@guesses.size {
    invariant every k in 0..shard { @surrounds_matches(sector, k, guessed) }

    (hand, others) = (@hands[sector][shard][..], @guesses[shard][sector][..])
    for i, other in others {
      invariant every k in 0..i {
        others[k] is none or guessed.surrounds(start + hand[k].offset)
      }

      if other is some(at) {
        guessed.widen(Twins { at: start + hand[i].offset, other: at })
      }
    }
  }

  guessed
}
