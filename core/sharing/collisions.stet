// Recovers from a collision, which made one of a sector's guessed ends wrong. Any other guess
// that's outside its known ends may then be a real one.
//
// For each shard, the sector confirms more of its guesses, from the outside in. That leaves the
// entries whose own guesses are wrong, though they may have a twin elsewhere in the shard. Only
// those are looked up by their bytes.

part of twins

// Comparing windows stops where they differ, but sorting them reads all of each. So it only pays
// under a weak base, which has more collisions in one hand than this.
const few_collisions = 16

// Widens a sector's ends until they surround each of its entries that has a twin, without trusting
// any guess.
fn Pass.recover(self, sector: Size, edit own: Ends) {
  proved require @is_valid() and sector < @hands.size

  claim @has_settled(sector, old own, own)

  for shard in 0..@guesses.size {
    invariant adds_twins(@dealer.blocks, old own, own)
    invariant every k in 0..shard { @surrounds_matches(sector, k, own) }

    collided = @confirm_guesses(sector, shard, edit own)
    if collided.size <= few_collisions {
      @look_up_by_comparing(sector, shard, collided, edit own)
    } else {
      @look_up_by_sorting(sector, shard, collided, edit own)
    }
  }
}

// An entry that's outside the ends, and the position that was guessed to be its twin.
type Unconfirmed { entry: Entry, other: Size }

// Widens the ends until they surround each of a hand's right guesses, and returns the entries
// whose guesses collided. It reads at most two right ones in each block, however many the block
// has.
fn Pass.confirm_guesses(self, sector: Size, shard: Size, edit own: Ends) -> List<Entry> {
  proved require @is_valid() and sector < @hands.size and shard < @guesses.size

  claim adds_twins(@dealer.blocks, old own, own)
  claim every entry in hand_of(@hands, sector, shard) {
    if is_matched(@dealer, @hands, shard, sector, entry) {
      own.surrounds(place(@dealer, sector, entry)) or result.has(entry)
    }
  }

  (start, hand, blocks) = (@dealer.start_of(sector), @hands[sector][shard][..], @dealer.blocks)
  var unconfirmed = List<Unconfirmed>()
  for i, guessed in @guesses[shard][sector] {
    invariant every k in 0..i {
      @guesses[shard][sector][k] is none
        or own.surrounds(start + hand[k].offset)
        or any guess in unconfirmed { guess.entry == hand[k] }
    }

    if guessed is some(other) and not own.check_surrounds(start + hand[i].offset) {
      unconfirmed.push(Unconfirmed { entry: hand[i], other })
    }
  }

  // Going forward finds each block's first end, and going back its last.
  for guess in unconfirmed {
    pair = Twins { at: start + guess.entry.offset, other: guess.other }
    if own.start_after(pair.at) and blocks.confirm(pair) { own.widen(pair) }
  }

  var collided = List<Entry>()
  for left, guess in reverse unconfirmed {
    invariant every i in left..unconfirmed.size {
      own.surrounds(start + unconfirmed[i].entry.offset) or collided.has(unconfirmed[i].entry)
    }

    pair = Twins { at: start + guess.entry.offset, other: guess.other }
    if own.check_surrounds(pair.at) { continue }
    if blocks.confirm(pair) { own.widen(pair) } else { collided.push(guess.entry) }
  }

  collided
}

// Compares each of the entries with the shard's others that have its tag.
fn Pass.look_up_by_comparing(self, sector: Size, shard: Size, collided: [Entry], edit own: Ends) {
  proved require @is_valid() and sector < @hands.size and shard < @guesses.size

  claim adds_twins(@dealer.blocks, old own, own) and @surrounds_some(sector, shard, collided, own)

  for entry in collided {
    if @first_twin(sector, shard, entry) is some(pair) { own.widen(pair) }
  }
}

fn Pass.first_twin(self, sector: Size, shard: Size, entry: Entry) -> Twins? {
  proved require every own in @hands { shard < own.size }

  claim if result is some(pair) {
    pair.at == place(@dealer, sector, entry) and @dealer.blocks.are_twins(pair.at, pair.other)
  } else {
    not is_matched(@dealer, @hands, shard, sector, entry)
  }

  at = @dealer.start_of(sector) + entry.offset
  for other_sector, own in @hands {
    start = @dealer.start_of(other_sector)
    for other in own[shard] {
      pair = Twins { at, other: start + other.offset }
      if other.tag == entry.tag and @dealer.blocks.confirm(pair) { return pair }
    }
  }

  none
}

// Looks the entries up among the shard's windows, once those are sorted by their bytes.
fn Pass.look_up_by_sorting(self, sector: Size, shard: Size, collided: [Entry], edit own: Ends) {
  proved require @is_valid() and sector < @hands.size and shard < @guesses.size

  claim adds_twins(@dealer.blocks, old own, own) and @surrounds_some(sector, shard, collided, own)

  (start, blocks) = (@dealer.start_of(sector), @dealer.blocks)
  tags = Set.of(collided.map(entry => entry.tag))
  classes = @classes_by_bytes(shard, tags)
  for entry in collided {
    at = start + entry.offset
    proof match_is_found(classes, @dealer, @hands, shard, sector, entry, tags)
    if classes.outside(blocks.window_at(at), blocks.group_at(at)) is some(other) {
      own.widen(Twins { at, other })
    }
  }
}

// Sorts those of a shard's windows that have one of these tags.
fn Pass.classes_by_bytes(self, shard: Size, tags: Set<u32>) -> Classes<[u8]> {
  proved require every own in @hands { shard < own.size }

  claim gives_twins(result, @dealer.blocks)
  claim every sector, own in @hands { has_windows(result, @dealer, sector, own[shard], tags) }

  var classes = Classes<[u8]>.new(tags.size)
  for sector, own in @hands {
    invariant gives_twins(classes, @dealer.blocks)
    invariant every k in 0..sector { has_windows(classes, @dealer, k, @hands[k][shard], tags) }

    for i, entry in own[shard] {
      invariant gives_twins(classes, @dealer.blocks)
      invariant every k in 0..sector { has_windows(classes, @dealer, k, @hands[k][shard], tags) }
      invariant has_windows(classes, @dealer, sector, own[shard][..i], tags)

      if not tags.has(entry.tag) { continue }
      at = @dealer.start_of(sector) + entry.offset
      classes.add(@dealer.blocks.window_at(at), at, @dealer.blocks.group_at(at))
    }
  }

  classes
}
