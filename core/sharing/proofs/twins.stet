// Why every window that has a twin ends up between the ends of its block.
//
// Twins are dealt to the same shard with the same tag, which makes them a match. A match always
// gets a guess, and then either the guessed ends are confirmed, or its bytes are looked up.

part of twins

// The position of a sector's entry.
spec fn place(dealer: Dealer, sector: Int, entry: Entry) -> Int {
  dealer.start(sector) + entry.offset
}

spec fn hand_of(hands: [Hands], sector: Int, shard: Int) -> [Entry] {
  if 0 <= sector < hands.size and 0 <= shard < hands[sector].size {
    hands[sector][shard]
  } else {
    []
  }
}

// Whether a shard has a twin of this entry, with the same tag.
spec fn is_matched(dealer: Dealer, hands: [Hands], shard: Int, sector: Int, entry: Entry) -> Bool {
  opaque
  any other in 0..hands.size {
    any twin in hand_of(hands, other, shard) {
      twin.tag == entry.tag
        and dealer.blocks.are_twins(place(dealer, sector, entry), place(dealer, other, twin))
    }
  }
}

// Whether the classes would give each of these entries, or another, to any other group.
spec fn has_tags(classes: Classes<u32>, dealer: Dealer, sector: Int, hand: [Entry]) -> Bool {
  every entry in hand {
    every group: Int {
      group == dealer.blocks.group(place(dealer, sector, entry))
        or classes.outside(entry.tag, group) is not none
    }
  }
}

// The same for classes by bytes, of the entries that have these tags.
spec fn has_windows(
  classes: Classes<[u8]>,
  dealer: Dealer,
  sector: Int,
  hand: [Entry],
  tags: Set<u32>,
) -> Bool {
  every entry in hand {
    every group: Int {
      at = place(dealer, sector, entry)
      not tags.has(entry.tag)
        or group == dealer.blocks.group(at)
        or classes.outside(dealer.blocks.window(at), group) is not none
    }
  }
}

// Whether all that the classes give a window are its twins.
spec fn gives_twins(classes: Classes<[u8]>, blocks: Blocks) -> Bool {
  every at: Size {
    if blocks.has(at) and classes.outside(blocks.window(at), blocks.group(at)) is some(other) {
      blocks.are_twins(at, other)
    }
  }
}

// Whether each of a sector's matches in a shard has a guess.
spec fn are_guesses_for(
  guesses: [Size?],
  dealer: Dealer,
  hands: [Hands],
  shard: Int,
  sector: Int,
) -> Bool {
  guesses.size == hand_of(hands, sector, shard).size
    and every i, entry in hand_of(hands, sector, shard) {
      if is_matched(dealer, hands, shard, sector, entry) { guesses[i] is not none }
    }
}

spec fn are_guesses(guesses: Guesses, dealer: Dealer, hands: [Hands], shard: Int) -> Bool {
  guesses.size == hands.size
    and every sector, own in guesses { are_guesses_for(own, dealer, hands, shard, sector) }
}

proof fn matches_are_guessed(
  classes: Classes<u32>,
  dealer: Dealer,
  hands: [Hands],
  shard: Int,
  sector: Int,
  guesses: [Size?],
) {
  spec hand = hand_of(hands, sector, shard)

  require every k in 0..hands.size { has_tags(classes, dealer, k, hand_of(hands, k, shard)) }
  require guesses.size == hand.size
  require every i, entry in hand {
    guesses[i] == classes.outside(entry.tag, dealer.blocks.group(place(dealer, sector, entry)))
  }

  claim are_guesses_for(guesses, dealer, hands, shard, sector)
}

proof fn match_is_found(
  classes: Classes<[u8]>,
  dealer: Dealer,
  hands: [Hands],
  shard: Int,
  sector: Int,
  entry: Entry,
  tags: Set<u32>,
) {
  spec at = place(dealer, sector, entry)

  require every k in 0..hands.size {
    has_windows(classes, dealer, k, hand_of(hands, k, shard), tags)
  }

  require tags.has(entry.tag)

  claim if is_matched(dealer, hands, shard, sector, entry) {
    classes.outside(dealer.blocks.window(at), dealer.blocks.group(at)) is not none
  }
}

spec fn Pass.is_valid(self) -> Bool {
  (every own in @hands { own.size == @guesses.size })
    and every shard, guesses in @guesses { are_guesses(guesses, @dealer, @hands, shard) }
}

// Whether these are a later state of some ends, and any new ones are real twins.
spec fn adds_twins(blocks: Blocks, before: Ends, after: Ends) -> Bool {
  after.widens(before) and every pair: Twins {
    if after.has(pair) { before.has(pair) or blocks.are_twins(pair.at, pair.other) }
  }
}

spec fn Pass.surrounds_matches(self, sector: Int, shard: Int, own: Ends) -> Bool {
  @surrounds_some(sector, shard, hand_of(@hands, sector, shard), own)
}

// The same, of just these entries.
spec fn Pass.surrounds_some(self, sector: Int, shard: Int, entries: [Entry], own: Ends) -> Bool {
  every entry in entries {
    if is_matched(@dealer, @hands, shard, sector, entry) {
      own.surrounds(place(@dealer, sector, entry))
    }
  }
}

spec fn Pass.has_settled(self, sector: Int, before: Ends, after: Ends) -> Bool {
  adds_twins(@dealer.blocks, before, after)
    and every shard in 0..@guesses.size { @surrounds_matches(sector, shard, after) }
}

// Ends that surround the guessed ones surround all that those do.
proof fn sure_guesses_settle(pass: Pass, sector: Int, guessed: Ends, pairs: [Twins], own: Ends) {
  require every shard in 0..pass.guesses.size { pass.surrounds_matches(sector, shard, guessed) }
  require every at: Size {
    if guessed.surrounds(at) { is_between(pairs, own.width, at) }
  }

  require every pair in pairs { own.surrounds(pair.at) }

  claim every shard in 0..pass.guesses.size { pass.surrounds_matches(sector, shard, own) }
}

// Whether a window has a twin that some sector deals.
spec fn has_dealt_twin(dealer: Dealer, at: Int) -> Bool {
  opaque
  any sector in 0..dealer.sector_count() {
    any other in 0..dealer.end() {
      dealer.deals(sector, other) and dealer.blocks.are_twins(at, other)
    }
  }
}

// Whether a sector's ends are real twins, and surround all that it deals to the shards below `low`
// that have one.
spec fn is_settled(dealer: Dealer, sector: Int, own: Ends, low: Int) -> Bool {
  own.width == dealer.blocks.width
    and (every pair: Twins {
      if own.has(pair) { dealer.blocks.are_twins(pair.at, pair.other) }
    })
    and every at in 0..dealer.end() {
      if dealer.deals(sector, at) and dealer.shard_at(at) < low and has_dealt_twin(dealer, at) {
        own.surrounds(at)
      }
    }
}

spec fn follow_each_other(sectors: [Ends]) -> Bool {
  every j in 0..sectors.size {
    every i in 0..j {
      sectors[i].high() <= sectors[j].low and sectors[i].width == sectors[j].width
    }
  }
}

spec fn are_settled(dealer: Dealer, sectors: [Ends], low: Int) -> Bool {
  sectors.size == dealer.sector_count()
    and follow_each_other(sectors)
    and every sector, own in sectors { is_settled(dealer, sector, own, low) }
}

spec fn Pass.has_all(self, low: Int, high: Int) -> Bool {
  @hands.size == @dealer.sector_count()
    and @guesses.size == high - low
    and every sector, own in @hands {
      own.size == high - low and @dealer.has_dealt(sector, low, own, @dealer.end())
    }
}

proof fn twins_are_matched(pass: Pass, low: Int, high: Int, sector: Int, at: Int, own: Ends) {
  spec shard = pass.dealer.shard_at(at) - low

  require pass.has_all(low, high), 0 <= shard < high - low, 0 <= at < pass.dealer.end()
  require pass.dealer.deals(sector, at), has_dealt_twin(pass.dealer, at)
  require pass.surrounds_matches(sector, shard, own)

  claim own.surrounds(at)

  prove pass.dealer.has_entry(sector, low, pass.hands[sector], at)
  prove every k in 0..pass.hands.size {
    every other in 0..pass.dealer.end() {
      if pass.dealer.deals(k, other) and pass.dealer.blocks.are_twins(at, other) {
        own.surrounds(at)
      }
    }
  } by {
    equal_windows_meet(pass.dealer, at, other)
    prove pass.dealer.has_entry(k, low, pass.hands[k], other)
    prove every entry in hand_of(pass.hands, sector, shard) {
      if pass.dealer.is_entry(sector, at, entry) {
        is_matched(pass.dealer, pass.hands, shard, sector, entry)
      }
    }
  }
}

proof fn pass_settles_its_shards(pass: Pass, low: Int, high: Int, before: [Ends], after: [Ends]) {
  require pass.has_all(low, high), are_settled(pass.dealer, before, low), after.size == before.size
  require every sector, own in after { pass.has_settled(sector, before[sector], own) }

  claim are_settled(pass.dealer, after, high)

  prove every sector, own in after {
    every at in 0..pass.dealer.end() {
      if pass.dealer.deals(sector, at)
          and low <= pass.dealer.shard_at(at) < high
          and has_dealt_twin(pass.dealer, at) {
        own.surrounds(at)
      }
    }
  } by {
    twins_are_matched(pass, low, high, sector, at, own)
  }
}

// Whether these are the sectors' ends, in order.
spec fn has_gathered(found: [Twins], sectors: [Ends]) -> Bool {
  are_in_order(found)
    and (every pair in found {
      any own in sectors { own.has(pair) and pair.at / own.width < own.high() }
    })
    and every own in sectors {
      every at: Size {
        if own.surrounds(at) { is_between(found, own.width, at) }
      }
    }
}

proof fn gather_one(sectors: [Ends], done: Int, before: [Twins], more: [Twins]) {
  require follow_each_other(sectors), 0 <= done < sectors.size

  spec own = sectors[done]

  require has_gathered(before, sectors[..done]), are_in_order(more)
  require every pair in more {
    own.has(pair) and own.low <= pair.at / own.width < own.high()
  }

  require every at: Size {
    if own.surrounds(at) { is_between(more, own.width, at) }
  }

  claim has_gathered(before + more, sectors[..done + 1])

  prove every pair in before { pair.at / own.width < own.low }
}

proof fn one_is_between(dealer: Dealer, sectors: [Ends], low: Int, found: [Twins], pair: Twins) {
  spec blocks = dealer.blocks

  require are_settled(dealer, sectors, low), low >= dealer.shard_count, has_gathered(found, sectors)
  require blocks.are_twins(pair.at, pair.other)

  claim is_between(found, blocks.width, pair.at)

  is_dealt_around(dealer, pair.at)
  is_dealt_around(dealer, pair.other)
  sector = dealer.sector_at(pair.at)
  prove every at in 0..dealer.end() {
    if dealer.deals(sector, at) and blocks.are_alike(at, pair.at) {
      is_between(found, blocks.width, at)
    }
  } by {
    share_a_block(blocks, at, pair.at)
    prove every other in 0..dealer.end() {
      if dealer.deals(dealer.sector_at(pair.other), other) and blocks.are_alike(other, pair.other) {
        has_dealt_twin(dealer, at)
      }
    } by {
      share_a_block(blocks, other, pair.other)
    }

    prove has_dealt_twin(dealer, at) and sectors[sector].surrounds(at)
  }
}

proof fn nothing_is_missed(dealer: Dealer, sectors: [Ends], low: Int, found: [Twins]) {
  require are_settled(dealer, sectors, low), low >= dealer.shard_count, has_gathered(found, sectors)

  claim are_enough(found, dealer.blocks)

  prove every pair: Twins {
    if dealer.blocks.are_twins(pair.at, pair.other) {
      is_between(found, dealer.blocks.width, pair.at)
    }
  } by {
    one_is_between(dealer, sectors, low, found, pair)
  }
}
