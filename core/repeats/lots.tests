import random
import /tests/samples { noise }

fn some_anchors(seed: u64, size: Size) -> Bits {
  var rng = random.new(seed), anchors = Bits.empty(size)
  rarity = each(1, 3, 2000)
  for at in 0..size {
    if rng.below(rarity) == 0 { anchors.add(at) }
  }

  anchors
}

test "thinning keeps as many anchors as fit, and the same ones in each copy" (seed: u64) {
  (drawer, room) = (Drawer.new(each(20, 300)), 500)
  bytes = noise(seed, 3000).repeat(2)
  anchors = some_anchors(seed, 2500)
  tally = drawer.tally(bytes, 7, anchors)
  expect tally.sum() == anchors.count()

  lots = Lots.choose([tally], room)
  (first, second) = (drawer.thin(bytes, 7, anchors, lots), drawer.thin(bytes, 3007, anchors, lots))
  expect min(anchors.count(), room - 50) <= first.count() <= room
  for at in 0..anchors.size {
    expect first.has(at) == second.has(at) and (anchors.has(at) or not first.has(at))
  }
}

test "a lot that doesn't fit is only kept if no other was drawn" {
  var tally: Tally = [0; lot_count]
  tally[9] = 1000
  expect Lots.choose([tally], 100).is_kept[9]
  tally[200] = 1
  lots = Lots.choose([tally, tally], 100)
  expect lots.is_kept[200] and not lots.is_kept[9]
}
