// Finds the windows that have a twin, which is an equal window in another group.

import ./blocks { Blocks, Twins }
import ./classes { Classes }
import ./ends { Ends }
import ./hasher { Hasher }

// Returns the first and last window of each block that has a twin, in order, each with its first
// one.
pub fn find(_hasher: Hasher, blocks: Blocks) -> List<Twins> {
  var classes = Classes<[u8]>.new(), ends = Ends.new(0, blocks.width, blocks.count())
  for at in 0..blocks.count() * blocks.width {
    if blocks.windows_from(at) > 0 { classes.add(blocks.window_at(at), at, blocks.group_at(at)) }
  }

  for at in 0..blocks.count() * blocks.width {
    if blocks.windows_from(at) == 0 { continue }
    if classes.outside(blocks.window_at(at), blocks.group_at(at)) is some(other) {
      ends.widen(Twins { at, other })
    }
  }

  ends.list()
}
