// Finds passages that occur more than once in a buffer.
//
// A repeat of at least min_size bytes begins with a window of that size which occurred earlier. A
// table of every window would be dozens of times the buffer's size, so this works in two stages.
//
// 1. The buffer is cut into blocks of at most half that size, so that each window holds a whole
//    one, and a pass finds where each block first occurs. A window that holds a new block is new.
//    For the others, the bytes around a block's first occurrence usually show the whole repeat.
// 2. The windows that are still in doubt are looked for themselves, a limited number in each pass.

import ./field { Residue }
import ./hasher { Hasher }
import ./table { Table }
import ./window { Window, batch_size }

// The `size` bytes at `second` are a copy of the earlier ones at `first`. The two may overlap, as
// they do in a run of one byte.
pub data Repeat { first: Size, second: Size, size: Size }

// Whether the bytes have both copies, and they can't be made longer at the end.
pub spec fn Repeat.is_real(self, bytes: [u8], min_size: Size) -> Bool {
  @first < @second
    and @size >= min_size
    and @second + @size <= bytes.size
    and bytes[@first..@first + @size] == bytes[@second..@second + @size]
    and (@second + @size == bytes.size or bytes[@first + @size] != bytes[@second + @size])
}

// A pass looks for at most one window for this many bytes of the buffer, which bounds its memory.
const bytes_per_window = 8

// The package's function of this name says what it returns.
pub fn find_repeats(hasher: Hasher, bytes: [u8], min_size: Size) -> List<Repeat> {
  require min_size >= 1

  claim every repeat in result { repeat.is_real(bytes, min_size) }

  var finder = Finder.new(hasher, bytes, min_size)
  while not finder.doubts.is_empty() { finder.settle_some_doubts() }

  var repeats = take finder.found, reached = 0
  repeats.sort_by_int(repeat => repeat.second)
  repeats.retain(repeat => {
    end = repeat.second + repeat.size
    reaches_further = end > reached
    reached = max(reached, end)
    reaches_further
  })

  repeats
}

// The package's function of this name says what it returns.
pub fn longest_repeat(hasher: Hasher, bytes: [u8], min_size: Size) -> Repeat? {
  require min_size >= 1

  claim if result is some(repeat) { repeat.is_real(bytes, min_size) }

  // Only the sizes from low to high could still improve on the best.
  var best: Repeat? = none, low = min_size, high = bytes.size - 1

  // Long repeats are much cheaper to look for than short ones, so don't start with the shortest.
  var size = max(low, min(high, 64))
  while low <= high {
    invariant min_size <= low and (low > high or low <= size <= high)
    decreases high - low

    was_lowest = size == low
    if some_repeat(hasher, bytes, size) is some(repeat) {
      best = repeat
      low = repeat.size + 1
    } else {
      high = size - 1
    }

    // What was found is often the longest already, and trying one byte more shows that. Every other
    // try doubles or bisects instead, so that their number stays logarithmic.
    middle = (low + high) / 2
    size = if best is none { middle } else if was_lowest { min(2 * low, middle) } else { low }
  }

  best
}

// Returns a repeat of at least min_size bytes, if there is one, in as few passes as it can.
fn some_repeat(hasher: Hasher, bytes: [u8], min_size: Size) -> Repeat? {
  require min_size >= 1

  claim if result is some(repeat) { repeat.is_real(bytes, min_size) }

  var finder = Finder.new(hasher, bytes, min_size)
  while finder.found.is_empty() and not finder.doubts.is_empty() { finder.settle_some_doubts() }
  finder.found.max_by(repeat => repeat.size)
}

// The windows that start from `start` up to but not including `end`.
type Span { start: Size, end: Size }

type Finder {
  hasher: read Hasher,
  bytes: [u8],
  min_size: Size,
  found: List<Repeat> = [],
  latest: Map<Size, Size> = Map(),  // From a window's first occurrence to its latest recorded copy
  doubts: Deque<Span> = Deque(),  // The windows that may be repeats and aren't settled, in order
  settled: Size = 0,  // The second stage has dealt with the windows that start before this.
}
  claim every repeat in @found { repeat.is_real(@bytes, @min_size) }

// Runs the first stage.
fn Finder.new(hasher: Hasher, bytes: [u8], min_size: Size) -> Finder {
  require min_size >= 1

  claim result.bytes == bytes and result.min_size == min_size

  var finder = Finder { hasher, bytes, min_size }
  if min_size >= bytes.size { return finder }

  // Smaller blocks leave fewer windows in doubt, but there are more of them to store and follow.
  block_size = max(min((min_size + 1) / 2, 128), min_size / 16)
  if block_size >= bytes_per_window {
    finder.follow_blocks(block_size)
  } else {
    finder.doubt(0, bytes.size - min_size + 1)
  }

  finder
}

fn Finder.follow_blocks(edit self, block_size: Size) {
  require block_size >= 1

  blocks = List<Size>.filled_by(@bytes.size / block_size, number => number * block_size)
  sources = likely_first_occurrences(@hasher, @bytes, block_size, blocks)
  blocks_held = (@min_size - block_size + 1) / block_size  // Every window holds at least this many.
  window_count = @bytes.size - @min_size + 1
  var covered = 0  // The repeats that were found hold the windows up to here.
  for number, block in blocks {
    // These are the windows in which this is the first whole block.
    low = max(block - block_size + 1, covered)
    high = min(block + 1, window_count)
    if low >= high { continue }
    if any held in number..number + blocks_held { sources[held] == blocks[held] } { continue }

    distance = block - sources[number]
    var start = block
    while start > max(low, distance) and @bytes[start - 1] == @bytes[start - 1 - distance] {
      start -= 1
    }

    if confirm(@bytes, start - distance, start, @min_size) is some(repeat) {
      covered = @record(repeat)
      @doubt(low, start)
      @doubt(covered, high)
    } else {
      @doubt(low, high)
    }
  }
}

// Keeps a repeat, and returns the first window after it that it doesn't hold.
//
// A more recent copy is taken instead if it goes on for longer. Otherwise a long run of zeros would
// be reported in pieces, each the size of the buffer's first such run.
fn Finder.record(edit self, repeat: Repeat) -> Size {
  proved require repeat.is_real(@bytes, @min_size)

  var best = repeat
  edit latest = @latest.get_or_insert(repeat.first, repeat.second)
  if latest < repeat.second {
    best = confirm(@bytes, latest, repeat.second, repeat.size + 1) else repeat
  }

  latest = repeat.second
  @found.push(best)
  best.second + best.size - @min_size + 1
}

fn Finder.doubt(edit self, start: Size, end: Size) {
  if start < end { @doubts.push_back(Span { start, end }) }
}

// Runs one pass of the second stage.
fn Finder.settle_some_doubts(edit self) {
  starts = @take_doubts(@bytes.size / bytes_per_window + 1)
  for i, source in likely_first_occurrences(@hasher, @bytes, @min_size, starts) {
    start = starts[i]
    if start < @settled or source == start { continue }
    if repeat_at(@bytes, source, start, @min_size) is some(repeat) { @settled = @record(repeat) }
  }
}

// Removes the first windows that are in doubt, up to a limit, and returns where they start.
fn Finder.take_doubts(edit self, limit: Size) -> List<Size> {
  var starts = List<Size>()
  while starts.size < limit and @doubts.pop_front() is some(span) {
    low = max(span.start, @settled)
    high = min(span.end, low + limit - starts.size)
    for start in low..high { starts.push(start) }
    if high < span.end { @doubts.push_front(Span { start: high, end: span.end }) }
  }

  starts
}

// Returns the repeat that begins at `start`, if any does, given an earlier window with its hash.
fn repeat_at(bytes: [u8], source: Size, start: Size, min_size: Size) -> Repeat? {
  if confirm(bytes, source, start, min_size) is some(repeat) { return repeat }

  // The hashes collided, and only the bytes can say whether there's a real copy.
  first = try bytes[..start + min_size - 1].find_bytes(bytes[start..start + min_size])
  confirm(bytes, first, start, min_size)
}

// Reads the bytes at two positions, and returns all that they share, if that's enough.
fn confirm(bytes: [u8], first: Size, second: Size, min_size: Size) -> Repeat? {
  require first < second <= bytes.size

  claim if result is some(repeat) { repeat.is_real(bytes, min_size) }

  size = bytes[first..].common_prefix(bytes[second..]).size
  if size >= min_size { Repeat { first, second, size } } else { none }
}

// For each of these windows, which are in order, returns where the first one with its hash starts.
// That's its first occurrence, or somewhere earlier if hashes collide.
fn likely_first_occurrences(hasher: Hasher, bytes: [u8], size: Size, starts: [Size]) -> List<Size> {
  last = starts.last() else return []
  var window = Window.new(hasher, bytes, size), firsts = Table.new(starts.size)
  wanted = starts.map(start => window.hash_at(start))
  for i, hash in wanted {
    if wanted.get(i + look_ahead) is some(later) { firsts.prefetch(later) }
    _ = firsts.get_or_insert(hash, starts[i])
  }

  var hashes = List<Residue>.filled(batch_size, 0), positions = List.filled(batch_size, u16(0))
  for batch_start in 0..last by batch_size {
    count = min(batch_size, last - batch_start)
    window.fill(batch_start, edit hashes[..count])
    kept = firsts.screen(hashes[..count], edit positions)
    for i in positions[..kept] {
      if edit firsts.get(hashes[i]) is some(first) { first = min(first, batch_start + i) }
    }
  }

  List.filled_by(wanted.size, i => {
    if wanted.get(i + look_ahead) is some(later) { firsts.prefetch(later) }
    firsts.get(wanted[i]) else panic("every wanted hash was put in the table")
  })
}

// How many lookups ahead a table's memory is asked for.
const look_ahead = 16
