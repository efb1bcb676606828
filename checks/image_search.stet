// Checks the answers and the times of searches in buffers that are mostly blank.

import codec
import fingerprints { Hasher, Match, Searcher }
import random { Rng }
import /harness/measuring { check_answer, check_time, measure, print_row }
import /harness/pages { blank, fills, page_file }

// This is a second on four cores, for a text of up to a page file's 10 MB. A larger one gets more
// in proportion.
fn most_work(text: [u8]) -> Duration { Duration.from_ms(max(4000, 4000 * text.size / (10 << 20))) }

fn check(job: Str, text: [u8], patterns: [[u8]], expected: [Match]) {
  hasher = Hasher.new(1)
  for way in Way.all {
    (matches, cost) = measure(() => way.search(Searcher.new(hasher, patterns), text))
    name = "{job}, {way.name}"
    print_row(name, cost.elapsed, "{matches.size} matches")
    check_answer(matches == expected, name)
    check_time(name, cost.work, most_work(text))
  }
}

type Way = collected | visited

fn Way.search(self, searcher: Searcher, text: [u8]) -> List<Match> {
  match self {
    :collected => searcher.find_all(text)
    :visited => {
      var visited = List<Match>()
      searcher.each_match(text, found => visited.push(found))
      visited
    }
  }
}

fn zeros_of_many_sizes() {
  text = blank([0], 1_000_000) + ['x']
  patterns = List.filled_by(1000, k => text.last_items(101 + k))
  expected =
    List.filled_by(1000, i => Match { start: 998_901 + i, end: 1_000_001, pattern: 999 - i })
  check("1,000 sizes of zeros and then x", text, patterns, expected)
}

// Compares each pattern with the text wherever that has a word of it that isn't blank.
fn plain_matches(text: [u8], fill: [u8], patterns: [[u8]]) -> List<Match> {
  filler = blank(fill, fill.size + 8)
  blanks = Set.of(List.filled_by(fill.size, at => filler.load_le64(at)))
  var marks = Map<u64, List<(Size, Size)>>()
  for number, pattern in patterns {
    var offset = 0
    while blanks.has(pattern.load_le64(offset)) { offset += 1 }
    offset = min(offset + 7, pattern.size - 8)
    marks.get_or_insert(pattern.load_le64(offset), []).push((number, offset))
  }

  var found = List<Match>()
  for at in 0..=text.size - 8 {
    for (pattern, offset) in marks.get(text.load_le64(at)) else continue {
      start = at - offset
      if start >= 0 and text[start..].starts_with(patterns[pattern]) {
        found.push(Match { start, end: start + patterns[pattern].size, pattern })
      }
    }
  }

  found.sorted_by(each => (each.start, each.end, each.pattern))
}

// Cuts fragments from anywhere, so long as each has 16 bytes that aren't blank.
fn fragments(edit rng: Rng, text: [u8], fill: [u8], count: Size, longest: Size) -> List<[u8]> {
  from text

  var cuts = List<[u8]>()
  while cuts.size < count {
    size = rng.between(64, longest)
    start = rng.below(text.size - size + 1)
    var used = 0
    for at in start..start + size { used += Int(text[at] != fill[at % fill.size]) }
    if used >= 16 { cuts.push(text[start..start + size]) }
  }

  cuts
}

fn fragments_of_page_files(edit rng: Rng) {
  for fill in fills {
    text = page_file(edit rng, fill, 1280)
    patterns = fragments(edit rng, text, fill, 5000, 1024)
    check("fragments in {codec.hex(fill)}", text, patterns, plain_matches(text, fill, patterns))
  }
}

// Returns a fill with this period. No fill has a 1 in it, so that can mark the end of a run.
fn drawn_fill(edit rng: Rng, period: Size) -> List<u8> { rng.bytes(period).map(byte => byte | 2) }

const periods = [1, 2, 3, 5, 16, 61, 600]

fn fragments_in_drawn_fills(edit rng: Rng) {
  for period in periods {
    (fill, longest) = (drawn_fill(edit rng, period), 1024 << rng.below(5))
    text = page_file(edit rng, fill, 400)
    patterns = fragments(edit rng, text, fill, 3000, longest)
    job = "fragments of up to {longest} bytes, period {period}"
    check(job, text, patterns, plain_matches(text, fill, patterns))
  }
}

// Each pattern is some of a run, and then some of what follows it. Those with more of the run may
// be the longer ones or the shorter, or they may all have the same amount.
fn shared_beginnings(edit rng: Rng) {
  for period in periods {
    fill = drawn_fill(edit rng, period)
    text = blank(fill, 2_000_000) + [1] + rng.bytes(3000)
    for least in [100, 30_000] {
      (more_before, more_after) = rng.choice([(1, 0), (1, -2), (0, 1), (3, 1)]) else continue
      patterns = List.filled_by(1000, k => {
        text[2_000_000 - least - more_before * k..2_002_000 + more_after * k]
      })

      job = "beginnings of {least} bytes or more, period {period}"
      check(job, text, patterns, plain_matches(text, fill, patterns))
    }
  }
}

// Every blank stretch is a near miss of all of the patterns.
fn blanks_that_are_too_long(edit rng: Rng) {
  for period in periods {
    fill = drawn_fill(edit rng, period)
    (text, run) = (page_file(edit rng, fill, 400), blank(fill, 3 * pages.page_size))
    patterns = List.filled_by(1000, _ => {
      run[rng.below(period)..][..pages.page_size + rng.below(pages.page_size)]
    })

    check("blanks that are longer than a page, period {period}", text, patterns, [])
  }
}

// Each piece of the text has to read the pattern's blank beginning at least once.
fn huge_pattern_in_a_run(edit rng: Rng) {
  for period in [1, 7] {
    text = blank(drawn_fill(edit rng, period), 24_000_000) + [1]
    start = 2_000_000
    expected = [Match { start, end: text.size, pattern: 0 }]
    check("a pattern of 22 MB, period {period}", text, [text[start..]], expected)
  }
}

// The pattern agrees for a short way all along each blank, and for megabytes once in each page.
fn empty_pages(edit rng: Rng) {
  for size in [1024, rng.between(1100, 3000), 65_536] {
    page = [1] + blank(drawn_fill(edit rng, rng.between(1, 2)), size - 1)
    text = page.repeat(16_000_000 / size) + [0]
    start = 8_000_000 / size * size + 100
    expected = [Match { start, end: text.size, pattern: 0 }]
    check("8 MB of empty pages of {size} bytes", text, [text[start..]], expected)
  }
}

fn main() {
  var rng = random.new(1)
  shared_beginnings(edit rng)
  blanks_that_are_too_long(edit rng)
  fragments_in_drawn_fills(edit rng)
  fragments_of_page_files(edit rng)
  zeros_of_many_sizes()
  huge_pattern_in_a_run(edit rng)
  empty_pages(edit rng)
}
