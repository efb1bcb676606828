// Makes up three kinds of buffer, and the patterns that someone might look for in each.

import random { Rng }

pub const pattern_count = 10_000

pub data Buffer {
  bytes: List<u8> = [],
  patterns: List<List<u8>> = [],
  // Pairs of positions from which the bytes agree for a while.
  twins: List<(Size, Size)> = [],
}

// Picks from a list, with a strong preference for its first items.
fn popular(edit rng: Rng, items: [Text]) -> Str {
  from items

  items[rng.below(1 + rng.below(1 + rng.below(1 + rng.below(items.size))))]
}

fn word(edit rng: Rng) -> Text {
  common_first = "etaoinsrlcdumphfgbvwykxjqz"
  var letters = ""
  for _ in 0..rng.between(3, 8) {
    letters.add("{Char(common_first[rng.below(rng.between(6, 26))])}")
  }

  letters
}

fn sentence(edit rng: Rng, words: [Text], count: Size) -> Text {
  List.filled_by(count, _ => "{popular(edit rng, words)}").join(" ")
}

fn statement(edit rng: Rng, names: [Text]) -> Text {
  a = popular(edit rng, names)
  b = popular(edit rng, names)
  c = popular(edit rng, names)
  match rng.below(8) {
    0 => "{a} = {b}({c});"
    1 => "{a}->{b} = {c};"
    2 => "return {a};"
    3 => "const unsigned int {a} = {b}[{rng.below(64)}];"
    4 => "{a}({b}, sizeof({c}), NULL);"
    5 => "assert({a} != NULL);"
    6 => "{a} += {b} * {rng.below(1000)};"
    else => "status = {a}(context, &{b});"
  }
}

fn source_file(edit rng: Rng, words: [Text], names: [Text], licenses: [Text]) -> Text {
  var file = "// Copyright {rng.between(1995, 2027)} {popular(edit rng, words)}\n"
  file.add(popular(edit rng, licenses))
  local = List.filled_by(200, _ => "{popular(edit rng, names)}")
  for _ in 0..rng.between(1, 2 << rng.below(7)) {
    file.add("\n// {sentence(edit rng, words, 9)}.\n")
    file.add("static int {popular(edit rng, local)}(struct context *context) \{\n")
    var depth = 1
    while depth > 0 {
      indent = "    ".repeat(depth)
      roll = rng.below(20)
      if roll < 3 {
        depth -= 1
        file.add("{"    ".repeat(depth)}}\n")
      } else if roll < 6 and depth < 7 {
        depth += 1
        file.add("{indent}if ({popular(edit rng, local)} < {popular(edit rng, local)}) \{\n")
      } else {
        file.add("{indent}{statement(edit rng, local)}\n")
      }
    }
  }

  file
}

// Files with license headers, of which one in five is a copy, and half of those have an edit.
pub fn source_code(size: Size) -> Buffer {
  var rng = random.new(1), buffer = Buffer {}, files = List<(Size, Size)>()
  words = List.filled_by(20_000, _ => word(edit rng))
  names =
    List.filled_by(200_000, _ => sentence(edit rng, words, rng.between(1, 3)).replace(" ", "_"))
  licenses = List.filled_by(8, _ => {
    List.filled_by(rng.between(8, 24), _ => "// {sentence(edit rng, words, 10)}\n").join("")
  })

  while buffer.bytes.size < size {
    start = buffer.bytes.size
    if rng.below(5) == 0 and rng.choice(files) is some((first, end)) {
      buffer.bytes.append(copy buffer.bytes[first..end])
      if rng.below(2) == 0 {
        buffer.bytes[rng.between(start, buffer.bytes.size - 1)] = '#'
      }

      for at in 0..min(end - first, size - start) by 500 {
        buffer.twins.push((first + at, start + at))
      }
    } else {
      buffer.bytes.extend(source_file(edit rng, words, names, licenses))
    }

    files.push((start, buffer.bytes.size))
  }

  buffer.bytes.truncate(size)
  buffer.patterns = source_patterns(edit rng, buffer.bytes, names)
  buffer
}

// Half are identifiers, and half are whole indented lines.
fn source_patterns(edit rng: Rng, bytes: [u8], names: [Text]) -> List<List<u8>> {
  var patterns = Set<List<u8>>()
  while patterns.size < pattern_count / 2 {
    name = names[rng.below(names.size)]
    if name.size >= 4 { patterns.add(copy name.bytes) }
  }

  while patterns.size < pattern_count {
    line = bytes[rng.below(bytes.size)..].split('\n').get(1) else continue
    if line.starts_with("    ") and 12 <= line.trim().size and line.size <= 200 {
      patterns.add(copy line)
    }
  }

  patterns.keys()
}

const browser = "Mozilla/5.0 (Windows NT 10.0; Win64; x64) AppleWebKit/537.36 (KHTML, like Gecko) "
  + "Chrome/120.0.0.0 Safari/537.36"

// A web server's log. Every URL begins with the same 20 bytes.
pub fn access_log(size: Size) -> Buffer {
  var rng = random.new(2), buffer = Buffer {}, second = 0, previous: Size = 0
  words = List.filled_by(300, _ => word(edit rng))
  urls = List.filled_by(100_000, _ => {
    "/api/v2/storefronts/{popular(edit rng, words)}/{rng.below(10.pow(rng.between(1, 6)))}"
  })

  visitors = List.filled_by(50_000, _ => rng.bytes(4).map(part => "{part}").join("."))

  while buffer.bytes.size < size {
    second += Int(rng.below(8) == 0)
    time = [second / 3600 % 24, second / 60 % 60, second % 60].map(part => part.zero_pad(2))
    status = if rng.below(10) == 0 { 404 } else { 200 }
    buffer.bytes.extend("{popular(edit rng, visitors)} - - [06/Jan/2027:{time.join(":")} +0000] ")
    buffer.bytes.extend("\"GET {popular(edit rng, urls)} HTTP/1.1\" {status} {rng.below(50_000)}")
    if buffer.bytes.size < size { buffer.twins.push((previous, buffer.bytes.size)) }
    previous = buffer.bytes.size
    buffer.bytes.extend(" \"-\" \"{browser}\"\n")
  }

  buffer.bytes.truncate(size)
  buffer.patterns = Set.of(urls).keys()[..pattern_count].map(url => copy url.bytes)
  buffer
}

pub fn dna(size: Size) -> Buffer {
  var rng = random.new(3)
  bytes = rng.bytes(size).map(byte => "ACGT"[byte % 4])
  patterns = List.filled_by(pattern_count, _ => {
    copy bytes[rng.below(size - 200)..][..rng.between(16, 200)]
  })

  Buffer { bytes, patterns }
}
