// Slow and obvious versions of what the package does. They call none of its code.

pub fn hash(base: u64, bytes: [u8]) -> u64 {
  var value: i128 = 0
  for byte in bytes { value = (value * base + byte) % 2_305_843_009_213_693_951 }
  u64(value)
}

pub fn agreement(bytes: [u8], first: Int, second: Int) -> Int {
  var size = 0
  while max(first, second) + size < bytes.size and bytes[first + size] == bytes[second + size] {
    size += 1
  }

  size
}

pub fn agreement_across(bytes: [u8], other: [u8], first: Int, second: Int) -> Int {
  var size = 0
  while bytes.get(first + size) is some(byte) and other.get(second + size) == byte { size += 1 }
  size
}

// Returns each match's start, end and pattern, in order.
pub fn matches(text: [u8], patterns: [[u8]]) -> List<(Int, Int, Int)> {
  var found = List<(Int, Int, Int)>()
  for number, pattern in patterns {
    for start in 0..text.size {
      if text[start..].starts_with(pattern) { found.push((start, start + pattern.size, number)) }
    }
  }

  found.sorted()
}

// Returns, for each position, the size of the longest passage there that also starts earlier.
pub fn longest_earlier(bytes: [u8]) -> List<Int> {
  var longest = List.filled(bytes.size, 0)
  for distance in 1..bytes.size {
    var run = 0
    for at in reverse distance..bytes.size {
      run = if bytes[at] == bytes[at - distance] { run + 1 } else { 0 }
      longest[at] = max(longest[at], run)
    }
  }

  longest
}

// Returns each start of min_size bytes in a document that are also in one of another group, with
// each such document and the start there.
pub fn shared_windows(
  documents: [[u8]],
  groups: [Int],
  min_size: Int,
  document: Int,
) -> List<(Int, Int, Int)> {
  var found = List<(Int, Int, Int)>()
  for start in 0..documents[document].size - min_size + 1 {
    window = documents[document][start..start + min_size]
    for other, bytes in documents {
      if groups[other] == groups[document] { continue }
      for at in 0..bytes.size {
        if bytes[at] == window[0] and bytes[at..].starts_with(window) {
          found.push((start, other, at))
        }
      }
    }
  }

  found
}
