// Slow and obvious versions of what the package does. They call none of its code.

pub fn hash(base: u64, bytes: [u8]) -> u64 {
  var value: i128 = 0
  for byte in bytes { value = (value * base + byte) % 2_305_843_009_213_693_951 }
  u64(value)
}
