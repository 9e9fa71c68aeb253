// What each finished sample has to be. These terms are for claims alone. They're in unlimited
// numbers, where nothing wraps around, and they call none of the code that they judge.

// The byte at `at`, or zero if there's none.
spec fn byte(bytes: [u8], at: Int) -> Int {
  claim 0 <= result < 256

  if 0 <= at < bytes.size { bytes[at] } else { 0 }
}

// Sample number `i` of some raw PCM, moved to the top of 32 bits.
pub spec fn word(bytes: [u8], width: Int, i: Int) -> Int {
  opaque

  claim -(1 << 31) <= result < 1 << 31

  unsigned = match width {
    1 => byte(bytes, i) << 24
    2 => (byte(bytes, 2 * i) << 16) + (byte(bytes, 2 * i + 1) << 24)
    3 => (byte(bytes, 3 * i) << 8) + (byte(bytes, 3 * i + 1) << 16) + (byte(bytes, 3 * i + 2) << 24)
    else => byte(bytes, 4 * i)
      + (byte(bytes, 4 * i + 1) << 8)
      + (byte(bytes, 4 * i + 2) << 16)
      + (byte(bytes, 4 * i + 3) << 24)
  }

  if unsigned < 1 << 31 { unsigned } else { unsigned - (1 << 32) }
}

// The distance between one sample of `bits` bits and the next, as a word.
pub spec fn step(bits: Int) -> Int {
  claim result >= 1

  1 << (32 - bits.clamp(0, 32))
}

// What's left of a word in its top `bits` bits.
pub spec fn round_down(word: Int, bits: Int) -> Int { word - word.floor_mod(step(bits)) }
