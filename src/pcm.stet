// Raw PCM: signed, little-endian samples of one to four bytes.
//
// The program works on *words*. A word is a sample that has been moved to the top of an i32, so
// full scale is the same number at every depth, and a coarser depth just has more zeros at the end.
import cpu/simd512
import ./model

// The number of bytes that a sample is stored in.
pub type Width = Int where 1 <= it <= 4

// The bits in a finished sample. One bit has no room for dither, and 24 leave a word eight more, to
// hold what's rounded off.
pub type Depth = Int where 2 <= it <= 24

// The distance between one finished sample and the next, as a word.
pub inline fn step(depth: Depth) -> i32 { i32(1) << (32 - depth) }

// The fewest bytes that hold a finished sample.
pub fn width_for(depth: Depth) -> Width {
  claim 8 * (result - 1) < depth <= 8 * result

  (depth + 7) / 8
}

// The samples that pass through all of a job's loops together. Their words fit in the fastest
// cache.
pub const tile_size = 4096

// In a vector loop, `width` has to be a literal.
pub inline fn word_at(bytes: [u8], width: Width, i: Size) -> i32 {
  require width * (i + 1) <= bytes.size
  claim result == model.word(bytes, width, i)

  i32.wrap(match width {
    1 => u32(bytes[i]) << 24
    2 => u32(bytes.load_le16(2 * i)) << 16
    3 => (u32(bytes[3 * i]) << 8) | (u32(bytes[3 * i + 1]) << 16) | (u32(bytes[3 * i + 2]) << 24)
    else => bytes.load_le32(4 * i)
  })
}

pub simd fn unpack(bytes: [u8], width: Width, edit words: [i32]) {
  require bytes.size == width * words.size
  claim every i in 0..words.size { words[i] == model.word(bytes, width, i) }

  simd512.enable()
  match width {
    1 => for i in 0..words.size { words[i] = word_at(bytes, 1, i) }
    2 => for i in 0..words.size { words[i] = word_at(bytes, 2, i) }
    3 => for i in 0..words.size { words[i] = word_at(bytes, 3, i) }
    else => for i in 0..words.size { words[i] = word_at(bytes, 4, i) }
  }
}

// Stores the top bytes of each word. The caller has already rounded off the others.
pub simd fn pack(words: [i32], width: Width, edit bytes: [u8]) {
  require bytes.size == width * words.size
  claim every i in 0..words.size {
    model.word(bytes, width, i) == model.round_down(words[i], 8 * width)
  }

  simd512.enable()
  match width {
    1 => for i in 0..words.size { bytes[i] = u8.wrap(words[i] >> 24) }
    2 => for i in 0..words.size { bytes.store_le16(2 * i, u16.wrap(words[i] >> 16)) }
    3 => for i in 0..words.size {
      bytes[3 * i] = u8.wrap(words[i] >> 8)
      bytes[3 * i + 1] = u8.wrap(words[i] >> 16)
      bytes[3 * i + 2] = u8.wrap(words[i] >> 24)
    }
    else => for i in 0..words.size { bytes.store_le32(4 * i, u32.wrap(words[i])) }
  }
}

// How much of a file's start `has_header` needs.
pub const signature_size = 12

// Whether a file starts as a WAV, an AIFF or a FLAC does. Read as samples, its header would become
// a click, and could put all the samples after it out of step.
pub fn has_header(start: [u8]) -> Bool {
  if start.size < signature_size { return false }
  match (start[..4].utf8(), start[8..12].utf8()) {
    (some("RIFF" | "RF64"), some("WAVE")) | (some("FORM"), some("AIFF" | "AIFC")) => true

    // A FLAC's first block is 34 bytes long.
    (some("fLaC"), _) => start[5..8] == [0, 0, 34]
    else => false
  }
}
