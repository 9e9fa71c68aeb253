// How samples are stored: little-endian, in one to four bytes.
//
// The program works on *words*. A word is a sample that has been moved to the top of an i32, so
// full scale is the same number at every depth, and a coarser depth just has more zeros at the end.
import cpu/simd512
import ./model

// The number of bytes that a sample is stored in.
pub type Width = Int where 1 <= it <= 4

// A WAV's one-byte samples are unsigned, so 128 is their zero.
pub table Encoding | width: Width {
  unsigned8        | 1
  signed8          | 1
  signed16         | 2
  signed24         | 3
  signed32         | 4
  float32          | 4
}

pub type IntegerEncoding = Encoding where it is not :float32

pub table signed(width: Width) -> IntegerEncoding {
  1    => :signed8
  2    => :signed16
  3    => :signed24
  else => :signed32
}

// The bits in a finished sample. One bit has no room for dither, and 24 leave a word eight more, to
// hold what's rounded off.
pub type Depth = Int where 2 <= it <= 24

// A word with room for floating point, which may go far past full scale.
pub type WideWord = Int where -(1 << 36) <= it <= 1 << 36

// The distance between one finished sample and the next, as a word.
pub inline fn step(depth: Depth) -> i32 { i32(1) << (32 - depth) }

// The fewest bytes that hold a finished sample.
pub fn width_for(depth: Depth) -> Width {
  claim 8 * (result - 1) < depth <= 8 * result

  (depth + 7) / 8
}

// The samples that pass through all of a job's loops together. Their words fit in the fastest
// cache.
pub const tile_size = 4096

// In a vector loop, `encoding` has to be a literal.
pub inline fn word_at(bytes: [u8], encoding: IntegerEncoding, i: Size) -> i32 {
  require encoding.width * (i + 1) <= bytes.size
  claim result == model.word(bytes, encoding, i)

  i32.wrap(match encoding {
    :unsigned8 => u32(bytes[i] ^ 0x80) << 24
    :signed8 => u32(bytes[i]) << 24
    :signed16 => u32(bytes.load_le16(2 * i)) << 16
    :signed24 =>
      (u32(bytes[3 * i]) << 8) | (u32(bytes[3 * i + 1]) << 16) | (u32(bytes[3 * i + 2]) << 24)
    else => bytes.load_le32(4 * i)
  })
}

// A floating-point sample may be up to 16 times full scale.
pub const loudest_word = 16 << 31

// The bits of the first float that's above 16.0. Those of infinity and of every NaN are higher.
const first_wild_float: u32 = 0x4180_0001

// With this exponent, a float's mantissa is its word.
const whole_exponent: u32 = 119

// The word that's nearest to a float, and the even one in a tie. This is done in integers so that
// it can be proved. A float that's too loud, or isn't a number, comes out past `loudest_word`.
pub inline fn float_word(bits: u32) -> WideWord {
  claim result == model.float_word(bits)

  magnitude = min(bits & 0x7fff_ffff, first_wild_float)
  exponent = magnitude >> 23
  mantissa = (magnitude & 0x7f_ffff) | 0x80_0000

  // Only the last shift needs 64-bit lanes. Any longer one to the right would leave zero too.
  right = whole_exponent - exponent.clamp(whole_exponent - 25, whole_exponent)
  left = max(exponent, whole_exponent) - whole_exponent
  is_odd = (mantissa >> right) & 1
  rounded = i32((2 * mantissa + (u32(1) << right) - 1 + is_odd) >> (right + 1))
  Int(if bits >> 31 == 0 { rounded } else { -rounded }) << left
}

pub inline fn wide_word_at(bytes: [u8], encoding: Encoding, i: Size) -> WideWord {
  require encoding.width * (i + 1) <= bytes.size
  claim result == model.word(bytes, encoding, i)

  if encoding is :float32 {
    float_word(bytes.load_le32(4 * i))
  } else {
    word_at(bytes, encoding, i)
  }
}

pub simd fn unpack(bytes: [u8], encoding: IntegerEncoding, edit words: [i32]) {
  require bytes.size == encoding.width * words.size
  claim every i in 0..words.size { words[i] == model.word(bytes, encoding, i) }

  simd512.enable()
  match encoding {
    :unsigned8 => for i in 0..words.size { words[i] = word_at(bytes, :unsigned8, i) }
    :signed8 => for i in 0..words.size { words[i] = word_at(bytes, :signed8, i) }
    :signed16 => for i in 0..words.size { words[i] = word_at(bytes, :signed16, i) }
    :signed24 => for i in 0..words.size { words[i] = word_at(bytes, :signed24, i) }
    else => for i in 0..words.size { words[i] = word_at(bytes, :signed32, i) }
  }
}

pub simd fn unpack_floats(bytes: [u8], edit words: [WideWord]) {
  require bytes.size == 4 * words.size
  claim every i in 0..words.size { words[i] == model.word(bytes, :float32, i) }

  simd512.enable()
  for i in 0..words.size { words[i] = wide_word_at(bytes, :float32, i) }
}

// Stores the top bytes of each word. The caller has already rounded off the others.
pub simd fn pack(words: [i32], encoding: IntegerEncoding, edit bytes: [u8]) {
  require bytes.size == encoding.width * words.size
  claim every i in 0..words.size {
    model.word(bytes, encoding, i) == model.round_down(words[i], 8 * encoding.width)
  }

  simd512.enable()
  match encoding {
    :unsigned8 => for i in 0..words.size { bytes[i] = u8.wrap(words[i] >> 24) ^ 0x80 }
    :signed8 => for i in 0..words.size { bytes[i] = u8.wrap(words[i] >> 24) }
    :signed16 => for i in 0..words.size { bytes.store_le16(2 * i, u16.wrap(words[i] >> 16)) }
    :signed24 => for i in 0..words.size {
      bytes[3 * i] = u8.wrap(words[i] >> 8)
      bytes[3 * i + 1] = u8.wrap(words[i] >> 16)
      bytes[3 * i + 2] = u8.wrap(words[i] >> 24)
    }
    else => for i in 0..words.size { bytes.store_le32(4 * i, u32.wrap(words[i])) }
  }
}
