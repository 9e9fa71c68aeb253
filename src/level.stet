// How loud samples are, and the gain that leaves them room for dither.
import cpu/simd512
import ./model
import ./pcm { Depth, WideWord }

// A gain, or a point on a fade, as a fraction of `unity`.
pub type Factor = i32 where 0 <= it <= unity
pub const unity = 1 << 30

// Rounds down. That's at most a 256th of the finest step, and far below the dither.
pub inline fn scale(word: i32, factor: Factor) -> i32 {
  claim result * unity <= word * factor < (result + 1) * unity
  claim result == model.times(word, factor)

  i32.wrap((Int(word) * Int(factor)) >> 30)
}

// The whole product wouldn't fit in 64 bits, so the word is taken in two parts.
pub inline fn scale_wide(word: WideWord, factor: Factor) -> WideWord {
  claim result * unity <= word * factor < (result + 1) * unity
  claim result == model.times(word, factor)

  Int(i32(word >> 30)) * Int(factor) + Int(scale(i32(word & (unity - 1)), factor))
}

// Scales wide words into ordinary ones. Returns false if any is still past full scale, and then
// `words` are of no use.
pub simd fn scale_to_fit(wide: [WideWord], gain: Factor, edit words: [i32]) -> Bool {
  require words.size == wide.size
  claim result == every word in wide { not model.is_over(model.times(word, gain)) }
  claim if result {
    every i in 0..words.size { words[i] == model.times(wide[i], gain) }
  }

  simd512.enable()
  var lost_bits = 0
  for i in 0..words.size {
    scaled = scale_wide(wide[i], gain)
    words[i] = i32.wrap(scaled)
    lost_bits |= scaled ^ Int(i32.wrap(scaled))
  }

  lost_bits == 0
}

// For code that works on either size of word.
pub trait Word: Plain {
  value(self) -> Int

  scaled(self, factor: Factor) -> Self
    claim result.value() == model.times(@value(), factor)

  extremes(words: [Self]) -> Extremes
    claim result.are_those_of(words.map(word => word.value()))
}

i32 is Word {
  inline fn value(self) -> Int { self }
  inline fn scaled(self, factor: Factor) -> i32 { scale(self, factor) }
  fn extremes(words: [i32]) -> Extremes { Extremes.of(words) }
}

WideWord is Word {
  inline fn value(self) -> Int { self }
  inline fn scaled(self, factor: Factor) -> WideWord { scale_wide(self, factor) }
  fn extremes(words: [WideWord]) -> Extremes { Extremes.of_wide(words) }
}

// The lowest and the highest of some words and zero.
pub data Extremes { low: WideWord = 0, high: WideWord = 0 } where low <= 0 <= high

pub spec fn is_zero_or_among(word: Int, words: [Int]) -> Bool {
  word == 0 or any i in 0..words.size { words[i] == word }
}

pub spec fn Extremes.are_those_of(self, words: [Int]) -> Bool {
  is_zero_or_among(@low, words)
    and is_zero_or_among(@high, words)
    and every word in words { @low <= word <= @high }
}

pub simd fn Extremes.of(words: [i32]) -> Extremes {
  claim every word in words { result.low <= word <= result.high }
  claim result.are_those_of(words)

  simd512.enable()
  var low: i32 = 0, high: i32 = 0
  for word in words {
    low = min(low, word)
    high = max(high, word)
  }

  Extremes { low, high }
}

simd fn Extremes.of_wide(words: [WideWord]) -> Extremes {
  claim result.are_those_of(words)

  simd512.enable()
  var low: WideWord = 0, high: WideWord = 0
  for word in words {
    low = min(low, word)
    high = max(high, word)
  }

  Extremes { low, high }
}

// Whether any of the words is past full scale.
pub fn Extremes.has_over(self) -> Bool { @low < i32.min_value() or @high > i32.max_value() }

pub fn Extremes.merged(self, other: Extremes) -> Extremes {
  Extremes { low: min(@low, other.low), high: max(@high, other.high) }
}

pub fn Extremes.covers(self, other: Extremes) -> Bool { @low <= other.low and other.high <= @high }

// Noise moves a word by just under a step either way, and rounding then adds half a step and drops
// the low bits. These are the words for which that sum stays inside an i32.
fn lowest_safe_word(depth: Depth) -> Int { -(1 << 31) + Int(pcm.step(depth)) / 2 - 1 }
fn highest_safe_word(depth: Depth) -> Int { (1 << 31) - 3 * Int(pcm.step(depth)) / 2 }

pub spec fn is_safe(word: Int, depth: Depth) -> Bool {
  lowest_safe_word(depth) <= word <= highest_safe_word(depth)
}

// Whether these words can be dithered after `gain`, whatever the noise turns out to be.
pub fn Extremes.has_headroom(self, gain: Factor, depth: Depth) -> Bool {
  scale_wide(@low, gain) >= lowest_safe_word(depth)
    and scale_wide(@high, gain) <= highest_safe_word(depth)
}

// The highest gain that leaves headroom, up to unity.
pub fn Extremes.safe_gain(self, depth: Depth) -> Factor {
  claim @has_headroom(result, depth)
  claim result == unity or not @has_headroom(result + 1, depth)
  claim @has_over() or unity - result <= 3 * (unity >> depth)

  var gain = unity
  if @low < 0 { gain = min(gain, lowest_safe_word(depth) * unity / @low) }
  if @high > 0 {
    gain = min(gain, ((highest_safe_word(depth) + 1) * unity - 1) / @high)
  }

  i32(gain)
}
