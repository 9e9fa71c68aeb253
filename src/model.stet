// What each finished sample has to be. These terms are for claims alone. They're in unlimited
// numbers, where nothing wraps around, and all that they take from the code is its types and a
// frame's size.
part proofs/model

import ./pcm { Depth, Encoding }
import ./tracks { Format, Track }

// The byte at `at`, or zero if there's none.
pub spec fn byte(bytes: [u8], at: Int) -> Int {
  claim 0 <= result < 256

  if 0 <= at < bytes.size { bytes[at] } else { 0 }
}

// Number `i` of some signed samples, moved to the top of 32 bits.
pub spec fn signed_word(bytes: [u8], width: Int, i: Int) -> Int {
  opaque

  claim -(1 << 31) <= result < 1 << 31

  unsigned = match width {
    1 => byte(bytes, i) << 24
    2 => (byte(bytes, 2 * i) << 16) + (byte(bytes, 2 * i + 1) << 24)
    3 => (byte(bytes, 3 * i) << 8) + (byte(bytes, 3 * i + 1) << 16) + (byte(bytes, 3 * i + 2) << 24)
    else => byte(bytes, 4 * i)
      + (byte(bytes, 4 * i + 1) << 8)
      + (byte(bytes, 4 * i + 2) << 16)
      + (byte(bytes, 4 * i + 3) << 24)
  }

  if unsigned < 1 << 31 { unsigned } else { unsigned - (1 << 32) }
}

// The whole number that's nearest to `n / divisor`, and the even one in a tie.
spec fn nearest_even(n: Int, divisor: Int) -> Int {
  require n >= 0, divisor > 0

  (below, twice_rest) = (n / divisor, 2 * (n % divisor))
  if twice_rest > divisor or (twice_rest == divisor and below % 2 == 1) { below + 1 } else { below }
}

// The float with these bits, to the nearest 2^31st. One that isn't a number, or is beyond 16.0,
// counts as the first that's beyond, and has its album refused.
pub spec fn float_word(bits: Int) -> Int {
  opaque

  require 0 <= bits < 1 << 32
  claim result.abs() <= (16 << 31) + (1 << 12)

  (exponent, fraction) = (bits / (1 << 23) % 256, bits % (1 << 23))
  size = if exponent > 131 or (exponent == 131 and fraction > 0) {
    (16 << 31) + (1 << 12)
  } else if exponent >= 119 {
    ((1 << 23) + fraction) << (exponent - 119)
  } else if exponent > 0 {
    nearest_even((1 << 23) + fraction, 1 << (119 - exponent))
  } else {
    nearest_even(fraction, 1 << 118)
  }

  if bits < 1 << 31 { size } else { -size }
}

// A word that's past full scale.
pub spec fn is_over(word: Int) -> Bool { word >= 1 << 31 or word < -(1 << 31) }

// The value of sample number `i`, where full scale is 2^31.
pub spec fn word(bytes: [u8], encoding: Encoding, i: Int) -> Int {
  opaque

  claim result.abs() <= 1 << 36, encoding is :float32 or not is_over(result)

  match encoding {
    :unsigned8 => (byte(bytes, i) - 128) * (1 << 24)
    :signed8 => signed_word(bytes, 1, i)
    :signed16 => signed_word(bytes, 2, i)
    :signed24 => signed_word(bytes, 3, i)
    :signed32 => signed_word(bytes, 4, i)
    :float32 => float_word(signed_word(bytes, 4, i).floor_mod(1 << 32))
  }
}

pub spec fn words(bytes: [u8], encoding: Encoding) -> [Int] {
  opaque

  claim result.size == bytes.size / encoding.width
  claim every i in 0..result.size { result[i] == word(bytes, encoding, i) }

  range_list(0, bytes.size / encoding.width).map(i => word(bytes, encoding, i))
}

// The bytes of a track's frames from `start` up to `end`.
pub spec fn cut(track: Track, stored: [u8], start: Int, end: Int) -> [u8] {
  (from, to) = (start * track.format.frame_bytes(), end * track.format.frame_bytes())
  if 0 <= from <= to <= stored.size { stored[from..to] } else { [] }
}

// The distance between one sample of `bits` bits and the next, as a word.
pub spec fn step(bits: Int) -> Int {
  claim result >= 1

  1 << (32 - bits.clamp(0, 32))
}

pub spec fn are_on_steps(words: [Int], bits: Int) -> Bool {
  every level in words { level % step(bits) == 0 }
}

// Whether `bits` bits hold each of these words exactly.
pub spec fn fit(words: [Int], bits: Int) -> Bool {
  are_on_steps(words, bits) and every level in words { not is_over(level) }
}

// What's left of a word in its top `bits` bits.
pub spec fn round_down(word: Int, bits: Int) -> Int { word - word.floor_mod(step(bits)) }

// A gain, or a point on a fade, is a fraction of this.
pub const unity = 1 << 30

pub spec fn times(word: Int, factor: Int) -> Int { (word * factor).floor_div(unity) }

// The level of a fade of `length` frames, at `distance` frames from its silent end.
pub spec fn ramp(distance: Int, length: Int) -> Int {
  opaque

  require 0 <= distance < length

  // It's a straight line. For a fade of under 2^32 frames, it's low by under two parts in 2^30.
  claim 0 <= result < unity
  claim result * length <= distance * unity
  claim if length <= 1 << 32 { distance * unity < (result + 2) * length }

  distance * ((1 << 62) / length) / (1 << 32)
}

pub spec fn fade(word: Int, distance: Int, length: Int) -> Int {
  opaque

  // A fade never makes a sample louder, or changes its sign.
  claim min(word, 0) <= result <= max(word, 0)

  if 0 <= distance < length { times(word, ramp(distance, length)) } else { word }
}

pub spec fn is_in_fade(track: Track, frame: Int) -> Bool {
  0 <= frame < track.fade_in or track.frames - track.fade_out <= frame < track.frames
}

// A word of this frame, after both fades.
pub spec fn faded(track: Track, frame: Int, word: Int) -> Int {
  opaque

  claim min(word, 0) <= result <= max(word, 0)
  claim is_in_fade(track, frame) or result == word

  fade(fade(word, frame, track.fade_in), track.frames - 1 - frame, track.fade_out)
}

// The words of the frames that start at `first_frame`, after the fades.
pub spec fn levels(track: Track, bytes: [u8], first_frame: Int) -> [Int] {
  opaque

  claim result.size == bytes.size / track.format.encoding.width
  claim every i in 0..result.size {
    result[i] == faded(
      track,
      first_frame + i / track.format.channels,
      word(bytes, track.format.encoding, i),
    )
  }

  range_list(0, bytes.size / track.format.encoding.width).map(i => {
    faded(track, first_frame + i / track.format.channels, word(bytes, track.format.encoding, i))
  })
}

// The same, with zeros outside the fades.
pub spec fn fading_levels(track: Track, bytes: [u8], first_frame: Int) -> [Int] {
  opaque
  spec all = levels(track, bytes, first_frame)
  claim result.size == all.size
  claim every i in 0..result.size {
    result[i] == if is_in_fade(track, first_frame + i / track.format.channels) { all[i] } else { 0 }
  }

  all_levels = levels(track, bytes, first_frame)
  range_list(0, all_levels.size).map(i => {
    if is_in_fade(track, first_frame + i / track.format.channels) { all_levels[i] } else { 0 }
  })
}

// The sum of the words' absolute values, modulo 2^64.
pub spec fn absolute_sum(words: [Int]) -> u64 {
  u64(words.sum(word => word.abs()).floor_mod(1 << 64))
}

// The seed of a whole track's noise.
pub spec fn seed_for(track: Track, stored: [u8], typed: u64?) -> u64 {
  typed else absolute_sum(words(stored, track.format.encoding))
}

spec fn split_mix(state: u64) -> u64 {
  a = state +% 0x9e37_79b9_7f4a_7c15
  b = (a ^ (a >> 30)) *% 0xbf58_476d_1ce4_e5b9
  c = (b ^ (b >> 27)) *% 0x94d0_49bb_1331_11eb
  c ^ (c >> 31)
}

// The random bits for the sample at `position` in a track.
pub spec fn draws(seed: u64, track_number: Int, position: Int) -> u32 {
  opaque

  key = split_mix(split_mix(split_mix(seed) ^ u64.wrap(track_number)) ^ u64.wrap(position / 16_384))
  a = u32.wrap(key) +% u32.wrap(position % 16_384) *% 0x9e37_79b9
  b = (a ^ (a >> 16)) *% 0x21f0_aaad
  c = ((b ^ (b >> 15)) +% u32(key >> 32)) *% 0x735a_2d97
  c ^ (c >> 15)
}

// The difference of two even draws of up to a step.
pub spec fn noise(draws: u32, depth: Depth) -> Int {
  opaque

  claim -step(depth) < result < step(depth)

  Int(draws) / 65_536 * step(depth) / 65_536 - Int(draws) % 65_536 * step(depth) / 65_536
}

// The step that's nearest to a word with its noise, and the higher one in a tie.
pub spec fn dithered(word: Int, draws: u32, depth: Depth) -> Int {
  opaque

  claim result % step(depth) == 0
  claim -3 * step(depth) < 2 * (result - word) < 3 * step(depth)

  round_down(word + noise(draws, depth) + step(depth) / 2, depth)
}

// How far dither leaves a word from where it was, to the nearest 256th of a step.
pub spec fn error(word: Int, draws: u32, depth: Depth) -> Int {
  opaque

  claim 0 <= result <= 384 by { cases depth }

  ((dithered(word, draws, depth) - word).abs() * 256 + step(depth) / 2) / step(depth)
}

// Says, for each frame, whether all of its samples are zero.
pub spec fn silent_frames(bytes: [u8], format: Format) -> [Bool] {
  opaque
  spec channels = format.channels
  claim result.size == bytes.size / format.frame_bytes()
  claim every frame in 0..result.size {
    result[frame] == are_zeros(bytes, format.encoding, frame * channels, (frame + 1) * channels)
  }

  range_list(0, bytes.size / format.frame_bytes()).map(frame => {
    are_zeros(bytes, format.encoding, frame * format.channels, (frame + 1) * format.channels)
  })
}

pub spec fn are_zeros(bytes: [u8], encoding: Encoding, from: Int, to: Int) -> Bool {
  every i in from..to { word(bytes, encoding, i) == 0 }
}

// These frames are all silent, and they last 10 ms or are at an end.
pub spec fn is_gap(silent: [Bool], rate: Int, start: Int, end: Int) -> Bool {
  0 <= start < end <= silent.size
    and (100 * (end - start) >= rate or start == 0 or end == silent.size)
    and every frame in start..end { silent[frame] }
}

pub spec fn is_in_gap(silent: [Bool], rate: Int, frame: Int) -> Bool {
  opaque

  any start in 0..frame + 1 {
    any end in frame + 1..silent.size + 1 { is_gap(silent, rate, start, end) }
  }
}

// `stored` is all of a track's samples from here on.
pub spec fn is_dithered(track: Track, stored: [u8], gain: Int, depth: Depth, frame: Int) -> Bool {
  opaque

  is_exact = gain == unity
    and fit(words(stored, track.format.encoding), depth)
    and not is_in_fade(track, frame)
  silent = silent_frames(stored, track.format)
  not is_exact and not is_in_gap(silent, track.format.rate, frame)
}

// Whether the highest or the lowest noise would take this word past full scale.
pub spec fn is_too_loud(word: Int, depth: Depth) -> Bool {
  most_noise = step(depth) - 1
  round_down(word - most_noise + step(depth) / 2, depth) < -(1 << 31)
    or round_down(word + most_noise + step(depth) / 2, depth) >= 1 << 31
}

pub spec fn could_clip(track: Track, stored: [u8], gain: Int, depth: Depth) -> Bool {
  opaque

  all = levels(track, stored, 0)
  any i in 0..all.size {
    is_dithered(track, stored, gain, depth, i / track.format.channels)
      and is_too_loud(times(all[i], gain), depth)
  }
}

// What sample number `i` of a track has to become.
pub spec fn finished_word(
  track: Track,
  stored: [u8],
  gain: Int,
  depth: Depth,
  seed: u64,
  i: Int,
) -> Int {
  frame = i / track.format.channels
  sample = word(stored, track.format.encoding, i)
  if not is_dithered(track, stored, gain, depth, frame) { return sample }
  dithered(times(faded(track, frame, sample), gain), draws(seed, track.number, i), depth)
}

// The error in each of a track's samples from number `from` up to `to`, if it's dithered.
pub spec fn errors(
  track: Track,
  stored: [u8],
  gain: Int,
  depth: Depth,
  seed: u64,
  from: Int,
  to: Int,
) -> [Int?] {
  opaque

  claim result.size == max(to - from, 0)
  claim every i in 0..result.size {
    result[i] == error_at(track, stored, gain, depth, seed, from + i)
  }

  range_list(0, max(to - from, 0)).map(i => error_at(track, stored, gain, depth, seed, from + i))
}

pub spec fn error_at(
  track: Track,
  stored: [u8],
  gain: Int,
  depth: Depth,
  seed: u64,
  i: Int,
) -> Int? {
  frame = i / track.format.channels
  if not is_dithered(track, stored, gain, depth, frame) { return none }
  wanted = times(faded(track, frame, word(stored, track.format.encoding, i)), gain)
  error(wanted, draws(seed, track.number, i), depth)
}

pub spec fn present(errors: [Int?]) -> [Int] {
  opaque

  errors.flat_map(maybe => if maybe is some(parts) { [parts] } else { [] })
}

// `bytes` hold as much of the top of each word as the encoding has room for.
pub spec fn are_packed(bytes: [u8], encoding: Encoding, words: [Int]) -> Bool {
  bytes.size == encoding.width * words.size and every i in 0..words.size {
    word(bytes, encoding, i) == round_down(words[i], 8 * encoding.width)
  }
}
