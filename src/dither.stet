// Applies the gain, adds noise, rounds to the target depth, and measures the error that's left.
import cpu/simd512
import ./level { Extremes, Factor }
import ./model
import ./noise
import ./pcm { Depth }

// The error is counted in whole parts of a step, so its totals don't depend on how a track is cut.
pub const parts_per_step = 256

// The error that's left in some dithered samples, in parts of a step.
pub data Residue { samples: Size = 0, sum_of_squares: Size = 0, largest: Size = 0 }

pub fn Residue.merged(self, other: Residue) -> Residue {
  Residue {
    samples: @samples + other.samples,
    sum_of_squares: @sum_of_squares + other.sum_of_squares,
    largest: max(@largest, other.largest),
  }
}

// The words are too loud for the gain, so one of them might clip.
pub type NoHeadroom {}

// `rounded` is the multiple of a step that's nearest to `exact`, and the higher one in a tie. This
// is in unlimited numbers, so it's false of a word that was clamped, or that wrapped around.
spec fn is_nearest_step(rounded: Int, exact: Int, depth: Depth) -> Bool {
  step = Int(pcm.step(depth))
  rounded % step == 0 and -step < 2 * (rounded - exact) <= step
}

// A finished word is on a step, and under a step and a half from what was wanted.
spec fn is_close(finished: Int, wanted: Int, depth: Depth) -> Bool {
  step = Int(pcm.step(depth))
  finished % step == 0 and -3 * step < 2 * (finished - wanted) < 3 * step
}

// What the loops make of one word. It only wraps if the word has no headroom.
spec fn dithered(word: i32, hash: u32, gain: Factor, depth: Depth) -> i32 {
  opaque

  i32.wrap(model.dithered(model.times(word, gain), hash, depth))
}

spec fn are_dithered(
  after: [i32],
  before: [i32],
  key: noise.PageKey,
  first_offset: Int,
  gain: Factor,
  depth: Depth,
) -> Bool {
  after.size == before.size and every i in 0..after.size {
    after[i] == dithered(before[i], key.hash(u32.wrap(first_offset + i)), gain, depth)
  }
}

inline fn round(word: i32, added: i32, depth: Depth) -> i32 {
  claim if level.is_safe(word, depth) and -pcm.step(depth) < added < pcm.step(depth) {
    is_nearest_step(result, word + added, depth)
  }

  step = pcm.step(depth)
  (word +% added +% step / 2) & -step
}

// With the gain that was chosen for some words, no noise can make any of them clip.
pub proof fn no_sample_clips(extremes: Extremes, depth: Depth, word: i32, hash: u32) {
  require extremes.low <= word <= extremes.high

  spec scaled = level.scale(word, extremes.safe_gain(depth))
  spec added = noise.triangular(hash, depth)
  claim is_nearest_step(round(scaled, added, depth), scaled + added, depth)
}

proof fn round_is_models(word: i32, hash: u32, gain: Factor, depth: Depth) {
  claim round(level.scale(word, gain), noise.triangular(hash, depth), depth)
      == dithered(word, hash, gain, depth) by {
    cases depth
  }
}

proof fn headroom_keeps_in_range(word: i32, hash: u32, gain: Factor, depth: Depth) {
  require level.is_safe(level.scale(word, gain), depth)
  claim dithered(word, hash, gain, depth)
      == model.dithered(model.times(word, gain), hash, depth) by {
    cases depth
  }
}

inline fn parts_between(rounded: i32, scaled: i32, depth: Depth) -> u32 {
  half_part = u32(pcm.step(depth)) / (2 * parts_per_step)
  ((rounded -% scaled).abs() +% half_part) >> (24 - depth)
}

// The words in the widest vector.
const lanes = 16

// The words that take each step of the hot loop together. One vector's steps would all wait for
// each other.
const batch_size = 4 * lanes

// What each lane has met so far: the words that came in, and the error in those that went out. An
// error is under 384 parts, so a page of squares fits in 32 bits.
type Tally {
  lows: [i32; lanes] = [0; lanes],
  highs: [i32; lanes] = [0; lanes],
  squares: [u32; lanes] = [0; lanes],
  largest: [u32; lanes] = [0; lanes],
}

spec fn Tally.covers(self, words: [i32]) -> Bool {
  every i in 0..words.size { @lows[i % lanes] <= words[i] <= @highs[i % lanes] }
}

spec fn Tally.has_only(self, words: [i32]) -> Bool {
  every lane in 0..lanes {
    level.is_zero_or_among(@lows[lane], words) and level.is_zero_or_among(@highs[lane], words)
  }
}

inline fn Tally.add(edit self, lane: Size, word: i32, parts: u32) {
  @lows[lane] = min(@lows[lane], word)
  @highs[lane] = max(@highs[lane], word)
  @squares[lane] = @squares[lane] +% parts *% parts
  @largest[lane] = max(@largest[lane], parts)
}

inline fn Tally.totals(self, samples: Size) -> (Extremes, Residue) {
  claim every lane in 0..lanes {
    result.0.low <= @lows[lane] and @highs[lane] <= result.0.high
  }

  claim level.is_zero_or_among(result.0.low, @lows), level.is_zero_or_among(result.0.high, @highs)

  var low: i32 = 0, high: i32 = 0, sum_of_squares: u32 = 0, largest: u32 = 0
  for lane in 0..lanes {
    low = min(low, @lows[lane])
    high = max(high, @highs[lane])
    sum_of_squares = sum_of_squares +% @squares[lane]
    largest = max(largest, @largest[lane])
  }

  (Extremes { low, high }, Residue { samples, sum_of_squares, largest })
}

inline fn apply_to_batch(
  edit words: [i32],
  hashes: [u32; batch_size],
  gain: Factor,
  depth: Depth,
  edit tally: Tally,
) {
  require words.size == batch_size
  claim every k in 0..batch_size { words[k] == dithered((old words)[k], hashes[k], gain, depth) }
  claim tally.covers(old words)
  claim every lane in 0..lanes {
    low = tally.lows[lane]
    low_before = (old tally).lows[lane]
    low == low_before or (low < low_before and (old words).has(low))
  }

  claim every lane in 0..lanes {
    high = tally.highs[lane]
    high_before = (old tally).highs[lane]
    high == high_before or (high > high_before and (old words).has(high))
  }

  var raw = [i32(0); batch_size], scaled = [i32(0); batch_size], rounded = [i32(0); batch_size]
  var parts = [u32(0); batch_size]
  for k in 0..batch_size { raw[k] = words[k] }
  for k in 0..batch_size { scaled[k] = level.scale(raw[k], gain) }
  for k in 0..batch_size {
    rounded[k] = round(scaled[k], noise.triangular(hashes[k], depth), depth)
  }

  prove every k in 0..batch_size { rounded[k] == dithered(raw[k], hashes[k], gain, depth) } by {
    round_is_models(raw[k], hashes[k], gain, depth)
  }

  for k in 0..batch_size { parts[k] = parts_between(rounded[k], scaled[k], depth) }
  for k in 0..batch_size { words[k] = rounded[k] }
  for row in 0..batch_size / lanes {
    for lane in 0..lanes {
      tally.add(lane, raw[row * lanes + lane], parts[row * lanes + lane])
    }
  }
}

// The hot loop, which takes whole batches. Returns the extremes that the words had.
simd fn apply_to_batches(
  edit words: [i32],
  key: noise.PageKey,
  first_offset: Size,
  gain: Factor,
  depth: Depth,
) -> (Extremes, Residue) {
  require first_offset + words.size <= noise.page_size, words.size % batch_size == 0
  claim are_dithered(words, old words, key, first_offset, gain, depth)
  claim result.0.are_those_of(old words)

  simd512.enable()
  var tally = Tally {}, at: Size = 0
  while at + batch_size <= words.size {
    invariant at % batch_size == 0, at <= words.size
    invariant words[at..] == (old words)[at..]
    invariant are_dithered(words[..at], (old words)[..at], key, first_offset, gain, depth)
    invariant tally.covers((old words)[..at])
    invariant tally.has_only(old words)

    hashes = key.hashes<batch_size>(u32(first_offset + at))
    apply_to_batch(edit words[at..at + batch_size], hashes, gain, depth, edit tally)
    at += batch_size
  }

  tally.totals(words.size)
}

// Does the same for any number of words, more slowly.
simd fn apply_to_rest(
  edit words: [i32],
  key: noise.PageKey,
  first_offset: Size,
  gain: Factor,
  depth: Depth,
) -> (Extremes, Residue) {
  require first_offset + words.size <= noise.page_size
  claim are_dithered(words, old words, key, first_offset, gain, depth)
  claim result.0.are_those_of(old words)

  extremes = Extremes.of(words)
  var sum_of_squares: u32 = 0, largest: u32 = 0
  for i in 0..words.size {
    invariant words[i..] == (old words)[i..]
    invariant are_dithered(words[..i], (old words)[..i], key, first_offset, gain, depth)

    proof round_is_models(words[i], key.hash(u32(first_offset + i)), gain, depth)
    scaled = level.scale(words[i], gain)
    words[i] = round(scaled, noise.triangular(key.hash(u32(first_offset + i)), depth), depth)
    parts = parts_between(words[i], scaled, depth)
    sum_of_squares = sum_of_squares +% parts *% parts
    largest = max(largest, parts)
  }

  (extremes, Residue { samples: words.size, sum_of_squares, largest })
}

// Dithers the words that start at sample `position` of the stream's track. If it fails, they're of
// no use.
pub fn apply(
  edit words: [i32],
  position: Size,
  stream: noise.Stream,
  gain: Factor,
  depth: Depth,
) -> Residue {
  // Nothing wraps around, and words that have headroom are never refused.
  claim if succeeds {
    every i, word in words { is_close(word, level.scale((old words)[i], gain), depth) }
  }

  claim if succeeds {
    every i in 0..words.size {
      words[i]
        == model.dithered(model.times((old words)[i], gain), stream.draws(position + i), depth)
    }
  }

  claim succeeds == Extremes.of(old words).has_headroom(gain, depth)

  var residue = Residue {}, at: Size = 0
  while at < words.size {
    invariant words[at..] == (old words)[at..]
    invariant every i in 0..at { level.is_safe(level.scale((old words)[i], gain), depth) }
    invariant every i in 0..at {
      words[i]
        == model.dithered(model.times((old words)[i], gain), stream.draws(position + i), depth)
    }

    key = stream.key((position + at) / noise.page_size)
    offset = (position + at) % noise.page_size
    in_page = min(noise.page_size - offset, words.size - at)
    end = at + if in_page < batch_size { in_page } else { in_page - in_page % batch_size }
    (extremes, left) = if in_page < batch_size {
      apply_to_rest(edit words[at..end], key, offset, gain, depth)
    } else {
      apply_to_batches(edit words[at..end], key, offset, gain, depth)
    }

    // The loops' sums wrap, since a guard would keep them from being vectorized.
    if not extremes.has_headroom(gain, depth) { fail NoHeadroom {} }
    prove every i in at..end {
      words[i]
        == model.dithered(model.times((old words)[i], gain), stream.draws(position + i), depth)
    } by {
      noise.hash_is_models(stream, position + i)
      headroom_keeps_in_range((old words)[i], stream.draws(position + i), gain, depth)
    }

    residue = residue.merged(left)
    at = end
  }

  residue
}
