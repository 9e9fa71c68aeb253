// Applies the gain, adds noise, rounds to the target depth, and measures the error that's left.
part proofs/dither

import cpu/simd512
import ./level { Extremes, Factor }
import ./model
import ./noise
import ./pcm { Depth }

// The error is counted in whole parts of a step, so its totals don't depend on how a track is cut.
pub const parts_per_step = 256

// The error that's left in some dithered samples, in parts of a step.
pub data Residue { samples: Size = 0, sum_of_squares: Size = 0, largest: Size = 0 }

// It has the number of these errors, the sum of their squares and the largest of them.
pub spec fn Residue.measures(self, errors: [Int]) -> Bool {
  opaque

  @samples == errors.size
    and @sum_of_squares == total_of_squares(errors)
    and (@largest == 0 or errors.has(@largest))
    and every parts in errors { parts <= @largest }
}

pub spec fn Residue.joins(self, a: Residue, b: Residue) -> Bool {
  @samples == a.samples + b.samples
    and @sum_of_squares == a.sum_of_squares + b.sum_of_squares
    and @largest == max(a.largest, b.largest)
}

pub fn Residue.merged(self, other: Residue) -> Residue {
  claim result.joins(self, other)

  Residue {
    samples: @samples + other.samples,
    sum_of_squares: @sum_of_squares + other.sum_of_squares,
    largest: max(@largest, other.largest),
  }
}

// The words are too loud for the gain, so one of them might clip.
pub data NoHeadroom {}

// `rounded` is the multiple of a step that's nearest to `exact`, and the higher one in a tie. This
// is in unlimited numbers, so it's false of a word that was clamped, or that wrapped around.
spec fn is_nearest_step(rounded: Int, exact: Int, depth: Depth) -> Bool {
  step = Int(pcm.step(depth))
  rounded % step == 0 and -step < 2 * (rounded - exact) <= step
}

inline fn round(word: i32, added: i32, depth: Depth) -> i32 {
  claim if level.is_safe(word, depth) and -pcm.step(depth) < added < pcm.step(depth) {
    is_nearest_step(result, word + added, depth)
  }

  step = pcm.step(depth)
  (word +% added +% step / 2) & -step
}

inline fn parts_between(rounded: i32, scaled: i32, depth: Depth) -> u32 {
  half_part = u32(pcm.step(depth)) / (2 * parts_per_step)
  ((rounded -% scaled).abs() +% half_part) >> (24 - depth)
}

// The error that dither leaves in each of the words that start at `position`.
pub spec fn errors(
  words: [i32],
  position: Int,
  stream: noise.Stream,
  gain: Factor,
  depth: Depth,
) -> [Int] {
  opaque

  claim result.size == words.size
  claim every i in 0..words.size {
    result[i] == model.error(model.times(words[i], gain), stream.draws(position + i), depth)
  }

  range_list(0, words.size)
    .map(i => model.error(model.times(words[i], gain), stream.draws(position + i), depth))
}

// The words in the widest vector.
const lanes = 16

// The words that take each step of the hot loop together. One vector's steps would all wait for
// each other.
const batch_size = 4 * lanes

// What each lane has met so far: the words that came in, and the error in those that went out. An
// error is at most 384 parts, so a page of squares fits in 32 bits.
type Tally {
  lows: [i32; lanes] = [0; lanes],
  highs: [i32; lanes] = [0; lanes],
  squares: [u32; lanes] = [0; lanes],
  largest: [u32; lanes] = [0; lanes],
}

inline fn Tally.add(edit self, lane: Size, word: i32, parts: u32) {
  @lows[lane] = min(@lows[lane], word)
  @highs[lane] = max(@highs[lane], word)
  @squares[lane] = @squares[lane] +% parts *% parts
  @largest[lane] = max(@largest[lane], parts)
}

inline fn Tally.add_batch(edit self, words: [i32; batch_size], parts: [u32; batch_size]) {
  proved require every k in 0..batch_size { parts[k] <= 384 }
  claim @has_added(old self, words, parts)

  spec has_room = @squares.sum() + 384 * 384 * batch_size < 1 << 32
  for row in 0..batch_size / lanes {
    for lane in 0..lanes {
      invariant if has_room {
        @squares.sum() == (old @squares).sum() + total_of_squares(parts[..row * lanes + lane])
      }

      @add(lane, words[row * lanes + lane], parts[row * lanes + lane])
    }
  }
}

inline fn Tally.totals(self, samples: Size) -> (Extremes, Residue) {
  claim every lane in 0..lanes {
    result.0.low <= @lows[lane] and @highs[lane] <= result.0.high
  }

  claim level.is_zero_or_among(result.0.low, @lows), level.is_zero_or_among(result.0.high, @highs)
  claim result.1.samples == samples
  claim if @squares.sum() < 1 << 32 { result.1.sum_of_squares == @squares.sum() }
  claim every lane in 0..lanes { @largest[lane] <= result.1.largest }
  claim result.1.largest == 0 or any lane in 0..lanes { @largest[lane] == result.1.largest }

  var low: i32 = 0, high: i32 = 0, sum_of_squares: u32 = 0, largest: u32 = 0
  for lane in 0..lanes {
    low = min(low, @lows[lane])
    high = max(high, @highs[lane])
    sum_of_squares = sum_of_squares +% @squares[lane]
    largest = max(largest, @largest[lane])
  }

  (Extremes { low, high }, Residue { samples, sum_of_squares, largest })
}

inline fn apply_to_batch(
  edit words: [i32],
  hashes: [u32; batch_size],
  gain: Factor,
  depth: Depth,
  edit tally: Tally,
) {
  require words.size == batch_size
  claim every k in 0..batch_size { words[k] == dithered((old words)[k], hashes[k], gain, depth) }
  spec left = errors_in_batch(old words, hashes, gain, depth)
  claim tally.has_added(old tally, old words, left)

  var original = [i32(0); batch_size], scaled = [i32(0); batch_size], rounded = [i32(0); batch_size]
  var parts = [u32(0); batch_size]
  for k in 0..batch_size { original[k] = words[k] }
  for k in 0..batch_size { scaled[k] = level.scale(original[k], gain) }
  for k in 0..batch_size {
    rounded[k] = round(scaled[k], noise.triangular(hashes[k], depth), depth)
  }

  prove every k in 0..batch_size {
    rounded[k] == dithered(original[k], hashes[k], gain, depth)
  } by {
    round_is_models(original[k], hashes[k], gain, depth)
  }

  for k in 0..batch_size { parts[k] = parts_between(rounded[k], scaled[k], depth) }
  prove every k in 0..batch_size { parts[k] == left[k] } by {
    parts_are_models(original[k], hashes[k], gain, depth)
  }

  for k in 0..batch_size { words[k] = rounded[k] }
  tally.add_batch(original, parts)
}

// The hot loop, which takes whole batches. Returns the extremes that the words had.
simd fn apply_to_batches(
  edit words: [i32],
  key: noise.PageKey,
  first_offset: Size,
  gain: Factor,
  depth: Depth,
) -> (Extremes, Residue) {
  require first_offset + words.size <= noise.page_size, words.size % batch_size == 0
  claim are_dithered(words, old words, key, first_offset, gain, depth)
  claim result.0.are_those_of(old words)
  claim result.1.measures(errors_in_page(old words, key, first_offset, gain, depth))

  simd512.enable()
  var tally = Tally {}, at: Size = 0
  while at + batch_size <= words.size {
    invariant at % batch_size == 0, at <= words.size
    invariant words[at..] == (old words)[at..]
    invariant tally.covers((old words)[..at])
    invariant tally.has_only(old words)
    invariant tally.measures(errors_in_page(old words, key, first_offset, gain, depth)[..at])

    hashes = key.hashes<batch_size>(u32(first_offset + at))
    spec all = errors_in_page(old words, key, first_offset, gain, depth)
    spec these = errors_in_batch(words[at..at + batch_size], hashes, gain, depth)
    prove all[..at + batch_size] == all[..at] + these
    apply_to_batch(edit words[at..at + batch_size], hashes, gain, depth, edit tally)
    at += batch_size
  }

  tally.totals(words.size)
}

// Does the same for any number of words, more slowly.
simd fn apply_to_rest(
  edit words: [i32],
  key: noise.PageKey,
  first_offset: Size,
  gain: Factor,
  depth: Depth,
) -> (Extremes, Residue) {
  require first_offset + words.size <= noise.page_size
  claim are_dithered(words, old words, key, first_offset, gain, depth)
  claim result.0.are_those_of(old words)
  claim result.1.measures(errors_in_page(old words, key, first_offset, gain, depth))

  extremes = Extremes.of(words)
  var sum_of_squares: u32 = 0, largest: u32 = 0
  for i in 0..words.size {
    spec left = errors_in_page(old words, key, first_offset, gain, depth)[..i]

    invariant sum_of_squares == total_of_squares(left), sum_of_squares <= 384 * 384 * i
    invariant largest == 0 or left.has(largest), every earlier in left { earlier <= largest }

    proof parts_are_models(words[i], key.hash(u32(first_offset + i)), gain, depth)
    proof round_is_models(words[i], key.hash(u32(first_offset + i)), gain, depth)
    scaled = level.scale(words[i], gain)
    words[i] = round(scaled, noise.triangular(key.hash(u32(first_offset + i)), depth), depth)
    parts = parts_between(words[i], scaled, depth)
    sum_of_squares = sum_of_squares +% parts *% parts
    largest = max(largest, parts)
  }

  (extremes, Residue { samples: words.size, sum_of_squares, largest })
}

// Dithers the words that start at sample `position` of the stream's track. If it fails, they're of
// no use.
pub fn apply(
  edit words: [i32],
  position: Size,
  stream: noise.Stream,
  gain: Factor,
  depth: Depth,
) -> Residue {
  // The model is in unlimited numbers, so nothing wraps around.
  claim if succeeds {
    every i in 0..words.size {
      words[i]
        == model.dithered(model.times((old words)[i], gain), stream.draws(position + i), depth)
    }
  }

  claim if succeeds {
    result.measures(errors(old words, position, stream, gain, depth))
  }

  // Words that have headroom are never refused.
  claim succeeds == Extremes.of(old words).has_headroom(gain, depth)

  var residue = Residue {}, at: Size = 0
  while at < words.size {
    invariant words[at..] == (old words)[at..]
    invariant every i in 0..at { level.is_safe(level.scale((old words)[i], gain), depth) }
    invariant residue.measures(errors(old words, position, stream, gain, depth)[..at])

    key = stream.key((position + at) / noise.page_size)
    offset = (position + at) % noise.page_size
    in_page = min(noise.page_size - offset, words.size - at)
    end = at + if in_page < batch_size { in_page } else { in_page - in_page % batch_size }
    (extremes, left) = if in_page < batch_size {
      apply_to_rest(edit words[at..end], key, offset, gain, depth)
    } else {
      apply_to_batches(edit words[at..end], key, offset, gain, depth)
    }

    // The loops' sums wrap, since a guard would keep them from being vectorized.
    if not extremes.has_headroom(gain, depth) { fail NoHeadroom {} }
    prove every i in at..end {
      words[i]
        == model.dithered(model.times((old words)[i], gain), stream.draws(position + i), depth)
    } by {
      headroom_keeps_in_range((old words)[i], stream.draws(position + i), gain, depth)
    }

    spec all = errors(old words, position, stream, gain, depth)
    spec these = errors_in_page((old words)[at..end], key, offset, gain, depth)
    prove every i in 0..end - at { these[i] == all[at + i] } by {
      noise.hash_is_models(stream, position + at + i)
    }

    prove all[..end] == all[..at] + these
    residue = residue.merged(left)
    at = end
  }

  residue
}
