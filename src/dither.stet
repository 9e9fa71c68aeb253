// Applies the gain, adds noise, rounds to the target depth, and measures the error that's left.
import ./level { Extremes, Factor }
import ./noise
import ./pcm { Depth }

// The error is counted in whole parts of a step, so its totals don't depend on how a track is cut.
pub const parts_per_step = 256

// The error that's left in some dithered samples, in parts of a step.
pub data Residue { samples: Size = 0, sum_of_squares: Size = 0, largest: Size = 0 }

pub fn Residue.merged(self, other: Residue) -> Residue {
  Residue {
    samples: @samples + other.samples,
    sum_of_squares: @sum_of_squares + other.sum_of_squares,
    largest: max(@largest, other.largest),
  }
}

// The words are too loud for the gain, so one of them might clip.
pub type NoHeadroom {}

// `rounded` is the multiple of a step that's nearest to `exact`, and the higher one in a tie. This
// is in unlimited numbers, so it's false of a word that was clamped, or that wrapped around.
spec fn is_nearest_step(rounded: Int, exact: Int, depth: Depth) -> Bool {
  step = Int(pcm.step(depth))
  rounded % step == 0 and -step < 2 * (rounded - exact) <= step
}

// A finished word is on a step, and under a step and a half from what was wanted.
spec fn is_close(finished: Int, wanted: Int, depth: Depth) -> Bool {
  step = Int(pcm.step(depth))
  finished % step == 0 and -3 * step < 2 * (finished - wanted) < 3 * step
}

inline fn round(word: i32, added: i32, depth: Depth) -> i32 {
  claim if level.is_safe(word, depth) and -pcm.step(depth) < added < pcm.step(depth) {
    is_nearest_step(result, word + added, depth)
  }

  step = pcm.step(depth)
  (word +% added +% step / 2) & -step
}

// With the gain that was chosen for some words, no noise can make any of them clip.
pub proof fn no_sample_clips(extremes: Extremes, depth: Depth, word: i32, hash: u32) {
  require extremes.low <= word <= extremes.high

  spec scaled = level.scale(word, extremes.safe_gain(depth))
  spec added = noise.triangular(hash, depth)
  claim is_nearest_step(round(scaled, added, depth), scaled + added, depth)
}

// The hot loop. Its sums wrap, since a guard would keep it from being vectorized, and it's the
// caller that checks for headroom.
simd fn apply_in_page(
  edit words: [i32],
  key: noise.PageKey,
  first_offset: Size,
  gain: Factor,
  depth: Depth,
) -> Residue {
  require first_offset + words.size <= noise.page_size
  proved require every word in words { level.is_safe(level.scale(word, gain), depth) }
  claim every i, word in words { is_close(word, level.scale((old words)[i], gain), depth) }

  // An error is under 384 parts, so a page of squares fits in 32 bits.
  var sum_of_squares: u32 = 0, largest: u32 = 0
  half_part = u32(pcm.step(depth)) / (2 * parts_per_step)
  for i in 0..words.size {
    scaled = level.scale(words[i], gain)
    words[i] = round(scaled, noise.triangular(key.hash(u32(first_offset + i)), depth), depth)
    parts = ((words[i] -% scaled).abs() +% half_part) >> (24 - depth)
    sum_of_squares = sum_of_squares +% parts *% parts
    largest = max(largest, parts)
  }

  Residue { samples: words.size, sum_of_squares, largest }
}

// Dithers the words that start at sample `position` of the stream's track.
pub fn apply(
  edit words: [i32],
  position: Size,
  stream: noise.Stream,
  gain: Factor,
  depth: Depth,
) -> Residue {
  // Nothing wraps around, and words that have headroom are never refused.
  claim if succeeds {
    every i, word in words { is_close(word, level.scale((old words)[i], gain), depth) }
  }

  claim succeeds == Extremes.of(old words).has_headroom(gain, depth)

  if not Extremes.of(words).has_headroom(gain, depth) { fail NoHeadroom {} }

  var residue = Residue {}, at: Size = 0
  while at < words.size {
    key = stream.key((position + at) / noise.page_size)
    offset = (position + at) % noise.page_size
    end = min(at + noise.page_size - offset, words.size)
    residue = residue.merged(apply_in_page(edit words[at..end], key, offset, gain, depth))
    at = end
  }

  residue
}
