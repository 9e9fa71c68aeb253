// Lemmas about cutting and joining the model's lists.
part of model

pub proof fn words_of_slice(bytes: [u8], encoding: Encoding, from: Int, to: Int) {
  spec width = encoding.width

  require 0 <= from <= to, to * width <= bytes.size

  claim every i in 0..to - from {
    word(bytes[from * width..to * width], encoding, i) == word(bytes, encoding, from + i)
  }
}

// `from` and `to` are numbers of samples, and `from` is the first of frame `start`.
pub proof fn levels_of_slice(
  track: Track,
  bytes: [u8],
  first_frame: Int,
  start: Int,
  from: Int,
  to: Int,
) {
  spec (width, channels) = (track.format.encoding.width, track.format.channels)

  require 0 <= from <= to, to * width <= bytes.size, from == (start - first_frame) * channels

  claim to <= bytes.size / width
  claim levels(track, bytes[from * width..to * width], start)
    == levels(track, bytes, first_frame)[from..to]
  claim fading_levels(track, bytes[from * width..to * width], start)
    == fading_levels(track, bytes, first_frame)[from..to]

  words_of_slice(bytes, track.format.encoding, from, to)
  prove every i in 0..to - from { first_frame + (from + i) / channels == start + i / channels }
}

// Some whole frames, and the ones that follow them.
pub proof fn frames_join(track: Track, a: [u8], b: [u8], first_frame: Int, next_frame: Int) {
  spec encoding = track.format.encoding
  spec width = encoding.width
  spec channels = track.format.channels

  require a.size == (next_frame - first_frame) * channels * width

  claim words(a + b, encoding) == words(a, encoding) + words(b, encoding)
  claim levels(track, a + b, first_frame)
    == levels(track, a, first_frame) + levels(track, b, next_frame)
  claim fading_levels(track, a + b, first_frame)
    == fading_levels(track, a, first_frame) + fading_levels(track, b, next_frame)

  spec count = (next_frame - first_frame) * channels
  prove a.size / width == count, a.size % width == 0

  prove every i in count..(a + b).size / width {
    first_frame + i / channels == next_frame + (i - count) / channels
  }
}

pub proof fn cuts_join(track: Track, stored: [u8], start: Int, middle: Int, end: Int) {
  require 0 <= start <= middle <= end, end * track.format.frame_bytes() <= stored.size
  claim cut(track, stored, start, end)
    == cut(track, stored, start, middle) + cut(track, stored, middle, end)
  claim cut(track, stored, start, middle).size == (middle - start) * track.format.frame_bytes()
}

proof fn zeros_of_joined(a: [u8], b: [u8], encoding: Encoding, count: Int, from: Int, to: Int) {
  require a.size == count * encoding.width, 0 <= from
  claim are_zeros(a + b, encoding, count + from, count + to) == are_zeros(b, encoding, from, to)

  prove every i in from..to { word(a + b, encoding, count + i) == word(b, encoding, i) }
}

pub proof fn silences_join(a: [u8], b: [u8], format: Format, frames: Int) {
  require a.size == frames * format.frame_bytes()
  claim silent_frames(a, format).size == frames
  claim silent_frames(a + b, format) == silent_frames(a, format) + silent_frames(b, format)

  spec all = silent_frames(a + b, format)
  spec (encoding, channels) = (format.encoding, format.channels)
  spec count = frames * channels
  prove all.size == frames + silent_frames(b, format).size
  prove every i in 0..count { word(a + b, encoding, i) == word(a, encoding, i) }

  prove every frame in frames..all.size {
    all[frame] == silent_frames(b, format)[frame - frames]
  } by {
    zeros_of_joined(
      a,
      b,
      encoding,
      count,
      (frame - frames) * channels,
      (frame - frames + 1) * channels,
    )
  }
}

pub proof fn gap_words_are_zero(track: Track, stored: [u8], i: Int) {
  spec silent = silent_frames(stored, track.format)

  require 0 <= i, is_in_gap(silent, track.format.rate, i / track.format.channels)

  claim word(stored, track.format.encoding, i) == 0

  spec channels = track.format.channels
  spec frame = i / channels
  prove are_zeros(stored, track.format.encoding, frame * channels, (frame + 1) * channels)
}

// A sample that gets no dither needs none: no gain or fade would change it, and it's on a step.
pub proof fn undithered_word_is_exact(track: Track, stored: [u8], gain: Int, depth: Depth, i: Int) {
  require 0 <= i < stored.size / track.format.encoding.width

  spec frame = i / track.format.channels
  spec sample = word(stored, track.format.encoding, i)
  claim if not is_dithered(track, stored, gain, depth, frame) {
    faded(track, frame, sample) == sample
      and times(sample, gain) == sample
      and sample % step(depth) == 0
      and not is_over(sample)
  }

  if is_in_gap(silent_frames(stored, track.format), track.format.rate, frame) {
    gap_words_are_zero(track, stored, i)
  }
}

pub proof fn all_are_present(maybes: [Int?], all: [Int]) {
  require maybes.size == all.size, every i in 0..all.size { maybes[i] == all[i] }
  claim present(maybes) == all

  if all.size > 0 {
    spec last = all.size - 1
    all_are_present(maybes[..last], all[..last])
  }
}

pub proof fn quiet_word_stays_in_range(word: Int, draws: u32, depth: Depth) {
  claim is_too_loud(word, depth) or -(1 << 31) <= dithered(word, draws, depth) < 1 << 31
}

pub proof fn packed_join(a: [u8], b: [u8], encoding: Encoding, first: [Int], next: [Int]) {
  require are_packed(a, encoding, first), are_packed(b, encoding, next)
  claim are_packed(a + b, encoding, first + next)
}

pub proof fn packing_keeps_steps(word: Int, depth: Depth) {
  require word % step(depth) == 0
  claim round_down(word, 8 * ((depth + 7) / 8)) == word
}
