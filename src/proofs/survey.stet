// The terms and lemmas that tie a survey to the model.
part of survey

// `set_bits` needs just the depth that the words do.
spec fn are_bits_of(set_bits: u32, words: [Int]) -> Bool {
  opaque

  every bits in 0..33 {
    (set_bits % model.step(bits) == 0) == model.are_on_steps(words, bits)
  }
}

proof fn or_fits(a: u32, b: u32, bits: Int) {
  require 0 <= bits <= 32
  claim ((a | b) % model.step(bits) == 0)
    == (a % model.step(bits) == 0 and b % model.step(bits) == 0)
}

proof fn bits_of_both(a: u32, b: u32, first: [Int], second: [Int]) {
  require are_bits_of(a, first), are_bits_of(b, second)
  claim are_bits_of(a | b, first + second)

  prove every bits in 0..33 {
    ((a | b) % model.step(bits) == 0) == model.are_on_steps(first + second, bits)
  } by {
    or_fits(a, b, bits)
  }
}

proof fn bits_of_one(word: Int) { claim are_bits_of(u32.wrap(word), [word]) }

spec fn is_zero_or_in(
  word: Int,
  track: Track,
  fade_spans: [Span],
  tile: Span,
  words: [Int],
) -> Bool {
  word == 0 or any i in 0..words.size {
    words[i] == word and spans.has_frame(fade_spans, tile.start + i / track.format.channels)
  }
}

spec fn FadedExtremes.are_those_of(
  self,
  track: Track,
  fade_spans: [Span],
  tile: Span,
  words: [Int],
) -> Bool {
  @after_fades.are_those_of(words)
    and is_zero_or_in(@inside_fades.low, track, fade_spans, tile, words)
    and is_zero_or_in(@inside_fades.high, track, fade_spans, tile, words)
    and every i in 0..words.size {
      if spans.has_frame(fade_spans, tile.start + i / track.format.channels) {
        @inside_fades.low <= words[i] <= @inside_fades.high
      }
    }
}

proof fn floats_are_in_order(a: u32, b: u32) {
  claim if a < 1 << 31 { pcm.float_word(a) >= 0 } else { pcm.float_word(a) <= 0 }
  claim if a <= b < 1 << 31 { pcm.float_word(a) <= pcm.float_word(b) } by bits
  claim if 1 << 31 <= a <= b { pcm.float_word(a) >= pcm.float_word(b) } by bits
}

// A track is found to fit just if every one of its samples does.
pub proof fn fit_is_true(found: Survey, track: Track, stored: [u8], depth: Depth) {
  require found.describes(track, stored, 0)
  claim found.fits(depth) == model.fit(model.words(stored, track.format.encoding), depth)
}

// It makes no difference where a track is cut into blocks or stripes.
pub proof fn joined_describes_both(
  all: Survey,
  first: Survey,
  next: Survey,
  track: Track,
  stored: [u8],
  start: Int,
  middle: Int,
  end: Int,
) {
  require 0 <= start <= middle <= end, end * track.format.frame_bytes() <= stored.size
  require all.joins(first, next)
  require first.describes(track, model.cut(track, stored, start, middle), start)
  require next.describes(track, model.cut(track, stored, middle, end), middle)
  claim all.describes(track, model.cut(track, stored, start, end), start)

  spec (a, b) = (model.cut(track, stored, start, middle), model.cut(track, stored, middle, end))
  model.cuts_join(track, stored, start, middle, end)
  model.frames_join(track, a, b, start, middle)
  model.silences_join(a, b, track.format, middle - start)
  bits_of_both(
    first.set_bits,
    next.set_bits,
    model.words(a, track.format.encoding),
    model.words(b, track.format.encoding),
  )
  silence.runs_join(
    first.silent_runs,
    next.silent_runs,
    model.silent_frames(a, track.format),
    model.silent_frames(b, track.format),
    track.format.rate,
    start,
  )
}

pub proof fn nothing_is_described(track: Track, stored: [u8], start: Int) {
  claim Survey {}.describes(track, model.cut(track, stored, start, start), start)
}
