// The terms and lemmas that tie a survey to the model.
part of survey

// `set_bits` needs just the depth that the words do.
spec fn are_bits_of(set_bits: u32, words: [Int]) -> Bool {
  opaque

  every bits in 0..33 { (set_bits % model.step(bits) == 0) == model.fit(words, bits) }
}

proof fn or_fits(a: u32, b: u32, bits: Int) {
  require 0 <= bits <= 32
  claim ((a | b) % model.step(bits) == 0)
      == (a % model.step(bits) == 0 and b % model.step(bits) == 0) by {
    cases bits
  }
}

proof fn bits_of_both(a: u32, b: u32, first: [Int], second: [Int]) {
  require are_bits_of(a, first), are_bits_of(b, second)
  claim are_bits_of(a | b, first + second)

  prove every bits in 0..33 {
    ((a | b) % model.step(bits) == 0) == model.fit(first + second, bits)
  } by {
    or_fits(a, b, bits)
  }
}

proof fn bits_of_one(word: i32) {
  claim are_bits_of(u32.wrap(word), [word])

  prove every bits in 0..33 {
    (u32.wrap(word) % model.step(bits) == 0) == (word % model.step(bits) == 0)
  } by {
    cases bits
  }
}

spec fn is_zero_or_in(word: Int, track: Track, spans: [Span], tile: Span, words: [i32]) -> Bool {
  word == 0 or any i in 0..words.size {
    words[i] == word and tracks.has_frame(spans, tile.start + i / track.format.channels)
  }
}

// A track is found to fit just if every one of its samples does.
pub proof fn fit_is_true(found: Survey, track: Track, raw: [u8], depth: Depth) {
  require found.has_levels_of(track, raw, 0)
  claim found.fits(depth) == model.fit(model.words(raw, track.format.width), depth)
}
