// The terms and lemmas that tie the dither loops to the model.
part of dither

// What the loops make of one word. It only wraps if the word has no headroom.
spec fn dithered(word: i32, hash: u32, gain: Factor, depth: Depth) -> i32 {
  opaque

  i32.wrap(model.dithered(model.times(word, gain), hash, depth))
}

spec fn are_dithered(
  after: [i32],
  before: [i32],
  key: noise.PageKey,
  first_offset: Int,
  gain: Factor,
  depth: Depth,
) -> Bool {
  after.size == before.size and every i in 0..after.size {
    after[i] == dithered(before[i], key.hash(u32.wrap(first_offset + i)), gain, depth)
  }
}

proof fn round_is_models(word: i32, hash: u32, gain: Factor, depth: Depth) {
  claim round(level.scale(word, gain), noise.triangular(hash, depth), depth)
      == dithered(word, hash, gain, depth) by {
    cases depth
  }
}

proof fn headroom_keeps_in_range(word: i32, hash: u32, gain: Factor, depth: Depth) {
  require level.is_safe(level.scale(word, gain), depth)
  claim dithered(word, hash, gain, depth)
      == model.dithered(model.times(word, gain), hash, depth) by {
    cases depth
  }
}

spec fn error(word: i32, hash: u32, gain: Factor, depth: Depth) -> Int {
  opaque

  claim 0 <= result <= 384

  model.error(model.times(word, gain), hash, depth)
}

proof fn parts_are_models(word: i32, hash: u32, gain: Factor, depth: Depth) {
  claim parts_between(dithered(word, hash, gain, depth), level.scale(word, gain), depth)
    == error(word, hash, gain, depth)
}

spec fn errors_in_batch(
  words: [i32],
  hashes: [u32; batch_size],
  gain: Factor,
  depth: Depth,
) -> [Int] {
  opaque

  require words.size == batch_size
  claim result.size == batch_size
  claim every k in 0..batch_size { result[k] == error(words[k], hashes[k], gain, depth) }

  range_list(0, batch_size).map(k => error(words[k], hashes[k], gain, depth))
}

spec fn errors_in_page(
  words: [i32],
  key: noise.PageKey,
  first_offset: Int,
  gain: Factor,
  depth: Depth,
) -> [Int] {
  opaque

  claim result.size == words.size
  claim every i in 0..words.size {
    result[i] == error(words[i], key.hash(u32.wrap(first_offset + i)), gain, depth)
  }

  range_list(0, words.size)
    .map(i => error(words[i], key.hash(u32.wrap(first_offset + i)), gain, depth))
}

spec fn total_of_squares(errors: [Int]) -> Int {
  claim result >= 0
  claim if every parts in errors { 0 <= parts <= 384 } { result <= 384 * 384 * errors.size }

  errors.sum(parts => parts * parts)
}

spec fn Tally.covers(self, words: [i32]) -> Bool {
  every i in 0..words.size { @lows[i % lanes] <= words[i] <= @highs[i % lanes] }
}

spec fn Tally.has_only(self, words: [i32]) -> Bool {
  every lane in 0..lanes {
    level.is_zero_or_among(@lows[lane], words) and level.is_zero_or_among(@highs[lane], words)
  }
}

spec fn Tally.measures(self, errors: [Int]) -> Bool {
  @squares.sum() == total_of_squares(errors)
    and (every lane in 0..lanes { @largest[lane] == 0 or errors.has(@largest[lane]) })
    and every i in 0..errors.size { errors[i] <= @largest[i % lanes] }
}

// This is the tally `before`, with one more batch of words and of their errors.
spec fn Tally.has_added(self, before: Tally, words: [i32], errors: [Int]) -> Bool {
  @covers(words)
    and (every k in 0..errors.size { errors[k] <= @largest[k % lanes] })
    and (every lane in 0..lanes {
      (low, high, largest) = (@lows[lane], @highs[lane], @largest[lane])
      (low == before.lows[lane] or (low < before.lows[lane] and words.has(low)))
        and (high == before.highs[lane] or (high > before.highs[lane] and words.has(high)))
        and (largest == before.largest[lane]
          or (largest > before.largest[lane] and errors.has(largest)))
    })
    and (before.squares.sum() + 384 * 384 * batch_size >= 1 << 32
      or @squares.sum() == before.squares.sum() + total_of_squares(errors))
}
