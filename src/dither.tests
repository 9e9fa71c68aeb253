const stream = noise.Stream { seed: 1, track_number: 1 }

test "the mean follows the music between steps, and the error's power doesn't" {
  step = Int(pcm.step(16))
  count = 1 << 16
  word = each(0, 1, 2, 3, 4, -1, -5) * step / 8
  var words = List.filled(count, i32(word))
  residue = apply(edit words, 0, stream, level.unity, 16)

  // Plain rounding would be off by up to half a step, and chance accounts for about 0.002.
  expect (F64(words.sum(n => Int(n) - word)) / F64(count * step)).abs() < 0.01

  // A sixth of a step squared comes from the noise, and a twelfth from the rounding.
  power = F64(residue.sum_of_squares) / F64(count * parts_per_step * parts_per_step)
  expect (power - 0.25).abs() < 0.005
  expect residue.largest <= 3 * parts_per_step / 2
}

test "full scale stays within a step and a half, at every depth" {
  depth: Depth = each(2..25)
  loud = List.filled_by(4000, i => if i % 2 == 0 { i32.max_value() } else { i32.min_value() })
  gain = Extremes.of(loud).safe_gain(depth)
  var words = copy loud
  _ = apply(edit words, 0, stream, gain, depth)
  for i, word in words {
    expect 2 * (Int(word) - level.scale(loud[i], gain)).abs() < 3 * Int(pcm.step(depth))
  }
}

test "words that might clip are refused" {
  var words = [0, each(i32.max_value() - 98_302, i32.min_value() + 32_766)]
  expect apply(edit words, 0, stream, level.unity, 16) fails NoHeadroom {}
}

test "a cut changes nothing, even at the end of a page or hours into a track" (cut: u8) {
  position = each(noise.page_size, 1 << 32) - 100
  var whole = List.filled_by(256, i => i32(i * 1_234_567))
  var parts = copy whole
  residue = apply(edit whole, position, stream, level.unity, 16)
  first = apply(edit parts[..cut], position, stream, level.unity, 16)
  second = apply(edit parts[cut..], position + cut, stream, level.unity, 16)
  expect parts == whole
  expect first.merged(second) == residue
}

test "one word that might clip is refused, in any lane of a batch or after the last" {
  var words = List.filled(2 * batch_size + 3, i32(0))
  words[each(0..words.size)] = each(i32.max_value() - 98_302, i32.min_value() + 32_766)
  expect apply(edit words, 0, stream, level.unity, 16) fails NoHeadroom {}
}

test "batches give what the simple loop does" (some_words: List<i32>, gain: Factor, depth: Depth) {
  padding = List.filled(some_words.size.round_up(batch_size) - some_words.size, i32(-7))
  var fast = some_words + padding, slow = some_words + padding
  key = stream.key(3)
  expect apply_to_batches(edit fast, key, 5, gain, depth)
    == apply_to_rest(edit slow, key, 5, gain, depth)
  expect fast == slow
}
