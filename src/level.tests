test "extremes are the lowest and highest words, or zero" (words: List<i32>) {
  with_zero = words + [0]
  extremes = Extremes.of(words)
  expect extremes.low == with_zero.min()
  expect extremes.high == with_zero.max()
}

test "merged extremes are those of both parts" (first: List<i32>, second: List<i32>) {
  expect Extremes.of(first).merged(Extremes.of(second)) == Extremes.of(first + second)
}

test "silence, and music that stays clear of full scale, keep their level" {
  expect Extremes {}.safe_gain(16) == unity
  expect Extremes { low: -32_767 * 65_536, high: 32_766 * 65_536 }.safe_gain(16) == unity
}

test "full scale is turned down by just the room that dither needs" {
  expect Extremes { high: i32.max_value() }.safe_gain(16) == unity - 3 * unity / 65_536
  expect Extremes { low: i32.min_value() }.safe_gain(16) == unity - unity / 65_536
  expect Extremes { high: i32.max_value() }.safe_gain(2) == unity / 4
}

test "a wide word is scaled exactly" (word: WideWord, factor: Factor) {
  product = i128(word) * i128(factor)
  expect i128(scale_wide(word, factor)) == product >> 30
}

test "an over is turned down just as far as it must be" {
  depth: Depth = each(2..25)
  peak = each(1 << 31, 3 << 31, 16 << 31)
  hot = each(Extremes { high: peak }, Extremes { low: -peak - 1 })
  expect hot.has_over()
  expect hot.has_headroom(hot.safe_gain(depth), depth)
  expect not hot.has_headroom(hot.safe_gain(depth) + 1, depth)
}

test "full scale isn't an over" {
  expect not Extremes { low: i32.min_value(), high: i32.max_value() }.has_over()
}

test "a wide word that's still past full scale after the gain is noticed" {
  var words = [i32(0); 3]
  expect scale_to_fit([-2 << 31, (2 << 31) - 1, 7], unity / 2, edit words)
  expect words == [i32.min_value(), i32.max_value(), 3]
  expect not scale_to_fit([0, each(2 << 31, (-2 << 31) - 1, 16 << 31), 0], unity / 2, edit words)
}
