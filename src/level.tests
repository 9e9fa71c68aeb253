test "extremes are the lowest and highest words, or zero" (words: List<i32>) {
  with_zero = words + [0]
  extremes = Extremes.of(words)
  expect extremes.low == with_zero.min()
  expect extremes.high == with_zero.max()
}

test "merged extremes are those of both parts" (first: List<i32>, second: List<i32>) {
  expect Extremes.of(first).merged(Extremes.of(second)) == Extremes.of(first + second)
}

test "silence, and music that stays clear of full scale, keep their level" {
  expect Extremes {}.safe_gain(16) == unity
  expect Extremes { low: -32_767 * 65_536, high: 32_766 * 65_536 }.safe_gain(16) == unity
}

test "full scale is turned down by just the room that dither needs" {
  expect Extremes { high: i32.max_value() }.safe_gain(16) == unity - 3 * unity / 65_536
  expect Extremes { low: i32.min_value() }.safe_gain(16) == unity - unity / 65_536
  expect Extremes { high: i32.max_value() }.safe_gain(2) == unity / 4
}
