import ./tracks { Format }

fn track_of(frames: Size, fade_in: Size, fade_out: Size, channels: Channels = 1) -> Track {
  Track {
    number: 1,
    format: Format { encoding: :signed32, channels, rate: 100 },
    frames,
    fade_in,
    fade_out,
  }
}

// Fades some frames of a track whose every word is `word`.
fn faded(track: Track, tile: Span, word: i32 = 64) -> List<i32> {
  var words = List.filled(tile.size() * track.format.channels, word)
  apply(track, tile, edit words)
  words
}

fn all_faded(track: Track) -> List<i32> { faded(track, track.whole()) }

test "a fade runs straight from silence, or to it" {
  expect all_faded(track_of(6, 4, 0)) == [0, 16, 32, 48, 64, 64]
  expect all_faded(track_of(6, 0, 4)) == [64, 64, 48, 32, 16, 0]
  expect all_faded(track_of(3, 1, 1)) == [0, 64, 0]
  expect all_faded(track_of(0, 0, 0)).is_empty()
}

test "a frame's channels fade together" {
  expect all_faded(track_of(3, 0, 2, channels: 3)) == [64, 64, 64, 32, 32, 32, 0, 0, 0]
}

test "fades that overlap are multiplied" {
  expect all_faded(track_of(4, 4, 4)) == [0, 8, 8, 0]
  expect spans(track_of(4, 3, 3)) == [Span { start: 0, end: 4 }]
}

test "a fade of a week doesn't drift, or jump where it ends" {
  week = 7 * 86_400 * 48_000
  track = track_of(2 * week, week, 0)
  expect faded(track, Span { start: week / 2, end: week / 2 + 1 }, 1 << 20) == [(1 << 19) - 1]
  expect faded(track, Span { start: week - 1, end: week + 1 }, 1 << 20) == [(1 << 20) - 1, 1 << 20]
}

test "an over is faded from its own level" {
  var words = List.filled(6, pcm.WideWord(-16 << 31))
  track = track_of(6, 4, 0)
  apply(track, track.whole(), edit words)
  expect words == [0, -4 << 31, -8 << 31, -12 << 31, -16 << 31, -16 << 31]
}
