import ./tracks { Format }

// Surveys a mono track of 32-bit samples in two blocks.
fn surveyed(words: [i32], cut: Size = 0) -> Survey {
  track = Track {
    number: 1,
    format: Format { encoding: :signed32, channels: 1, rate: 100 },
    frames: words.size,
  }

  var bytes = List.filled(4 * words.size, u8(0))
  pcm.pack(words, :signed32, edit bytes)
  var found = Survey.of_block(track, bytes[..4 * cut], 0)
  found.append(Survey.of_block(track, bytes[4 * cut..], cut))
  Survey { ..found, silent_runs: silence.gaps(track, found.silent_runs) }
}

test "the bits that a track uses don't depend on its container or its loudness" {
  expect surveyed([]).bits_used() == 0
  expect surveyed([0, 0]).bits_used() == 0
  expect surveyed([i32.min_value()]).bits_used() == 1
  expect surveyed([0x7fff_0000, -0x1_0000]).bits_used() == 16
  expect surveyed([0x1_0000]).bits_used() == 16
  expect surveyed([0x4000_0000, -0x1000]).bits_used() == 20
  expect surveyed([-1]).bits_used() == 32
}

test "one fine sample is noticed, wherever it is" {
  var words = List.filled(2 * pcm.tile_size + 3, i32(0x1_0000))
  expect surveyed(words).fits(16)
  words[each(0, pcm.tile_size - 1, pcm.tile_size, words.size - 1)] = -0x8000
  expect not surveyed(words).fits(16)
  expect surveyed(words).after_fades == Extremes { low: -0x8000, high: 0x1_0000 }
}

test "a survey doesn't depend on where its blocks are cut" (words: List<i32>, cut: Size) {
  expect surveyed(words, cut % (words.size + 1)) == surveyed(words)
}

test "a scan finds what the unpacked words have" (bytes: List<u8>, encoding: IntegerEncoding) {
  var words = List.filled(bytes.size / encoding.width, i32(0)), set_bits: u32 = 0
  samples = bytes[..encoding.width * words.size]
  pcm.unpack(samples, encoding, edit words)
  for word in words { set_bits |= u32.wrap(word) }
  absolute_sum = u64(words.sum(word => Int(word).abs()))
  expect scan(samples, encoding) == Scan { set_bits, absolute_sum, extremes: Extremes.of(words) }
}

// Surveys a mono track of floats, whose first sample is faded to nothing.
fn surveyed_floats(samples: [F32]) -> Survey {
  format = Format { encoding: :float32, channels: 1, rate: 100 }
  var bytes = List<u8>()
  for sample in samples { bytes.put_le32(sample.bits()) }
  Survey.of_block(Track { number: 1, format, frames: samples.size, fade_in: 1 }, bytes, 0)
}

test "floats go by their nearest words" {
  found = surveyed_floats([0.5, 1e-12, -0.0, -1.0, F32(1.0).ldexp(-15)])
  expect found.bits_used() == 16 and found.fits(16)
  expect found.silent_runs == [Span { start: 1, end: 3 }]
}

test "a track with an over never fits, even if it's faded away" {
  over: F32 = each(1.0, F32(-1.0).nextafter(-2.0), 16.0, -16.0)
  found = surveyed_floats([over, 0.5])
  expect found.has_over() and not found.fits(24) and not found.has_wild_sample()
  expect found.after_fades == Extremes { high: 1 << 30 }
}

test "the absolute sum has overs at their full size, before the fades, and wraps around" {
  expect surveyed([-3 * 256, i32.min_value(), 5]).absolute_sum == 768 + (1 << 31) + 5
  expect surveyed_floats([-16.0, 1.5]).absolute_sum == 35 << 30

  var found = Survey { absolute_sum: u64.max_value() }
  found.append(surveyed([-3]))
  expect found.absolute_sum == 2
}

test "a wild sample is noticed, even inside a fade" {
  expect surveyed_floats([each(F32.nan(), -F32.infinity(), 16.00001), 0.5]).has_wild_sample()
}

test "a scan of floats finds what their unpacked words have" (bytes: List<u8>) {
  var words = List.filled(bytes.size / 4, WideWord(0)), set_bits: u32 = 0
  samples = bytes[..4 * words.size]
  pcm.unpack_floats(samples, edit words)
  for word in words { set_bits |= u32.wrap(word) }
  absolute_sum = u64(words.sum(word => word.abs()))
  expect scan(samples, :float32)
    == Scan { set_bits, absolute_sum, extremes: WideWord.extremes(words) }
}
