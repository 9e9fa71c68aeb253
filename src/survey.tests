import ./tracks { Format }

// Surveys a mono track of 32-bit samples in two blocks.
fn surveyed(words: [i32], cut: Size = 0) -> Survey {
  track = Track {
    number: 1,
    format: Format { encoding: :signed32, channels: 1, rate: 100 },
    frames: words.size,
  }

  var bytes = List.filled(4 * words.size, u8(0))
  pcm.pack(words, :signed32, edit bytes)
  var found = Survey.of_block(track, bytes[..4 * cut], 0)
  found.append(Survey.of_block(track, bytes[4 * cut..], cut))
  Survey { ..found, silent_runs: silence.gaps(track, found.silent_runs) }
}

test "the bits that a track uses don't depend on its container or its loudness" {
  expect surveyed([]).bits_used() == 0
  expect surveyed([0, 0]).bits_used() == 0
  expect surveyed([i32.min_value()]).bits_used() == 1
  expect surveyed([0x7fff_0000, -0x1_0000]).bits_used() == 16
  expect surveyed([0x1_0000]).bits_used() == 16
  expect surveyed([0x4000_0000, -0x1000]).bits_used() == 20
  expect surveyed([-1]).bits_used() == 32
}

test "one fine sample is noticed, wherever it is" {
  var words = List.filled(2 * pcm.tile_size + 3, i32(0x1_0000))
  expect surveyed(words).fits(16)
  words[each(0, pcm.tile_size - 1, pcm.tile_size, words.size - 1)] = -0x8000
  expect not surveyed(words).fits(16)
  expect surveyed(words).extremes == Extremes { low: -0x8000, high: 0x1_0000 }
}

test "a survey doesn't depend on where its blocks are cut" (words: List<i32>, cut: Size) {
  expect surveyed(words, cut % (words.size + 1)) == surveyed(words)
}

test "a scan finds what the unpacked words have" (bytes: List<u8>, encoding: Encoding) {
  var words = List.filled(bytes.size / encoding.width, i32(0)), set_bits: u32 = 0
  samples = bytes[..encoding.width * words.size]
  pcm.unpack(samples, encoding, edit words)
  for word in words { set_bits |= u32.wrap(word) }
  expect scan(samples, encoding) == (set_bits, Extremes.of(words))
}
