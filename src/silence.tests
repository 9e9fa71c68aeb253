// L and R have sound in only one byte of one channel, and any other letter is silent.
fn frame_of(letter: u8, encoding: Encoding) -> List<u8> {
  var frame = List.filled(2 * encoding.width, if encoding is :unsigned8 { u8(128) } else { 0 })
  if letter == 'L' {
    frame[if encoding is :float32 { 3 } else { 0 }] ^= 0xc0
  }

  if letter == 'R' { frame[frame.size - 1] ^= 0x40 }
  frame
}

// Takes a picture of a stereo track, in which a dot is a silent frame, and marks its gaps with
// underscores. A gap is three frames long.
fn marked(picture: Str, block_frames: Int, encoding: Encoding = :signed16) -> Text {
  track = Track {
    number: 1,
    format: Format { encoding, channels: 2, rate: 201 },
    frames: picture.size,
  }

  var bytes = List<u8>(), runs = List<Span>()
  for c in picture.bytes { bytes.extend(frame_of(c, encoding)) }
  for i, block in bytes.chunks(2 * encoding.width * block_frames).list() {
    runs.extend(runs_in_block(track, block, i * block_frames))
  }

  var marks = copy picture.bytes
  for gap in gaps(track, runs) { marks[gap.start..gap.end].fill('_') }
  marks.utf8_lossy()
}

test "a gap is a long run of silent frames, or one at an end" {
  block_frames = each(1, 2, 3, 5, 100)
  encoding = each(Encoding.all)
  expect marked("", block_frames, encoding) == ""
  expect marked(".", block_frames, encoding) == "_"
  expect marked("LLLLRRRR", block_frames, encoding) == "LLLLRRRR"
  expect marked(".L.R..L...R.......LR..", block_frames, encoding) == "_L.R..L___R_______LR__"
  expect marked("R...L...R", block_frames, encoding) == "R___L___R"
}

test "every pattern of eleven frames, in blocks of every size" {
  for pattern in 0..1 << 11 {
    picture = pattern.to_radix(2, 11).replace("0", ".").replace("1", "R")
    runs = picture.split('R').list()
    expected = List.filled_by(runs.size, i => {
      is_gap = runs[i].size >= 3 or i == 0 or i == runs.size - 1
      (if is_gap { "_" } else { "." }).repeat(runs[i].size)
    })

    for block_frames in 1..=11 { expect marked(picture, block_frames) == expected.join("R") }
  }
}

test "a float is silent just if its nearest word is zero" {
  bits = each(u32(0), 1, half_step_float, half_step_float + 1, 0x7fc0_0000) | each(u32(0), 1 << 31)
  (at, count) = (each(0, floats_per_row + 1, 2 * floats_per_row), 2 * floats_per_row + 1)
  var bytes = List.filled(4 * count, u8(0))
  bytes.store_le32(4 * at, bits)
  expect count_leading_zero_floats(bytes) == if pcm.float_word(bits) == 0 { count } else { at }
}
