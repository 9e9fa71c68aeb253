import system { FakeDisk }
import /test/plain
import /test/wavs { Wrapping }

with Fs, Disk, FileInfo, FileControl = FakeDisk.new()

fn read(bytes: [u8]) -> Wav {
  Fs.files["take"] = copy bytes
  Wav.read(io.open("take"), bytes.size)
}

const stereo = plain.Format { bits: 24, channels: 2, rate: 48_000, is_wav: true }
const two_frames = wavs.Chunk { id: "data", body: List.filled(12, u8(7)) }

// A stereo WAV, with one of its format's fields changed.
fn with_field(at: Size, value: u16, speakers: u32? = none) -> List<u8> {
  var format = wavs.format_chunk(stereo, speakers)
  format.body.store_le16(at, value)
  wavs.riff([format, two_frames])
}

test "a WAV is told from samples that only look a little like one" {
  expect starts_one("RIFF....WAVEfmt ")
  expect not starts_one(each("", "RIFF", "RIFF....AIFF", "RIFX....WAVE"))
}

test "a WAV's format and samples are found, whatever is around them" (seed: u64, frames: u8) {
  encoding: Encoding = each(:unsigned8, :signed16, :signed24, :signed32, :float32)
  stored = plain.Format { ..stereo, bits: 8 * encoding.width, is_float: encoding is :float32 }
  samples = List.filled_by(2 * encoding.width * frames, i => u8.wrap(i))
  bytes = Wrapping.made_up(seed).around(stored, samples)
  expect starts_one(bytes)

  wav = read(bytes)
  expect wav.format == Format { encoding, channels: 2, rate: 48_000 }
  expect bytes[wav.data.start..wav.data.end()] == samples
}

test "samples that are declared at 20 bits are read as their three bytes" {
  bytes = each(with_field(bits_at, 20), with_field(valid_bits_at, 20, speakers: 3))
  expect read(bytes).format.encoding is :signed24
}

test "any other encoding is refused" {
  doubles = wavs.format_chunk(plain.Format { ..stereo, bits: 64, channels: 1, is_float: true })
  bytes = each(
    with_field(tag_at, each(0, 2, float_tag, 6, 7, 0x55)),
    with_field(real_tag_at, 2, speakers: 3),
    with_field(extensible_size - 2, 0, speakers: 3),
    with_field(bits_at, each(0, 33, 64)),
    wavs.riff([doubles, two_frames]),
  )
  expect read(bytes) fails Problem.other_encoding
}

test "a WAV needs a rate, and from 1 to 255 channels" {
  expect read(with_field(rate_at, 0)) fails Problem.no_rate
  expect read(with_field(channels_at, each(0, 256))) fails Problem.channel_count
  expect read(Wrapping {}.around(plain.Format { ..stereo, channels: 255 }, [])).format.channels
    == 255
}

test "of all the orders of up to four chunks, only a format and then data is accepted" {
  order = List.filled_by(each(0..5), _ => each("f", "d", "-")).join("")
  bytes = wavs.riff(order.bytes.map(letter => match letter {
    'f' => wavs.format_chunk(stereo)
    'd' => two_frames
    else => wavs.Chunk { id: "LIST", body: [] }
  }))

  if order.replace("-", "") == "fd" {
    expect read(bytes).data.size == 12
  } else {
    expect read(bytes) fails Problem.wrong_chunks
  }
}

test "a format whose sizes disagree is refused" {
  extensible = wavs.format_chunk(stereo, speakers: 3)
  bytes = each(
    with_field(frame_bytes_at, each(0, 3, 8)),
    with_field(bytes_per_second_at, 0),
    with_field(valid_bits_at, 25, speakers: 3),
    with_field(extra_size_at, each(0, 23), speakers: 3),
    wavs.riff([
      wavs.Chunk { id: "fmt ", body: extensible.body[..each(0, 15, 16, 39)] },
      two_frames,
    ]),
  )
  expect read(bytes) fails Problem.wrong_sizes
}

test "a file that's longer or shorter than it says is refused" {
  bytes = Wrapping {}.around(stereo, two_frames.body)
  expect read(bytes[..each(riff_header_size..bytes.size)]) fails Problem.wrong_sizes
  expect read(bytes + List.filled(each(1, 2, 8), u8(0))) fails Problem.wrong_sizes
}

test "only the very last pad byte may be missing, whether or not it's counted" {
  odd = wavs.Chunk { id: "note", body: [1] }
  var bytes = Wrapping { after_data: [odd] }.around(stereo, two_frames.body)
  _ = bytes.pop()
  bytes[4] -= each(0, 1)
  expect read(bytes).data.size == 12

  bytes.extend(odd.bytes())
  bytes.store_le32(4, u32(bytes.size - 8))
  expect read(bytes) fails Problem.wrong_sizes
}

test "data that ends partway through a frame is refused" {
  expect read(
    Wrapping {}.around(stereo, two_frames.body[..each(1, 3, 11)])
  ) fails Problem.partial_wav_frame
}

// Returns what's written around these finished samples.
fn rewrapped(bytes: [u8], depth: Depth, samples: [u8]) -> List<u8> {
  wav = read(bytes)
  file = io.open("take")
  var written = List<u8>()
  wav.write_head(file, depth, piece => written.extend(piece))
  expect written.size == wav.head_size()
  written.extend(samples)
  wav.write_tail(file, depth, piece => written.extend(piece))
  written
}

test "a last pad byte changes nothing, and no other byte may be past the RIFF chunk's end" {
  mono = plain.Format { ..stereo, channels: 1 }
  size = each(0..4)
  last = each("data", "note", "fact")
  frames = if last == "data" { size } else { 1 }
  after_data: List<wavs.Chunk> = if last == "data" {
    []
  } else {
    [wavs.Chunk { id: last, body: List.filled(size, u8(0)) }]
  }

  proper = Wrapping { after_data }.around(mono, List.filled(3 * frames, u8(0)))

  // The file and its RIFF chunk each end near the end of the last chunk's body.
  (present, counted) = (each(-2..=3), each(-2..=3))
  body_end = proper.size - size % 2
  var bytes = copy proper[..body_end + min(present, 0)]
  bytes.grow_to(body_end + present, each(0, 0xff))
  bytes.store_le32(4, u32(body_end + counted - 8))

  samples = List.filled(2 * frames, u8(2))
  if 0 <= present <= size % 2 and 0 <= counted <= size % 2 {
    expect rewrapped(bytes, 16, samples) == rewrapped(proper, 16, samples)
  } else {
    expect read(bytes) fails Problem.wrong_sizes
  }
}

test "a finished WAV declares whole bytes of integers, and keeps the rest" (
  seed: u64,
  depth: Depth,
) {
  (channels, frames) = each((1, 0), (1, 3), (6, 2))
  (bits, is_float) = each((8, false), (24, false), (32, true))
  format = plain.Format { ..stereo, bits, channels, is_float }
  finished = plain.Format { ..format, bits: depth.round_up(8), is_float: false }
  wrapping = Wrapping.made_up(seed)
  bytes = wrapping.around(format, List.filled(frames * channels * bits / 8, u8(1)))
  samples = List.filled(frames * channels * finished.bits / 8, u8(2))
  expect rewrapped(bytes, depth, samples) == wrapping.finished().around(finished, samples)
}

test "a WAV is too large just if a finished size needs more than 32 bits" {
  mono = plain.Format { ..stereo, bits: 8, channels: 1 }
  wav = read(Wrapping {}.around(mono, []))
  longest = Wav { ..wav, data: Chunk { ..wav.data, size: (1 << 31) - 19 } }
  expect longest.finished_riff_size(16) == (1 << 32) - 2 and not longest.would_be_too_large(16)
  expect Wav { ..wav, data: Chunk { ..wav.data, size: (1 << 31) - 18 } }.would_be_too_large(16)

  fastest = read(Wrapping {}.around(plain.Format { ..mono, rate: 1 << 31 }, []))
  expect fastest.would_be_too_large(9) and not fastest.would_be_too_large(8)
}

test "a damaged WAV is refused, or is finished as one that can be read" (
  seed: u64,
  damage: List<(u8, u8)>,
) {
  var bytes = Wrapping.made_up(seed).around(stereo, two_frames.body)
  for (at, byte) in damage.first_items(2) { bytes[4 + Int(at) % (bytes.size - 4)] = byte }
  wav = read(bytes) catch Problem(_) { return }
  samples = List.filled(wav.finished_data_size(16), u8(2))
  expect read(rewrapped(bytes, 16, samples)).format == wav.finished_format(16)
}
