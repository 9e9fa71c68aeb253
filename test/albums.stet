// Makes up albums that are full of edge cases.
import random
import ./plain { Album, Format, Track }
import ./wavs { Wrapping }

fn one_of(edit rng: random.Rng, choices: [Int]) -> Int { choices[rng.below(choices.size)] }

// The nearest floats. A zero may be negative, or be a float that's too small to count.
fn floats(edit rng: random.Rng, levels: [Int]) -> List<u8> {
  var bytes = List<u8>()
  for level in levels {
    eighths = if level.abs() <= 1 { rng.between(-4, 4) } else { 0 }
    sample = F32(8 * level + eighths).ldexp(-34)
    bytes.put_le32((if level == 0 and rng.chance(0.5) { -sample } else { sample }).bits())
  }

  bytes
}

// Strings together passages of silence, of near silence, and of loud or full-scale music. Floating
// point may be up to 16 times as loud.
fn make_track(
  edit rng: random.Rng,
  format: Format,
  target_bits: Int,
  max_passage_frames: Int,
) -> Track {
  some_bits = rng.between(2, 32)
  bits = min(one_of(edit rng, [target_bits, 32, some_bits]), format.bits)
  top = 2.pow(bits - 1) * if format.is_float { one_of(edit rng, [1, 1, 2, 16]) } else { 1 }
  may_be_full_scale = rng.chance(0.3)

  var levels = List<Int>()
  for _ in 0..rng.below(6) {
    limit = one_of(edit rng, [0, 0, 1, top / 2, if may_be_full_scale { 2 * top } else { 1 }])
    for _ in 0..rng.between(1, max_passage_frames) * format.channels {
      levels.push(rng.between(-limit, limit).clamp(-top, top - 1) * 2.pow(32 - bits))
    }
  }

  frames = levels.size / format.channels
  fade_in = if rng.chance(0.3) { rng.between(0, frames) } else { 0 }
  fade_out = if rng.chance(0.3) { rng.between(0, frames) } else { 0 }
  bytes = if format.is_float { floats(edit rng, levels) } else { format.encode(levels) }
  Track { format, bytes, fade_in, fade_out }
}

fn raw_format(edit rng: random.Rng, max_passage_frames: Int, channels: Int?) -> Format {
  Format {
    bits: one_of(edit rng, [8, 16, 24, 24, 32]),
    channels: channels else one_of(edit rng, [1, 2, 2, 3, 6]),
    rate: rng.between(1, min(100 * max_passage_frames, 192_000)),
  }
}

// An album of raw tracks. It has one of the usual numbers of channels, unless `channels` says
// otherwise.
pub fn make(seed: u64, max_passage_frames: Int, channels: Int? = none) -> Album {
  var rng = random.new(seed)
  some_bits = rng.between(2, 24)
  format = raw_format(edit rng, max_passage_frames, channels)
  target_bits = one_of(edit rng, [16, some_bits])
  tracks = List.filled_by(rng.between(1, 3), _ => {
    make_track(edit rng, format, target_bits, max_passage_frames)
  })

  Album { tracks, target_bits, seed }
}

// An album of WAVs, each in its own format, and perhaps some raw tracks in the usual one.
pub fn make_mixed(seed: u64, max_passage_frames: Int, channels: Int? = none) -> Album {
  var rng = random.new(seed)
  some_bits = rng.between(2, 24)
  raw = Format { bits: 8 * rng.between(1, 4), channels: 2, rate: 44_100 }
  target_bits = one_of(edit rng, [8, 16, some_bits])
  tracks = List.filled_by(rng.between(1, 4), _ => {
    wav = Format { ..raw_format(edit rng, max_passage_frames, channels), is_wav: true }
    float = Format { ..wav, bits: 32, is_float: true }
    format = [raw, wav, wav, float, float][rng.below(5)]
    make_track(edit rng, format, target_bits, max_passage_frames)
  })

  Album { tracks, target_bits, seed }
}

// Asks for a gain, which is often at an end of its range, or within a millionth of a decibel of the
// highest that the album has room for.
pub fn with_gain(album: Album) -> Album {
  var rng = random.new(~album.seed_for(album.tracks[0]))
  highest = -20e6 * (F64(album.highest_gain()) / F64(plain.unity)).log10()
  edge = highest.to_int() else panic("no album is turned down to nothing")
  anywhere = rng.between(0, 60_000_000)
  Album {
    ..album,
    asked_cut: one_of(edit rng, [0, edge, edge + 1, anywhere, anywhere, 60_000_000]),
  }
}

pub fn without_seed(album: Album) -> Album { Album { ..album, seed: none } }

// The same music as a raw track's. Floating point holds up to 24 bits exactly.
fn as_wav(track: Track, is_float: Bool) -> Track {
  levels = track.format.decode(track.bytes)
  format = Format { ..track.format, is_wav: true }
  if not is_float {
    return Track { ..track, format, bytes: format.encode(levels) }
  }

  bytes = levels.flat_map(level => F32(level).ldexp(-31).bits().le_bytes().list())
  Track { ..track, format: Format { ..format, bits: 32, is_float }, bytes }
}

pub fn as_wavs(album: Album, is_float: Bool) -> Album {
  Album { ..album, tracks: album.tracks.map(track => as_wav(track, is_float)) }
}

// Music at half of full scale, in `bits` bits.
fn music(edit rng: random.Rng, samples: Int, bits: Int) -> List<Int> {
  limit = 2.pow(bits - 2)
  step = 2.pow(32 - bits)
  List.filled_by(samples, _ => rng.between(-limit, limit) * step)
}

// A stereo track of three stripes, which only its last stripe shows to need dither and a lower
// gain. The shortest gap lies across the first seam, and across the second lie a silence that's one
// frame shorter, and a fade.
pub fn with_seams(stripe_bytes: Int) -> Album {
  var rng = random.new(1)
  stripe = stripe_bytes / 6
  var levels = music(edit rng, 2 * (2 * stripe + 100_000), bits: 16)
  levels[2 * (stripe - 240)..2 * (stripe + 240)].fill(0)
  levels[2 * (2 * stripe - 240)..2 * (2 * stripe + 239)].fill(0)
  levels[2 * (2 * stripe + 60_000)] = (1 << 31) - 256
  format = Format { bits: 24, channels: 2, rate: 48_000 }
  track = Track {
    format,
    bytes: format.encode(levels),
    fade_in: 2 * stripe + 50_000,
    fade_out: 30_000,
  }

  Album { tracks: [track], target_bits: 16, seed: 1 }
}

// A track of 255 channels that fits, and is silent from the middle of its first stripe to the end
// of its second. So its finished file ends in a hole.
pub fn with_silent_stripe(stripe_bytes: Int) -> Album {
  var rng = random.new(2)
  stripe = stripe_bytes / (4 * 255)
  var levels = music(edit rng, 255 * (stripe / 2), bits: 20)
  levels.grow_to(255 * (stripe + stripe / 2), 0)
  format = Format { bits: 32, channels: 255, rate: 8000 }
  track = Track { format, bytes: format.encode(levels), fade_in: stripe / 4, fade_out: 0 }
  Album { tracks: [track], target_bits: 20, seed: 2 }
}

// A WAV is known by its contents, so every track has the same kind of name.
pub fn name(index: Int) -> Text { "{index + 1}.raw" }

pub fn wrapping(album: Album, index: Int) -> Wrapping {
  Wrapping.made_up(album.seed_for(album.tracks[index]) +% u64(index))
}

// What a track's file holds.
pub fn file(album: Album, index: Int) -> List<u8> {
  track = album.tracks[index]
  if not track.format.is_wav { return track.bytes }
  wrapping(album, index).around(track.format, track.bytes)
}

// What each of the finished files has to hold.
pub fn finished_files(album: Album) -> List<List<u8>> {
  finished = album.finish().tracks
  List.filled_by(finished.size, index => {
    format = album.finished_format(album.tracks[index])
    if not format.is_wav { return finished[index].bytes }
    wrapping(album, index).finished().around(format, finished[index].bytes)
  })
}

// The command line that finishes an album, apart from --block and --out.
pub fn arguments(album: Album) -> List<Text> {
  var words: List<Text> = ["--bits={album.target_bits}"]
  if album.seed is some(seed) { words.push("--seed={seed}") }
  if album.asked_cut is some(cut) {
    words.push("--gain=-{cut / 1_000_000}.{(cut % 1_000_000).zero_pad(6)}")
  }

  formats = album.tracks.map(track => track.format)
  if formats.first_where(format => not format.is_wav) is some(raw) {
    words.push("--from={raw.bits}")
  }

  // A WAV mustn't contradict these.
  Format { channels, rate, .. } = formats[0]
  if formats.all(format => format.channels == channels) { words.push("--channels={channels}") }
  if formats.all(format => format.rate == rate) { words.push("--rate={rate}") }

  for index, track in album.tracks {
    words.push(name(index))
    for (option, frames) in [("--fade-in", track.fade_in), ("--fade-out", track.fade_out)] {
      if frames > 0 {
        words.extend([option, name(index), "{frames * 1_000_000 / track.format.rate}us"])
      }
    }
  }

  words
}
