// Makes up albums that are full of edge cases.
import random
import ./plain { Album, Track }

fn one_of(edit rng: random.Rng, choices: [Int]) -> Int { choices[rng.below(choices.size)] }

// Strings together passages of silence, of near silence, and of loud or full-scale music.
fn make_track(edit rng: random.Rng, album: Album, max_passage_frames: Int) -> Track {
  some_bits = rng.between(2, 32)
  bits = min(one_of(edit rng, [album.target_bits, 32, some_bits]), album.source_bits)
  top = 2.pow(bits - 1)
  may_be_full_scale = rng.chance(0.3)

  var levels = List<Int>()
  for _ in 0..rng.below(6) {
    limit = one_of(edit rng, [0, 0, 1, top / 2, if may_be_full_scale { 2 * top } else { 1 }])
    for _ in 0..rng.between(1, max_passage_frames) * album.channels {
      levels.push(rng.between(-limit, limit).clamp(-top, top - 1) * 2.pow(32 - bits))
    }
  }

  frames = levels.size / album.channels
  fade_in = if rng.chance(0.3) { rng.between(0, frames) } else { 0 }
  fade_out = if rng.chance(0.3) { rng.between(0, frames) } else { 0 }
  Track { bytes: plain.encode(levels, album.source_bits), fade_in, fade_out }
}

// It has one of the usual numbers of channels, unless `channels` says otherwise.
pub fn make(seed: u64, max_passage_frames: Int, channels: Int? = none) -> Album {
  var rng = random.new(seed)
  some_bits = rng.between(2, 24)
  var album = Album {
    tracks: [],
    source_bits: one_of(edit rng, [8, 16, 24, 24, 32]),
    channels: channels else one_of(edit rng, [1, 2, 2, 3, 6]),
    rate: rng.between(1, min(100 * max_passage_frames, 192_000)),
    target_bits: one_of(edit rng, [16, some_bits]),
    seed,
  }

  for _ in 0..rng.between(1, 3) {
    track = make_track(edit rng, album, max_passage_frames)
    album.tracks.push(track)
  }

  album
}

// Music at half of full scale, in `bits` bits.
fn music(edit rng: random.Rng, samples: Int, bits: Int) -> List<Int> {
  limit = 2.pow(bits - 2)
  step = 2.pow(32 - bits)
  List.filled_by(samples, _ => rng.between(-limit, limit) * step)
}

// A stereo track of three stripes, which only its last stripe shows to need dither and a lower
// gain. The shortest gap lies across the first seam, and across the second lie a silence that's one
// frame shorter, and a fade.
pub fn with_seams(stripe_bytes: Int) -> Album {
  var rng = random.new(1)
  stripe = stripe_bytes / 6
  var levels = music(edit rng, 2 * (2 * stripe + 100_000), bits: 16)
  levels[2 * (stripe - 240)..2 * (stripe + 240)].fill(0)
  levels[2 * (2 * stripe - 240)..2 * (2 * stripe + 239)].fill(0)
  levels[2 * (2 * stripe + 60_000)] = (1 << 31) - 256
  track = Track { bytes: plain.encode(levels, 24), fade_in: 2 * stripe + 50_000, fade_out: 30_000 }
  Album { tracks: [track], source_bits: 24, channels: 2, rate: 48_000, target_bits: 16, seed: 1 }
}

// A track of 255 channels that fits, and is silent from the middle of its first stripe to the end
// of its second. So its finished file ends in a hole.
pub fn with_silent_stripe(stripe_bytes: Int) -> Album {
  var rng = random.new(2)
  stripe = stripe_bytes / (4 * 255)
  var levels = music(edit rng, 255 * (stripe / 2), bits: 20)
  levels.grow_to(255 * (stripe + stripe / 2), 0)
  track = Track { bytes: plain.encode(levels, 32), fade_in: stripe / 4, fade_out: 0 }
  Album { tracks: [track], source_bits: 32, channels: 255, rate: 8000, target_bits: 20, seed: 2 }
}

pub fn name(index: Int) -> Text { "{index + 1}.raw" }

// The command line that finishes an album, apart from --block and --out.
pub fn arguments(album: Album) -> List<Text> {
  var words: List<Text> = [
    "--from={album.source_bits}",
    "--bits={album.target_bits}",
    "--channels={album.channels}",
    "--rate={album.rate}",
    "--seed={album.seed}",
  ]

  for index, track in album.tracks {
    words.push(name(index))
    for (option, frames) in [("--fade-in", track.fade_in), ("--fade-out", track.fade_out)] {
      if frames > 0 {
        words.extend([option, name(index), "{frames * 1_000_000 / album.rate}us"])
      }
    }
  }

  words
}
