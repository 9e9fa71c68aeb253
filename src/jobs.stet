// What the musician asks for: the tracks, their fades, and how the album is to be finished.
import ./decibels { Decibels }
import ./pcm { Depth, IntegerEncoding }
import ./stripes
import ./tracks { Channels, Format, Rate }

pub type BlockFrames = Int where it >= 1, "has to be at least 1"
pub type FadeTime = Duration where it >= 0s

// `track_path` is how the fade named its track, if that was with a folder.
pub data Fade { time: FadeTime = 0s, track_path: Path? = none }

// `name` is the last part of `path`, and the finished track is saved under it.
pub data Input { path: Path, name: Text, fade_in: Fade, fade_out: Fade }

// `channels`, `rate`, `gain` and `seed` are none unless they were typed, and then they hold for
// every track.
pub data Job {
  inputs: List<Input>,
  out: Path,
  raw_encoding: IntegerEncoding?,
  channels: Channels?,
  rate: Rate?,
  depth: Depth,
  gain: Decibels?,
  seed: u64?,
  block_frames: BlockFrames,
  stripe_bytes: Size = stripes.usual_stripe_bytes,
}

pub fn Job.raw_format(self) -> Format? {
  Format { encoding: try @raw_encoding, channels: @channels else 2, rate: @rate else 44_100 }
}

// A stripe is a whole number of blocks.
pub fn Job.stripe_frames(self, format: Format) -> Int {
  claim result > 0

  max(@stripe_bytes / format.frame_bytes() / @block_frames, 1) * @block_frames
}
