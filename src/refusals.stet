// Why an album may be refused, and the words for each reason.
import ./decibels { Decibels }

// Something about a track that the musician has to put right. `name` is its whole path if it may
// not be a file, since a folder's path can end in a slash.
pub data Refusal { name: Text, problem: Problem }

pub fn Refusal.message(self) -> Text { "{@name}: {@problem.message}" }

// This track could clip at the gain that was asked for. No track could at `highest`, or below it.
pub data TooLoud { name: Text, highest: Decibels }

pub fn TooLoud.message(self) -> Text {
  "{@name}: it could clip at that --gain, so ask for {@highest} dB or lower"
}

pub table Problem   | message: Str {
  not_a_file        | "a track has to be an ordinary file, since it's read twice"
  other_format      | "it's another kind of audio file, so convert it to WAV first"
  partial_frame     | "it ends partway through a frame, so check --from and --channels"
  long_fade         | "a fade is longer than the track, so check --rate too"
  unknown_track     | "it has a fade, but isn't one of the tracks"
  repeated_fade     | "it has two fades at the same end"
  same_name         | "two tracks have this name, and one folder can't hold both"
  wrong_sizes       | "its sizes disagree with each other or with its length, so export it again"
  wrong_chunks      | "a WAV has to have one format chunk and, later, one data chunk"
  other_encoding    | "its encoding isn't integers of one to four bytes, or 32-bit floating point"
  channel_count     | "a track has to have from 1 to 255 channels"
  no_rate           | "its rate is zero"
  partial_wav_frame | "it ends partway through a frame, so export it again"
  long_wav_fade     | "a fade is longer than the track"
  no_from           | "it isn't a WAV, so --from has to say how its raw samples are stored"
  other_rate        | "its rate isn't the one that --rate gives, and nothing is resampled"
  other_channels    | "its channels aren't those that --channels gives, and nothing is remixed"
  too_large         | "once finished, it would be too large for a WAV"
  wild_sample       | "it has a sample that isn't a number, or is beyond ±16.0"
}
