// The command line, its messages and its exit codes.
import cli
import error
import io
import system
import time { parse_duration }
import ./album
import ./decibels { Decibels }
import ./drafts
import ./jobs
import ./pcm
import ./refusals { Refusal, TooLoud }
import ./tracks

type Files = List<cli.File> where it.size > 0
type Fades = List<(cli.File, TypedTime)>
type StoredBits = Int where it is 8 | 16 | 24 | 32, "has to be 8, 16, 24 or 32"

// A Duration option would refuse a time that's finer than a microsecond. This rounds it down.
data TypedTime { length: jobs.FadeTime }

TypedTime is Shown {
  fn text(self) -> Text { "{@length}" }
}

TypedTime is FromText {
  misfit = "has to be a length of time, such as 250ms, 30s or 1h30m"

  fn read(text: Str) -> TypedTime? {
    TypedTime { length: try jobs.FadeTime.of(try parse_duration(text)) }
  }
}

// Reduces an album's sample depth, with dither where it's needed. Tracks are WAVs, or raw PCM:
// signed, little-endian and interleaved, with no header.
// Without --seed, each track's seed is the sum of the absolute values of its samples, modulo 2^64,
// in steps of a 32-bit integer, before any gain or fade, and with overs at their full size.
data Options {
  files: Files,
  from: StoredBits?,                 // the bits that each sample of a raw track is stored in
  bits: pcm.Depth,                   // the depth to finish at
  out: cli.File,                     // a new folder for the finished tracks
  gain: Decibels?,                   // the album's gain, -60 to 0 (default: the highest safe one)
  fade_in: Fades,                    // fade a track in from its start, over a time such as 50ms
  fade_out: Fades,                   // fade a track out to its end, over a time such as 8s
  channels: tracks.Channels?,        // the samples in a frame (default for raw tracks: 2)
  rate: tracks.Rate?,                // the frames in a second (default for raw tracks: 44100)
  seed: u64?,                        // chooses the noise (default: each track's own, as above)
  block: jobs.BlockFrames = 16_384,  // the frames that are read at once, which only affects speed
}

Options is cli.Cli {
  files as "TRACK"
  from as "--from BITS"
  bits as "--bits BITS"
  out as "-o --out FOLDER"
  gain as "--gain DB"
  fade_in as "--fade-in TRACK TIME"
  fade_out as "--fade-out TRACK TIME"
  rate as "--rate HZ"
  block as "--block FRAMES"
}

fn file_name(path: Str) -> Str {
  (before, after) = path.cut_last('/')
  after else before
}

// Returns each track's fade by its file name, so a fade may name its track with or without a
// folder. `album.run` checks that it's the right folder.
fn fades_by_name(fades: Fades, files: Files) -> Map<Text, jobs.Fade> {
  var found = Map<Text, jobs.Fade>()
  for (track, typed) in fades {
    name = file_name(track.text())
    if not files.any(file => file_name(file.text()) == name) {
      fail Refusal { name: track.text(), problem: :unknown_track }
    }

    if found.has(name) { fail Refusal { name: track.text(), problem: :repeated_fade } }

    track_path = if track.text().has('/') { some(track.path()) } else { none }
    found[name] = jobs.Fade { time: typed.length, track_path }
  }

  found
}

fn job_of(options: Options) -> jobs.Job {
  fades_in = fades_by_name(options.fade_in, options.files)
  fades_out = fades_by_name(options.fade_out, options.files)
  inputs = options.files.map(file => {
    name = file_name(file.text())
    jobs.Input {
      path: file.path(),
      name,
      fade_in: fades_in.get(name) else jobs.Fade {},
      fade_out: fades_out.get(name) else jobs.Fade {},
    }
  })

  jobs.Job {
    inputs,
    out: options.out.path(),
    raw_encoding: options.from.map(bits => pcm.signed(bits / 8)),
    channels: options.channels,
    rate: options.rate,
    depth: options.bits,
    gain: options.gain,
    seed: options.seed,
    block_frames: options.block,
  }
}

fn stop(exit_code: u8, message: Str) -> u8 {
  io.report(exit_code, "fewerbits: {system.unquoted_line(message)}")
}

fn main() -> u8 {
  options = cli.read<Options>("fewerbits") catch e { return cli.report(e) }
  report = album.run(job_of(options)) catch e {
    return match e {
      Refusal(refusal) => stop(2, refusal.message())
      TooLoud(refusal) => stop(2, refusal.message())
      io.Error(failure) => stop(1, failure.unquoted())
      drafts.Unsaved(failure) => stop(1, "couldn't save the album: {failure.cause.unquoted()}")
      error.Error(failure) => stop(1, "couldn't save the album: {failure.operator_message()}")
    }
  }

  io.write_stdout(report) catch e {
    return stop(3, "the album was saved, but its report was lost: {e.unquoted()}")
  }

  0
}
