// Finds the gaps of true silence, which get no noise.
part proofs/silence

import ./model
import ./tracks { Span, Track }

// Quiet music is often zero for a few frames. Those need dither like the frames around them, or the
// noise would flicker with the music. So a gap lasts a hundredth of a second, unless it's at an
// end.
fn min_gap_frames(track: Track) -> Int { track.format.rate.ceil_div(100) }

fn is_long_or_at_an_end(run: Span, whole: Span, min_frames: Int) -> Bool {
  run.size() >= min_frames or run.start == whole.start or run.end == whole.end
}

simd fn count_leading_zeros(bytes: [u8]) -> Size {
  claim result <= bytes.size, every i in 0..result { bytes[i] == 0 }
  claim result == bytes.size or bytes[result] != 0

  for i, byte in bytes {
    if byte != 0 { return i }
  }

  bytes.size
}

pub fn is_silent(bytes: [u8]) -> Bool {
  claim result == every byte in bytes { byte == 0 }

  count_leading_zeros(bytes) == bytes.size
}

// The run of silent frames that `frame` is in, if it's silent.
fn run_around(block: [u8], frame_bytes: Size, frame: Size) -> Span? {
  proved require frame_bytes >= 1, frame < block.size / frame_bytes
  spec silent = model.silent_frames(block, frame_bytes)
  claim if result is some(run) { run.start <= frame < run.end }
  claim if result is some(run) {
    is_whole_run(silent, run.start, run.end)
  } else {
    not silent[frame]
  }

  at = frame * frame_bytes
  zeros = count_leading_zeros(block[at..])
  end = frame + zeros / frame_bytes
  if end == frame { return none }

  last_sound = block[..at].find_last_where(byte => byte != 0)
  start = if last_sound is some(index) { index / frame_bytes + 1 } else { 0 }
  Span { start, end }
}

// `runs` hold only silence, and all the silence that may be part of a gap. `silent` is about the
// frames from `first_frame` on.
pub spec fn are_runs_of(runs: [Span], silent: [Bool], rate: Int, first_frame: Int) -> Bool {
  are_runs_before(runs, silent, rate, first_frame, silent.size)
}

// Returns the block's runs of silence that may be gaps, in order. A short one at an end of the
// block may turn out to go on in the next. Between the ends, it only has to look at one frame in
// each gap's length.
pub fn runs_in_block(track: Track, block: [u8], first_frame: Size) -> List<Span> {
  claim are_runs_of(
    result,
    model.silent_frames(block, track.format.frame_bytes()),
    track.format.rate,
    first_frame,
  )

  frame_bytes = track.format.frame_bytes()
  spec silent = model.silent_frames(block, frame_bytes)
  whole = Span { start: 0, end: block.size / frame_bytes }
  min_frames = min_gap_frames(track)
  var runs = List<Span>(), checked: Size = 0
  while checked < whole.end {
    invariant checked <= whole.end, is_between_runs(silent, checked)
    invariant are_runs_before(runs, silent, track.format.rate, first_frame, checked)

    spec from = checked
    probe = if checked == 0 { 0 } else { min(checked + min_frames, whole.end) - 1 }
    checked = probe + 1
    run = run_around(block, frame_bytes, probe) else continue
    checked = run.end

    // The frames that the probe skipped are too few to hold a gap of their own.
    proof no_gap_fits(silent, track.format.rate, from, run.start)

    if is_long_or_at_an_end(run, whole, min_frames) {
      runs.push(Span { start: first_frame + run.start, end: first_frame + run.end })
    }
  }

  runs
}

// Joins the runs from all of a track's blocks, and returns those that are gaps.
pub fn gaps(track: Track, runs: [Span]) -> List<Span> {
  claim tracks.is_in_order(result)

  // Every frame of true silence is in a gap, and no other frame is.
  claim every silent: List<Bool> {
    if silent.size == track.frames and are_runs_of(runs, silent, track.format.rate, 0) {
      every frame in 0..track.frames {
        tracks.has_frame(result, frame) == model.is_in_gap(silent, track.format.rate, frame)
      }
    }
  }

  all = tracks.joined(runs)
  found = all.filter(run => is_long_or_at_an_end(run, track.whole(), min_gap_frames(track)))
  prove every silent: List<Bool> {
    if silent.size == track.frames and are_runs_of(runs, silent, track.format.rate, 0) {
      every frame in 0..track.frames {
        tracks.has_frame(found, frame) == model.is_in_gap(silent, track.format.rate, frame)
      }
    }
  } by {
    kept_runs_are_gaps(runs, all, found, silent, track.format.rate)
  }

  found
}
