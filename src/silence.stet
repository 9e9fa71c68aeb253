// Finds the gaps of true silence, which get no noise.
import ./tracks { Span, Track }

// Quiet music is often zero for a few frames. Those need dither like the frames around them, or the
// noise would flicker with the music. So a gap lasts a hundredth of a second, unless it's at an
// end.
fn min_gap_frames(track: Track) -> Int { track.format.rate.ceil_div(100) }

fn is_long_or_at_an_end(run: Span, whole: Span, min_frames: Int) -> Bool {
  run.size() >= min_frames or run.start == whole.start or run.end == whole.end
}

simd fn count_leading_zeros(bytes: [u8]) -> Size {
  for i, byte in bytes {
    if byte != 0 { return i }
  }

  bytes.size
}

pub fn is_silent(bytes: [u8]) -> Bool { count_leading_zeros(bytes) == bytes.size }

// The run of silent frames that `frame` is in, if it's silent.
fn run_around(block: [u8], frame_bytes: Size, frame: Size) -> Span? {
  claim if result is some(run) { run.start <= frame < run.end }

  at = frame * frame_bytes
  end = frame + count_leading_zeros(block[at..]) / frame_bytes
  if end == frame { return none }

  last_sound = block[..at].find_last_where(byte => byte != 0)
  Span { start: if last_sound is some(index) { index / frame_bytes + 1 } else { 0 }, end }
}

// Returns the block's runs of silence that may be gaps, in order. A short one at an end of the
// block may turn out to go on in the next. Between the ends, it only has to look at one frame in
// each gap's length.
pub fn runs_in_block(track: Track, block: [u8], first_frame: Size) -> List<Span> {
  frame_bytes = track.format.frame_bytes()
  whole = Span { start: 0, end: block.size / frame_bytes }
  min_frames = min_gap_frames(track)
  var runs = List<Span>(), checked: Size = 0
  while checked < whole.end {
    probe = if checked == 0 { 0 } else { min(checked + min_frames, whole.end) - 1 }
    checked = probe + 1
    run = run_around(block, frame_bytes, probe) else continue
    checked = run.end
    if is_long_or_at_an_end(run, whole, min_frames) {
      runs.push(Span { start: first_frame + run.start, end: first_frame + run.end })
    }
  }

  runs
}

// Joins the runs from all of a track's blocks, and returns those that are gaps.
pub fn gaps(track: Track, runs: [Span]) -> List<Span> {
  claim tracks.is_in_order(result)

  tracks.joined(runs).filter(run => is_long_or_at_an_end(run, track.whole(), min_gap_frames(track)))
}
