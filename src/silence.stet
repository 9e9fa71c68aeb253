// Finds the gaps of true silence, which get no noise.
part proofs/silence

import ./model
import ./pcm { Encoding }
import ./spans { Span }
import ./tracks { Format, Track }

// Quiet music is often zero for a few frames. Those need dither like the frames around them, or the
// noise would flicker with the music. So a gap lasts a hundredth of a second, unless it's at an
// end.
fn min_gap_frames(track: Track) -> Int { track.format.rate.ceil_div(100) }

fn is_long_or_at_an_end(run: Span, whole: Span, min_frames: Int) -> Bool {
  run.size() >= min_frames or run.start == whole.start or run.end == whole.end
}

simd fn count_leading(bytes: [u8], wanted: u8) -> Size {
  claim result <= bytes.size, every i in 0..result { bytes[i] == wanted }
  claim result == bytes.size or bytes[result] != wanted

  for i, byte in bytes {
    if byte != wanted { return i }
  }

  bytes.size
}

// The bits of 2^-32.
const half_step_float: u32 = 0x2f80_0000

const floats_per_row = 32

// The bits of a float, without its sign. They're in the same order as its size.
inline fn magnitude_at(bytes: [u8], i: Size) -> u32 {
  require 4 * (i + 1) <= bytes.size

  bytes.load_le32(4 * i) & 0x7fff_ffff
}

// Negative zero counts, and so does a float of up to half a step, since a tie goes to zero.
simd fn count_leading_zero_floats(bytes: [u8]) -> Size {
  claim result <= bytes.size / 4, model.are_zeros(bytes, :float32, 0, result)
  claim result == bytes.size / 4 or model.word(bytes, :float32, result) != 0

  prove every i in 0..bytes.size / 4 {
    (model.word(bytes, :float32, i) == 0) == (magnitude_at(bytes, i) <= half_step_float)
  }

  // A search is only vectorized if it tests a whole row at a time.
  var row: Size = 0
  while 4 * (row + floats_per_row) <= bytes.size {
    var loudest: u32 = 0
    for k in 0..floats_per_row {
      invariant every i in row..row + k { magnitude_at(bytes, i) <= loudest }

      loudest = max(loudest, magnitude_at(bytes, row + k))
    }

    if loudest > half_step_float { break }
    row += floats_per_row
  }

  for i in row..bytes.size / 4 {
    if magnitude_at(bytes, i) > half_step_float { return i }
  }

  bytes.size / 4
}

pub fn are_zero_bytes(bytes: [u8]) -> Bool {
  claim result == every byte in bytes { byte == 0 }

  count_leading(bytes, 0) == bytes.size
}

// The number of the first sample from `from` on that isn't zero, or else how many there are.
fn end_of_zeros(bytes: [u8], encoding: Encoding, from: Size) -> Size {
  spec count = bytes.size / encoding.width

  proved require from <= count

  claim from <= result <= count, model.are_zeros(bytes, encoding, from, result)
  claim result == count or model.word(bytes, encoding, result) != 0

  rest = bytes[from * encoding.width..]
  from + match encoding {
    :unsigned8 => count_leading(rest, 0x80)
    :signed8 | :signed16 | :signed24 | :signed32 => count_leading(rest, 0) / encoding.width
    :float32 => count_leading_zero_floats(rest)
  }
}

// The number of the first of the zeros that come just before sample `to`.
fn start_of_zeros(bytes: [u8], encoding: Encoding, to: Size) -> Size {
  proved require to <= bytes.size / encoding.width
  claim result <= to, model.are_zeros(bytes, encoding, result, to)
  claim result == 0 or model.word(bytes, encoding, result - 1) != 0

  if encoding is :float32 {
    var start = to
    while start > 0 and pcm.wide_word_at(bytes, :float32, start - 1) == 0 { start -= 1 }
    return start
  }

  zero: u8 = if encoding is :unsigned8 { 0x80 } else { 0 }
  last_sound = bytes[..to * encoding.width].find_last_where(byte => byte != zero)
  if last_sound is some(index) { index / encoding.width + 1 } else { 0 }
}

// The run of silent frames that `frame` is in, if it's silent.
fn run_around(block: [u8], format: Format, frame: Size) -> Span? {
  proved require frame < block.size / format.frame_bytes()
  spec silent = model.silent_frames(block, format)
  claim if result is some(run) { run.start <= frame < run.end }
  claim if result is some(run) {
    is_whole_run(silent, run.start, run.end)
  } else {
    not silent[frame]
  }

  first_sample = frame * format.channels
  end = end_of_zeros(block, format.encoding, first_sample) / format.channels
  if end == frame { return none }

  start = start_of_zeros(block, format.encoding, first_sample).ceil_div(format.channels)
  Span { start, end }
}

// `runs` hold only silence, and all the silence that may be part of a gap. `silent` is about the
// frames from `first_frame` on.
pub spec fn are_runs_of(runs: [Span], silent: [Bool], rate: Int, first_frame: Int) -> Bool {
  are_runs_before(runs, silent, rate, first_frame, silent.size)
}

// Returns the block's runs of silence that may be gaps, in order. A short one at an end of the
// block may turn out to go on in the next. Between the ends, it only has to look at one frame in
// each gap's length.
pub fn runs_in_block(track: Track, block: [u8], first_frame: Size) -> List<Span> {
  claim are_runs_of(
    result,
    model.silent_frames(block, track.format),
    track.format.rate,
    first_frame,
  )

  spec silent = model.silent_frames(block, track.format)
  whole = Span { start: 0, end: block.size / track.format.frame_bytes() }
  min_frames = min_gap_frames(track)
  var runs = List<Span>(), checked: Size = 0
  while checked < whole.end {
    invariant checked <= whole.end, is_between_runs(silent, checked)
    invariant are_runs_before(runs, silent, track.format.rate, first_frame, checked)

    spec from = checked
    probe = if checked == 0 { 0 } else { min(checked + min_frames, whole.end) - 1 }
    checked = probe + 1
    run = run_around(block, track.format, probe) else continue
    checked = run.end

    // The frames that the probe skipped are too few to hold a gap of their own.
    proof no_gap_fits(silent, track.format.rate, from, run.start)

    if is_long_or_at_an_end(run, whole, min_frames) {
      runs.push(Span { start: first_frame + run.start, end: first_frame + run.end })
    }
  }

  runs
}

// Joins the runs from all of a track's blocks, and returns those that are gaps.
pub fn gaps(track: Track, runs: [Span]) -> List<Span> {
  claim spans.is_in_order(result)

  // Every frame of true silence is in a gap, and no other frame is.
  claim every silent: List<Bool> {
    if silent.size == track.frames and are_runs_of(runs, silent, track.format.rate, 0) {
      every frame in 0..track.frames {
        spans.has_frame(result, frame) == model.is_in_gap(silent, track.format.rate, frame)
      }
    }
  }

  all = spans.joined(runs)
  found = all.filter(run => is_long_or_at_an_end(run, track.whole(), min_gap_frames(track)))
  prove every silent: List<Bool> {
    if silent.size == track.frames and are_runs_of(runs, silent, track.format.rate, 0) {
      every frame in 0..track.frames {
        spans.has_frame(found, frame) == model.is_in_gap(silent, track.format.rate, frame)
      }
    }
  } by {
    kept_runs_are_gaps(runs, all, found, silent, track.format.rate)
  }

  found
}
