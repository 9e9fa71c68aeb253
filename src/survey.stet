// The first pass over a track, which finds out what it needs.
import ./level { Extremes }
import ./pcm { Depth }
import ./silence
import ./tracks { Span, Track }

// What was found in some consecutive frames.
pub data Survey {
  set_bits: u32 = 0,  // Each bit that's set in any word.
  extremes: Extremes = Extremes {},
  silent_runs: List<Span> = [],
}

simd fn set_bits_of(words: [i32]) -> u32 {
  var bits: u32 = 0
  for word in words { bits |= u32.wrap(word) }
  bits
}

pub fn Survey.of_block(track: Track, block: [u8], first_frame: Size) -> Survey {
  var found = Survey { silent_runs: silence.runs_in_block(track, block, first_frame) }
  track.each_tile(block, first_frame, (_, edit words) => {
    found.set_bits |= set_bits_of(words)
    found.extremes = found.extremes.merged(Extremes.of(words))
  })

  found
}

// Adds the survey of the frames that come next.
pub fn Survey.append(edit self, next: Survey) {
  @set_bits |= next.set_bits
  @extremes = @extremes.merged(next.extremes)
  @silent_runs.extend(next.silent_runs)
}

// The smallest depth that holds every sample exactly. It's 0 for a silent track.
pub fn Survey.bits_used(self) -> Int { 32 - @set_bits.trailing_zeros() }

pub fn Survey.fits(self, depth: Depth) -> Bool { @bits_used() <= depth }
