// The first pass over a track, which finds out what it needs.
import ./fades
import ./level { Extremes, Factor }
import ./pcm { Depth }
import ./silence
import ./tracks { Span, Track }

// What was found in some consecutive frames.
pub data Survey {
  set_bits: u32 = 0,                      // Each bit that's set in any word, before the fades.
  extremes: Extremes = Extremes {},       // Of all the words, after the fades.
  fade_extremes: Extremes = Extremes {},  // Of just the faded words.
  silent_runs: List<Span> = [],
} where extremes.covers(fade_extremes)

simd fn set_bits_of(words: [i32]) -> u32 {
  var bits: u32 = 0
  for word in words { bits |= u32.wrap(word) }
  bits
}

pub fn Survey.of_block(track: Track, block: [u8], first_frame: Size) -> Survey {
  require block.size % track.format.frame_bytes() == 0

  var found = Survey { silent_runs: silence.runs_in_block(track, block, first_frame) }
  fade_spans = fades.spans(track)
  track.each_tile(block, first_frame, (tile, edit words) => {
    found.set_bits |= set_bits_of(words)
    fades.apply(track, tile, edit words)
    found.extremes = found.extremes.merged(Extremes.of(words))
    for span in fade_spans {
      part = span.overlap(tile) else continue
      (from, to) = track.word_range(part, tile)
      found.fade_extremes = found.fade_extremes.merged(Extremes.of(words[from..to]))
    }
  })

  found
}

// Adds the survey of the frames that come next.
pub fn Survey.append(edit self, next: Survey) {
  @set_bits |= next.set_bits
  @extremes = @extremes.merged(next.extremes)
  @fade_extremes = @fade_extremes.merged(next.fade_extremes)
  @silent_runs.extend(next.silent_runs)
}

// The smallest depth that holds every sample exactly. It's 0 for a silent track.
pub fn Survey.bits_used(self) -> Int { 32 - @set_bits.trailing_zeros() }

pub fn Survey.fits(self, depth: Depth) -> Bool { @bits_used() <= depth }

// Any gain below unity moves samples off their steps, just as a fade does.
pub fn Survey.needs_dither_throughout(self, gain: Factor, depth: Depth) -> Bool {
  gain < level.unity or not @fits(depth)
}
