// The first pass over a track, which finds out what it needs.
import cpu/simd512
import ./fades
import ./level { Extremes, Factor }
import ./pcm { Depth }
import ./silence
import ./tracks { Span, Track }

// What was found in some consecutive frames.
pub data Survey {
  set_bits: u32 = 0,                      // Each bit that's set in any word, before the fades.
  extremes: Extremes = Extremes {},       // Of all the words, after the fades.
  fade_extremes: Extremes = Extremes {},  // Of just the faded words.
  silent_runs: List<Span> = [],
} where extremes.covers(fade_extremes)

inline fn scan_as(bytes: [u8], width: pcm.Width) -> (u32, Extremes) {
  var set_bits: u32 = 0, low: i32 = 0, high: i32 = 0
  for i in 0..bytes.size / width {
    word = pcm.word_at(bytes, width, i)
    set_bits |= u32.wrap(word)
    low = min(low, word)
    high = max(high, word)
  }

  (set_bits, Extremes { low, high })
}

// Returns the set bits and the extremes of some raw samples, without storing their words.
simd fn scan(bytes: [u8], width: pcm.Width) -> (u32, Extremes) {
  simd512.enable()
  match width {
    1 => scan_as(bytes, 1)
    2 => scan_as(bytes, 2)
    3 => scan_as(bytes, 3)
    else => scan_as(bytes, 4)
  }
}

pub fn Survey.of_block(track: Track, block: [u8], first_frame: Size) -> Survey {
  require block.size % track.format.frame_bytes() == 0

  (set_bits, unfaded) = scan(block, track.format.width)
  var found = Survey { set_bits, silent_runs: silence.runs_in_block(track, block, first_frame) }
  whole = Span { start: first_frame, end: first_frame + block.size / track.format.frame_bytes() }
  if not fades.touch(track, whole) { return Survey { ..found, extremes: unfaded } }

  fade_spans = fades.spans(track)
  track.each_tile(block, first_frame, (tile, edit words) => {
    fades.apply(track, tile, edit words)
    found.extremes = found.extremes.merged(Extremes.of(words))
    for span in fade_spans {
      part = span.overlap(tile) else continue
      (from, to) = track.word_range(part, tile)
      found.fade_extremes = found.fade_extremes.merged(Extremes.of(words[from..to]))
    }
  })

  found
}

// Adds the survey of the frames that come next.
pub fn Survey.append(edit self, next: Survey) {
  @set_bits |= next.set_bits
  @extremes = @extremes.merged(next.extremes)
  @fade_extremes = @fade_extremes.merged(next.fade_extremes)
  @silent_runs.extend(next.silent_runs)
}

// The smallest depth that holds every sample exactly. It's 0 for a silent track.
pub fn Survey.bits_used(self) -> Int { 32 - @set_bits.trailing_zeros() }

pub fn Survey.fits(self, depth: Depth) -> Bool { @bits_used() <= depth }

// Any gain below unity moves samples off their steps, just as a fade does.
pub fn Survey.needs_dither_throughout(self, gain: Factor, depth: Depth) -> Bool {
  gain < level.unity or not @fits(depth)
}
