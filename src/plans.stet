// Decides what a track gets at the album's gain: its seed, and dither where it's needed.
import ./fades
import ./level { Factor }
import ./model
import ./pcm { Depth, IntegerEncoding }
import ./silence
import ./spans { Span }
import ./survey { Survey }
import ./tracks { Track }

// The samples outside `dithered` already fit `depth`.
pub type Plan {
  pub readonly track: Track,
  pub readonly depth: Depth,
  pub readonly gain: Factor,
  pub readonly seed: u64,
  pub readonly gaps: List<Span>,
  pub readonly dithered: List<Span>,
}
  claim spans.is_in_order(@dithered), every span in @dithered { span.start < span.end }

pub fn Plan.finished_encoding(self) -> IntegerEncoding { @track.finished_encoding(@depth) }
pub fn Plan.finished_frame_bytes(self) -> Size { pcm.width_for(@depth) * @track.format.channels }

// The plan has just the gaps that this recording has, and dithers just the frames that need it.
pub spec fn Plan.is_right_for(self, stored: [u8]) -> Bool {
  opaque

  silent = model.silent_frames(stored, @track.format)
  @track.has_size_of(stored) and every frame in 0..@track.frames {
    spans.has_frame(@gaps, frame) == model.is_in_gap(silent, @track.format.rate, frame)
      and spans.has_frame(@dithered, frame)
        == model.is_dithered(@track, stored, @gain, @depth, frame)
  }
}

// Unless a seed was typed, it comes from the track's own samples. So a second run on a finished
// track doesn't add the first run's noise again, which would distort quiet music.
pub fn Plan.new(track: Track, found: Survey, gain: Factor, depth: Depth, seed: u64?) -> Plan {
  claim result.track == track, result.gain == gain, result.depth == depth
  claim every stored: List<u8> {
    if track.has_size_of(stored) and found.describes(track, stored, 0) {
      result.is_right_for(stored) and result.seed == model.seed_for(track, stored, seed)
    }
  }

  // A track that fits, and needs no gain or fade, gets no noise.
  claim if found.fits(depth)
      and gain == level.unity
      and track.fade_in == 0
      and track.fade_out == 0 {
    result.dithered.is_empty()
  }

  // No frame of a gap gets noise.
  claim every span in result.dithered { spans.is_clear_of(span, result.gaps) }

  gaps = silence.gaps(track, found.silent_runs)
  inexact: List<Span> = if found.needs_dither_throughout(gain, depth) {
    [track.whole()]
  } else {
    fades.spans(track)
  }

  var dithered = List<Span>()
  for index, span in inexact {
    invariant every part in dithered {
      part.start < part.end
        and spans.is_clear_of(part, gaps)
        and index > 0
        and part.end <= inexact[index - 1].end
    }

    invariant every frame: Size {
      spans.has_frame(dithered, frame)
        == (spans.has_frame(inexact[..index], frame) and not spans.has_frame(gaps, frame))
    }

    parts = span.without(gaps)
    dithered.append(parts)
  }

  plan = Plan { track, depth, gain, seed: seed else found.absolute_sum, gaps, dithered }
  prove every stored: List<u8> {
    if track.has_size_of(stored) and found.describes(track, stored, 0) { plan.is_right_for(stored) }
  } by {
    survey.fit_is_true(found, track, stored, depth)
    spec silent = model.silent_frames(stored, track.format)
    prove every frame in 0..track.frames {
      spans.has_frame(plan.gaps, frame) == model.is_in_gap(silent, track.format.rate, frame)
    }

    prove every frame in 0..track.frames {
      spans.has_frame(plan.dithered, frame) == model.is_dithered(track, stored, gain, depth, frame)
    }
  }

  plan
}
