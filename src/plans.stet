// Decides what each track gets: the album's gain, and dither where it's needed.
import ./fades
import ./level { Extremes, Factor }
import ./pcm { Depth }
import ./silence
import ./survey { Survey }
import ./tracks { Span, Track }

// `dithered` is in order, and its spans don't overlap. The samples outside it already fit `depth`.
pub data Plan { track: Track, depth: Depth, gain: Factor, gaps: List<Span>, dithered: List<Span> }

// The words that would be dithered if the album kept its level.
fn dithered_at_unity(found: Survey, depth: Depth) -> Extremes {
  if found.fits(depth) { found.fade_extremes } else { found.extremes }
}

// A track that's passed through needs no headroom. But any gain below unity means that every track
// is dithered, so then all of them count.
pub fn album_gain(surveys: [Survey], depth: Depth) -> Factor {
  // Whatever gets dithered has headroom.
  claim every found in surveys {
    if found.needs_dither_throughout(result, depth) {
      found.extremes.has_headroom(result, depth)
    } else {
      found.fade_extremes.has_headroom(result, depth)
    }
  }

  // Full scale comes down by a step and a half at most, which at 16 bits is 0.0004 dB.
  claim level.unity - result <= 3 * (level.unity >> depth)

  if surveys.all(found => dithered_at_unity(found, depth).has_headroom(level.unity, depth)) {
    return level.unity
  }

  var album = Extremes {}
  for index, found in surveys {
    invariant every earlier in surveys[..index] { album.covers(earlier.extremes) }

    album = album.merged(found.extremes)
  }

  album.safe_gain(depth)
}

pub fn Plan.new(track: Track, found: Survey, gain: Factor, depth: Depth) -> Plan {
  // A track that fits, and needs no gain or fade, gets no noise.
  claim if found.fits(depth)
      and gain == level.unity
      and track.fade_in == 0
      and track.fade_out == 0 {
    result.dithered.is_empty()
  }

  // No frame of a gap gets noise.
  claim every span in result.dithered { tracks.is_clear_of(span, result.gaps) }

  gaps = silence.gaps(track, found.silent_runs)
  inexact: List<Span> = if found.needs_dither_throughout(gain, depth) {
    [track.whole()]
  } else {
    fades.spans(track)
  }

  Plan { track, depth, gain, gaps, dithered: inexact.flat_map(span => span.without(gaps)) }
}
