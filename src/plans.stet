// Decides what each track gets: the album's gain, and dither where it's needed.
import ./level { Extremes, Factor }
import ./pcm { Depth }
import ./silence
import ./survey { Survey }
import ./tracks { Span, Track }

// `dithered` is in order, and its spans don't overlap. The samples outside it already fit `depth`.
pub data Plan { track: Track, depth: Depth, gain: Factor, gaps: List<Span>, dithered: List<Span> }

// The words that would be dithered if the album kept its level.
fn dithered_at_unity(found: Survey, depth: Depth) -> Extremes {
  if found.fits(depth) { Extremes {} } else { found.extremes }
}

// A track that's passed through needs no headroom. But any gain below unity means that every track
// is dithered, so then all of them count.
pub fn album_gain(surveys: [Survey], depth: Depth) -> Factor {
  if surveys.all(found => dithered_at_unity(found, depth).has_headroom(level.unity, depth)) {
    return level.unity
  }

  var album = Extremes {}
  for found in surveys { album = album.merged(found.extremes) }
  album.safe_gain(depth)
}

pub fn Plan.new(track: Track, found: Survey, gain: Factor, depth: Depth) -> Plan {
  // A track that fits, and needs no gain, gets no noise.
  claim if found.fits(depth) and gain == level.unity { result.dithered.is_empty() }

  is_exact = found.fits(depth) and gain == level.unity
  gaps = silence.gaps(track, found.silent_runs)
  Plan {
    track,
    depth,
    gain,
    gaps,
    dithered: if is_exact { [] } else { track.whole().without(gaps) },
  }
}
