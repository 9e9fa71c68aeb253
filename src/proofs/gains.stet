// Lemmas that tie the gain to the model.
part of gains

pub proof fn safe_is_not_too_loud(word: Int, depth: Depth) {
  claim level.is_safe(word, depth) == not model.is_too_loud(word, depth)
}

proof fn extremes_decide_headroom(extremes: Extremes, words: [Int], gain: Factor, depth: Depth) {
  require extremes.are_those_of(words)
  claim extremes.has_headroom(gain, depth)
    == every word in words { level.is_safe(model.times(word, gain), depth) }
}

// A true survey has headroom just if no noise could make any of the track's samples clip.
pub proof fn headroom_is_true(
  found: Survey,
  track: Track,
  stored: [u8],
  gain: Factor,
  depth: Depth,
) {
  require found.describes(track, stored, 0)
  claim has_headroom(found, gain, depth) == not model.could_clip(track, stored, gain, depth)

  spec all = model.levels(track, stored, 0)
  spec throughout = found.needs_dither_throughout(gain, depth)
  spec counted = if throughout { all } else { model.fading_levels(track, stored, 0) }
  spec silent = model.silent_frames(stored, track.format)
  survey.fit_is_true(found, track, stored, depth)
  extremes_decide_headroom(
    if throughout { found.after_fades } else { found.inside_fades },
    counted,
    gain,
    depth,
  )
  prove every i in 0..all.size {
    level.is_safe(model.times(counted[i], gain), depth)
      == not (model.is_dithered(track, stored, gain, depth, i / track.format.channels)
        and model.is_too_loud(model.times(all[i], gain), depth))
  } by {
    safe_is_not_too_loud(model.times(all[i], gain), depth)
    if model.is_in_gap(silent, track.format.rate, i / track.format.channels) {
      model.gap_words_are_zero(track, stored, i)
    }
  }
}
