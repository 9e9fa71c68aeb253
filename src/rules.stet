// The musician's rules, as facts about the model. The finished samples are proved to be the
// model's, so these hold of them too. They're worded without the model's own reasons, to catch a
// slip in it.
import ./model
import ./pcm { Depth }
import ./tracks { Format, Track }

// No sample clips, whatever the seed and however hot the mix. Each is under a step and a half from
// what the fades and the gain call for, and that's in unlimited numbers, so no over was cut off.
pub proof fn nothing_clips(track: Track, stored: [u8], gain: Int, depth: Depth, seed: u64, i: Int) {
  require 0 <= i < stored.size / track.format.encoding.width,
    not model.could_clip(track, stored, gain, depth)

  spec wanted = model.times(model.levels(track, stored, 0)[i], gain)
  spec finished = model.finished_word(track, stored, gain, depth, seed, i)
  claim -(1 << 31) <= finished < 1 << 31, finished % model.step(depth) == 0
  claim 2 * (finished - wanted).abs() < 3 * model.step(depth)

  model.undithered_word_is_exact(track, stored, gain, depth, i)
  model.quiet_word_stays_in_range(wanted, model.draws(seed, track.number, i), depth)
}

// A track that fits keeps every sample outside its fades, if the album keeps its level.
pub proof fn what_fits_is_unchanged(track: Track, stored: [u8], depth: Depth, seed: u64, i: Int) {
  spec encoding = track.format.encoding

  require every k in 0..stored.size / encoding.width {
    word = model.word(stored, encoding, k)
    -(1 << 31) <= word < 1 << 31 and word % (1 << (32 - depth)) == 0
  }

  require track.fade_in <= i / track.format.channels < track.frames - track.fade_out

  claim model.finished_word(track, stored, model.unity, depth, seed, i)
    == model.word(stored, encoding, i)
}

// Frames of zeros that last 10 ms, or that start or end a track, stay zeros at any gain or fade.
pub proof fn silence_stays_silent(
  track: Track,
  stored: [u8],
  gain: Int,
  depth: Depth,
  seed: u64,
  start: Int,
  end: Int,
) {
  spec format = track.format

  require track.has_size_of(stored), 0 <= start < end <= track.frames
  require 1000 * (end - start) >= 10 * format.rate or start == 0 or end == track.frames
  require model.are_zeros(stored, format.encoding, start * format.channels, end * format.channels)

  claim every i in start * format.channels..end * format.channels {
    model.finished_word(track, stored, gain, depth, seed, i) == 0
  } by {
    spec silent = model.silent_frames(stored, format)
    prove model.is_gap(silent, format.rate, start, end)

    // A gap gets no dither, so the sample is passed through, and it was zero.
    model.gap_words_are_zero(track, stored, i)
  }
}

// Nothing is rounded without noise. A sample either gets the seed's noise first, or is already just
// what the fades and the gain call for.
pub proof fn rounding_is_always_dithered(
  track: Track,
  stored: [u8],
  gain: Int,
  depth: Depth,
  seed: u64,
  i: Int,
) {
  require 0 <= i < stored.size / track.format.encoding.width

  spec wanted = model.times(model.levels(track, stored, 0)[i], gain)
  spec finished = model.finished_word(track, stored, gain, depth, seed, i)
  claim finished == wanted
    or finished == model.dithered(wanted, model.draws(seed, track.number, i), depth)

  model.undithered_word_is_exact(track, stored, gain, depth, i)
}

// The container never changes the sound. Two tracks with the same music, however each is stored,
// need the same gain and get the same samples, whether or not a seed is typed.
pub proof fn container_never_changes_the_sound(
  track: Track,
  stored: [u8],
  other: Track,
  other_stored: [u8],
  gain: Int,
  depth: Depth,
  typed_seed: u64?,
) {
  spec format = Format { ..track.format, encoding: other.format.encoding }
  spec music = model.words(stored, track.format.encoding)
  spec seed = model.seed_for(track, stored, typed_seed)
  spec other_seed = model.seed_for(other, other_stored, typed_seed)

  require other == Track { ..track, container: other.container, format }
  require track.has_size_of(stored), other.has_size_of(other_stored)
  require model.words(other_stored, other.format.encoding) == music

  claim model.could_clip(track, stored, gain, depth)
    == model.could_clip(other, other_stored, gain, depth)
  claim every i in 0..music.size {
    model.finished_word(track, stored, gain, depth, seed, i)
      == model.finished_word(other, other_stored, gain, depth, other_seed, i)
  }

  prove music.size == track.frames * format.channels
  prove every i in 0..music.size {
    model.word(stored, track.format.encoding, i)
      == model.word(other_stored, other.format.encoding, i)
  }

  prove model.silent_frames(stored, track.format) == model.silent_frames(other_stored, other.format)
  prove model.levels(track, stored, 0) == model.levels(other, other_stored, 0)
}
