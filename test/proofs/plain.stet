// The terms and lemmas that tie the plain version to the model.
part of plain

spec fn is_stored_size(bits: Int) -> Bool { bits == 8 or bits == 16 or bits == 24 or bits == 32 }

spec fn signed(bits: Int) -> pcm.Encoding { pcm.signed((bits / 8).clamp(1, 4)) }

// The command would accept this format.
spec fn Format.is_valid(self) -> Bool {
  is_stored_size(@bits)
    and (not @is_float or (@is_wav and @bits == 32))
    and 1 <= @channels <= 255
    and 1 <= @rate < 1 << 32
}

spec fn Format.encoding(self) -> pcm.Encoding {
  if @is_float { :float32 } else if @is_wav and @bits == 8 { :unsigned8 } else { signed(@bits) }
}

spec fn Album.has_valid_depth(self) -> Bool { 2 <= @target_bits <= 24 }

spec fn byte_of(level: Int, place: Int) -> Int {
  require 0 <= place <= 24

  level.floor_div(1 << place).floor_mod(256)
}

proof fn top_bytes_are_packed(level: Int, bits: Int, bytes: [u8]) {
  require is_stored_size(bits), bytes.size == bits / 8, -full_scale <= level < full_scale
  require every i in 0..bytes.size { bytes[i] == byte_of(level, 32 - bits + 8 * i) }
  claim model.are_packed(bytes, signed(bits), [level])

  spec last = bytes.size - 1
  prove bytes[last] == byte_of(level, 24)
  prove if bits >= 16 { bytes[last - 1] == byte_of(level, 16) }
  prove if bits >= 24 { bytes[last - 2] == byte_of(level, 8) }
  prove if bits == 32 { bytes[0] == byte_of(level, 0) }
  prove if bits == 8 { model.signed_word(bytes, 1, 0) == model.round_down(level, 8) }
  prove if bits == 16 {
    model.signed_word(bytes, 2, 0) == model.round_down(level, 16)
  }

  prove if bits == 24 {
    model.signed_word(bytes, 3, 0) == model.round_down(level, 24)
  }

  prove if bits == 32 { model.signed_word(bytes, 4, 0) == level }
}

spec fn silent_frames(levels: [Int], channels: Int) -> [Bool] {
  opaque

  require channels >= 1
  claim result.size == levels.size / channels
  claim every frame in 0..result.size { result[frame] == is_silent_frame(levels, channels, frame) }

  range_list(0, levels.size / channels).map(frame => is_silent_frame(levels, channels, frame))
}

spec fn is_silent_frame(levels: [Int], channels: Int, frame: Int) -> Bool {
  every i in frame * channels..(frame + 1) * channels { (levels.get(i) else 0) == 0 }
}

proof fn frame_is_silent(levels: [Int], channels: Int, frame: Int) {
  require channels >= 1, 0 <= frame < levels.size / channels
  claim 0 <= frame * channels, frame * channels + channels <= levels.size
  claim is_silent_frame(levels, channels, frame)
    == levels[frame * channels..frame * channels + channels].all(level => level == 0)
}

spec fn runs_of(silent: [Bool]) -> List<List<Bool>> { silent.chunks_by(is_silent => is_silent) }

// What the run that starts at `start` is, and whether it's a gap.
proof fn first_run(silent: [Bool], rate: Int, start: Int) {
  require 0 <= start < silent.size, silence.is_between_runs(silent, start)

  spec runs = runs_of(silent[start..])
  spec end = start + runs[0].size
  claim runs.size > 0,
    start < end <= silent.size,
    runs[0] == silent[start..end],
    runs[1..] == runs_of(silent[end..])
  claim silence.is_between_runs(silent, end)
  claim every frame in start..end {
    model.is_in_gap(silent, rate, frame)
      == (silent[frame] and (100 * (end - start) >= rate or start == 0 or end == silent.size))
  }

  if 100 * (end - start) < rate and 0 < start and end < silent.size {
    silence.no_gap_fits(silent, rate, start, end)
  }
}

spec fn Track.frames(self) -> Int {
  require @format.is_valid()

  @bytes.size / (@format.bits / 8 * @format.channels)
}

// The command would accept this track.
spec fn Album.accepts(self, track: Track) -> Bool {
  @has_valid_depth()
    and track.format.is_valid()
    and track.bytes.size == track.frames() * (track.format.bits / 8 * track.format.channels)
    and 0 <= track.fade_in <= track.frames() <= 1 << 56
    and 0 <= track.fade_out <= track.frames()
}

spec fn Album.in_model(self, track: Track, number: Size) -> tracks.Track {
  require @accepts(track)

  format = track.format
  tracks.Track {
    number,
    container: if format.is_wav { :wav } else { :raw },
    format: tracks.Format {
      encoding: format.encoding(),
      channels: format.channels,
      rate: format.rate,
    },
    frames: track.frames(),
    fade_in: track.fade_in,
    fade_out: track.fade_out,
  }
}

pub spec fn Album.is_valid(self) -> Bool {
  @has_valid_depth() and every track in @tracks { @accepts(track) }
}

pub spec fn Album.has_gain(self, gain: Int) -> Bool {
  require @is_valid()

  if @asked_cut is some(cut) { gain == gain_of_cut(cut) } else { @has_highest_gain(gain) }
}

// It's the highest gain, up to unity, at which no track could clip.
pub spec fn Album.has_highest_gain(self, gain: Int) -> Bool {
  require @is_valid()

  0 <= gain <= unity
    and not @any_track_could_clip(@tracks.size, gain)
    and every higher in gain + 1..unity + 1 { @any_track_could_clip(@tracks.size, higher) }
}

spec fn Album.any_track_could_clip(self, count: Int, gain: Int) -> Bool {
  require @is_valid(), count <= @tracks.size

  any index in 0..count {
    model.could_clip(@in_model(@tracks[index], index + 1), @tracks[index].bytes, gain, @target_bits)
  }
}

// These are the model's first finished words for the track at `index`.
spec fn Album.has_levels(self, index: Int, gain: Int, levels: [Int]) -> Bool {
  require @is_valid(), 0 <= index < @tracks.size

  every i in 0..levels.size {
    levels[i] == model.finished_word(
      @in_model(@tracks[index], index + 1),
      @tracks[index].bytes,
      gain,
      @target_bits,
      model.seed_for(@in_model(@tracks[index], index + 1), @tracks[index].bytes, @seed),
      i,
    )
  }
}

pub spec fn Album.has_finished(self, index: Int, gain: Int, finished: FinishedTrack) -> Bool {
  require @is_valid(), 0 <= index < @tracks.size

  track = @tracks[index]
  encoding = @in_model(track, index + 1).finished_encoding(@target_bits)
  finished.bytes.size == track.bytes.size / (track.format.bits / 8) * encoding.width
    and @has_levels(index, gain, model.words(finished.bytes, encoding))
}

spec fn Album.has_samples(self, track: Track, samples: [Sample]) -> Bool {
  opaque

  if not @accepts(track) { return true }
  words = model.words(track.bytes, track.format.encoding())
  silent = model.silent_frames(track.bytes, @in_model(track, 0).format)
  samples.size == words.size and every i in 0..samples.size {
    frame = i / track.format.channels
    after_fade_in = model.fade(words[i], frame, track.fade_in)
    samples[i].level == model.fade(after_fade_in, track.frames() - 1 - frame, track.fade_out)
      and samples[i].is_in_gap == model.is_in_gap(silent, track.format.rate, frame)
      and samples[i].is_exact
        == (model.fit(words, @target_bits)
          and track.fade_in <= frame < track.frames() - track.fade_out)
  }
}

proof fn silent_levels_are_silent_bytes(track: tracks.Track, stored: [u8]) {
  spec (encoding, channels) = (track.format.encoding, track.format.channels)

  require track.has_size_of(stored)

  claim model.words(stored, encoding).size == track.frames * channels
  claim silent_frames(model.words(stored, encoding), channels)
    == model.silent_frames(stored, track.format)
}

spec fn any_could_clip(samples: [Sample], gain: Int, depth: Depth) -> Bool {
  any i in 0..samples.size {
    not samples[i].is_in_gap
      and not (samples[i].is_exact and gain == unity)
      and model.is_too_loud(model.times(samples[i].level, gain), depth)
  }
}

proof fn clipping_joins(a: [Sample], b: [Sample], gain: Int, depth: Depth) {
  claim any_could_clip(a + b, gain, depth)
    == (any_could_clip(a, gain, depth) or any_could_clip(b, gain, depth))
}

proof fn samples_clip_with_track(album: Album, index: Int, samples: [Sample], gain: Int) {
  require album.is_valid(),
    0 <= index < album.tracks.size,
    album.has_samples(album.tracks[index], samples)

  spec stored = album.tracks[index].bytes
  spec track = album.in_model(album.tracks[index], index + 1)
  claim any_could_clip(samples, gain, album.target_bits)
    == model.could_clip(track, stored, gain, album.target_bits)
}

proof fn more_gain_still_clips(samples: [Sample], lower: Int, higher: Int, depth: Depth) {
  require 0 <= lower <= higher < unity, any_could_clip(samples, lower, depth)
  claim any_could_clip(samples, higher, depth)
}
