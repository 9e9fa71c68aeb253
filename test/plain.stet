// The plain version: the whole job, one sample at a time, with no blocks, vectors or tricks. It
// shares no code with the program, which has to give exactly its answers. Both are proved to give
// those of src/model.stet, which only claims use.
part proofs/plain

import /src/model
import /src/pcm { Depth }
import /src/silence
import /src/tracks

// `bits` is what each sample is stored in.
pub data Format {
  bits: Int,
  channels: Int,
  rate: Int,
  is_wav: Bool = false,
  is_float: Bool = false,
}

// `bytes` are the samples alone, with no header. The fades' lengths are in frames.
pub data Track { format: Format, bytes: List<u8>, fade_in: Int, fade_out: Int }

// `seed` is none unless it's typed. `asked_cut` is how far below 0 dB the gain is asked to be, in
// millionths of a decibel.
pub data Album { tracks: List<Track>, target_bits: Int, seed: u64?, asked_cut: Int? = none }

// `errors` has one number for each dithered sample: how far off it is, in 256ths of a step.
pub data FinishedTrack { bytes: List<u8>, errors: List<Int> }
pub data FinishedAlbum { gain: Int, tracks: List<FinishedTrack> }

// Levels are fractions of full scale, and gains are fractions of unity.
const full_scale = 1 << 31
pub const unity = 1 << 30

fn level_of(sample: [u8], bits: Int) -> Int {
  claim if is_stored_size(bits) and sample.size == bits / 8 {
    result == model.word(sample, signed(bits), 0)
  } by {
    cases bits == 8, bits == 16, bits == 24
  }

  var n = 0
  for at, byte in reverse sample {
    invariant n == little_endian(sample[at..])

    n = n * 256 + byte
  }

  (if n >= 2.pow(bits - 1) { n - 2.pow(bits) } else { n }) * 2.pow(32 - bits)
}

// Returns each sample's level.
pub fn decode(bytes: [u8], bits: Int) -> List<Int> {
  claim if is_stored_size(bits) and bytes.size % (bits / 8) == 0 {
    result == model.words(bytes, signed(bits))
  }

  levels = bytes.chunks(bits / 8).map(sample => level_of(sample, bits))

  prove every i in 0..levels.size {
    if is_stored_size(bits) and bytes.size % (bits / 8) == 0 {
      levels[i] == model.word(bytes, signed(bits), i)
    }
  } by {
    spec width = bits / 8
    prove signed(bits).width == width, (i + 1) * width <= bytes.size
    model.words_of_slice(bytes, signed(bits), i, i + 1)
    prove levels[i] == model.word(bytes[i * width..(i + 1) * width], signed(bits), 0)
    cases bits == 8, bits == 16, bits == 24
  }

  levels
}

fn bytes_of(level: Int, bits: Int) -> List<u8> {
  claim if is_stored_size(bits) { model.are_packed(result, signed(bits), [level]) }

  if not (-full_scale <= level < full_scale) { panic("a sample clips") }
  bytes =
    List.filled_by(bits / 8, i => u8(level.floor_div(2.pow(32 - bits + 8 * i)).floor_mod(256)))
  proof if is_stored_size(bits) { top_bytes_are_packed(level, bits, bytes) }
  bytes
}

pub fn encode(levels: [Int], bits: Int) -> List<u8> {
  claim if is_stored_size(bits) { model.are_packed(result, signed(bits), levels) }

  var bytes = List<u8>()
  for done, level in levels {
    sample = bytes_of(level, bits)
    proof if is_stored_size(bits) {
      model.packed_join(bytes, sample, signed(bits), levels[..done], [level])
    }

    bytes.append(sample)
  }

  bytes
}

// The level that's nearest to a float, and the even one in a tie. `word` has the float's bits.
fn level_of_float(word: Int) -> Int {
  require -full_scale <= word < full_scale
  claim result == model.float_word(word.floor_mod(1 << 32))

  magnitude = word.floor_mod(1 << 31)
  if magnitude > 0x4180_0000 { panic("a sample isn't a number, or is beyond 16.0") }

  // It's `mantissa` times two to the power of `scale`, so at -25 it's under a half.
  mantissa = 2.pow(23) + magnitude % 2.pow(23)
  scale = magnitude / 2.pow(23) - 127 - 23 + 31
  var size = 0
  if scale >= 0 {
    size = mantissa * 2.pow(scale)
  } else if scale > -25 {
    size = mantissa / 2.pow(-scale)
    twice_rest = 2 * (mantissa % 2.pow(-scale))
    if twice_rest + size % 2 > 2.pow(-scale) { size += 1 }
  }

  if word < 0 { -size } else { size }
}

fn Format.is_unsigned(self) -> Bool { @is_wav and @bits == 8 }

pub fn Format.decode(self, bytes: [u8]) -> List<Int> {
  claim if @is_valid() and bytes.size % (@bits / 8) == 0 {
    result == model.words(bytes, @encoding())
  }

  if @is_unsigned() { return bytes.map(byte => (Int(byte) - 128) * 2.pow(24)) }
  levels = decode(bytes, @bits)
  if @is_float { levels.map(word => level_of_float(word)) } else { levels }
}

// This is only for integers.
pub fn Format.encode(self, levels: [Int]) -> List<u8> {
  claim if @is_valid() and not @is_float { model.are_packed(result, @encoding(), levels) }

  if not @is_unsigned() { return encode(levels, @bits) }
  levels.map(level => u8.of(level.floor_div(2.pow(24)) + 128) else panic("a sample clips"))
}

pub fn Album.finished_format(self, track: Track) -> Format {
  Format { ..track.format, bits: @target_bits.round_up(8), is_float: false }
}

fn split_mix(state: u64) -> u64 {
  a = state +% 0x9e37_79b9_7f4a_7c15
  b = (a ^ (a >> 30)) *% 0xbf58_476d_1ce4_e5b9
  c = (b ^ (b >> 27)) *% 0x94d0_49bb_1331_11eb
  c ^ (c >> 31)
}

fn Album.step(self) -> Int {
  claim if @has_valid_depth() { result == model.step(@target_bits) }

  2.pow(32 - @target_bits)
}

pub fn Album.seed_for(self, track: Track) -> u64 {
  claim if @accepts(track) {
    result == model.seed_for(@in_model(track, 0), track.bytes, @seed)
  }

  if @seed is some(typed) { return typed }

  var sum: u64 = 0
  for level in track.format.decode(track.bytes) { sum +%= u64(level.abs()) }
  sum
}

fn Album.noise(self, seed: u64, track_number: Int, position: Int) -> Int {
  claim if @has_valid_depth() and position >= 0 {
    result == model.noise(model.draws(seed, track_number, position), @target_bits)
  }

  key = split_mix(split_mix(split_mix(seed) ^ u64(track_number)) ^ u64(position / 16_384))
  a = u32.wrap(key) +% u32(position % 16_384) *% 0x9e37_79b9
  b = (a ^ (a >> 16)) *% 0x21f0_aaad
  c = ((b ^ (b >> 15)) +% u32(key >> 32)) *% 0x735a_2d97
  draws = Int(c ^ (c >> 15))
  draws / 65_536 * @step() / 65_536 - draws % 65_536 * @step() / 65_536
}

fn times(level: Int, factor: Int) -> Int {
  claim result == model.times(level, factor)

  Int((i128(level) * i128(factor)) >> 30)
}

// Fades a sample that's `distance` frames from the silent end of a fade of `length` frames.
fn fade(level: Int, distance: Int, length: Int) -> Int {
  claim if distance >= 0 { result == model.fade(level, distance, length) }

  if distance >= length { return level }
  times(level, distance * (2.pow(62) / length) / 2.pow(32))
}

fn Album.round(self, level: Int) -> Int {
  claim if @has_valid_depth() {
    result == model.round_down(level + model.step(@target_bits) / 2, @target_bits)
  }

  (level + @step() / 2).floor_div(@step()) * @step()
}

// Says, for each frame, whether it's in a gap of true silence.
fn Format.gap_frames(self, levels: [Int]) -> List<Bool> {
  claim if @is_valid() and levels.size % @channels == 0 {
    result.size == levels.size / @channels and every frame in 0..result.size {
      result[frame] == model.is_in_gap(silent_frames(levels, @channels), @rate, frame)
    }
  }

  is_silent = levels.chunks(@channels).map(frame => frame.all(level => level == 0))

  prove every frame in 0..is_silent.size {
    if @is_valid() and levels.size % @channels == 0 {
      is_silent[frame] == is_silent_frame(levels, @channels, frame)
    }
  } by {
    frame_is_silent(levels, @channels, frame)
  }

  var in_gap = List<Bool>()
  runs = is_silent.chunks_by(silent => silent)
  for index, run in runs {
    invariant in_gap.size <= is_silent.size, runs[index..] == runs_of(is_silent[in_gap.size..])
    invariant every frame in 0..in_gap.size {
      in_gap[frame] == model.is_in_gap(is_silent, @rate, frame)
    }

    proof first_run(is_silent, @rate, in_gap.size)
    is_at_an_end = in_gap.is_empty() or in_gap.size + run.size == is_silent.size
    is_long = run.size * 1000 >= 10 * @rate
    for silent in run { in_gap.push(silent and (is_long or is_at_an_end)) }
  }

  in_gap
}

// `is_exact` says that the sample needs no dither if the gain is unity.
data Sample { level: Int, is_exact: Bool, is_in_gap: Bool }

fn Sample.is_dithered(self, gain: Int) -> Bool {
  not @is_in_gap and not (@is_exact and gain == unity)
}

fn Album.samples(self, track: Track) -> List<Sample> {
  claim @has_samples(track, result)

  channels = track.format.channels
  levels = track.format.decode(track.bytes)
  fits = levels.all(level => level % @step() == 0 and -full_scale <= level < full_scale)
  in_gap = track.format.gap_frames(levels)
  proof if @accepts(track) {
    silent_levels_are_silent_bytes(@in_model(track, 0), track.bytes)
  }

  List.filled_by(levels.size, position => {
    frames_before = position / channels
    frames_after = levels.size / channels - 1 - frames_before
    Sample {
      level: fade(
        fade(levels[position], frames_before, track.fade_in),
        frames_after,
        track.fade_out,
      ),
      is_exact: fits and frames_before >= track.fade_in and frames_after >= track.fade_out,
      is_in_gap: in_gap[frames_before],
    }
  })
}

// Tries the lowest and the highest noise on each sample that would get any.
fn Album.could_clip(self, samples: [Sample], gain: Int) -> Bool {
  claim if @has_valid_depth() { result == any_could_clip(samples, gain, @target_bits) }

  most_noise = @step() - 1
  samples.any(sample => {
    level = times(sample.level, gain)
    sample.is_dithered(gain)
      and (@round(level - most_noise) < -full_scale or @round(level + most_noise) >= full_scale)
  })
}

// The gain that's `cut` millionths of a decibel down. The factor for one millionth is raised to
// that power by squaring, to 36 places.
pub fn gain_of_cut(cut: Int) -> Int {
  one: i128 = 1_000_000_000_000_000_000_000_000_000_000_000_000
  var factor = one, square: i128 = 999_999_884_870_751_977_670_099_562_281_224_128
  for bit in 0..26 {
    if (cut >> bit) % 2 == 1 {
      factor = factor.mul_div(square, one, :half_even) else panic("it's at most one")
    }

    square = square.mul_div(square, one, :half_even) else panic("it's at most one")
  }

  Int(factor.mul_div(unity, one, :half_even) else panic("it's at most unity"))
}

// The first track that could clip at the gain that's asked for. If there's one, the album is
// refused.
pub fn Album.too_loud_track(self) -> Int? {
  gain = gain_of_cut(try @asked_cut)
  @tracks.find_where(track => @could_clip(@samples(track), gain))
}

pub fn Album.highest_gain(self) -> Int {
  claim if @is_valid() { @has_highest_gain(result) }

  var samples = List<Sample>()
  for done, track in @tracks {
    invariant every gain in 0..unity + 1 {
      if @is_valid() {
        any_could_clip(samples, gain, @target_bits) == @any_track_could_clip(done, gain)
      }
    }

    more = @samples(track)
    prove every gain in 0..unity + 1 {
      if @is_valid() {
        any_could_clip(samples + more, gain, @target_bits) == @any_track_could_clip(done + 1, gain)
      }
    } by {
      samples_clip_with_track(self, done, more, gain)
      clipping_joins(samples, more, gain, @target_bits)
    }

    samples.append(more)
  }

  if not @could_clip(samples, unity) { return unity }

  var safe = 0, unsafe = unity
  while safe + 1 < unsafe {
    invariant if @is_valid() {
      not any_could_clip(samples, safe, @target_bits)
        and any_could_clip(samples, unsafe, @target_bits)
    }

    middle = (safe + unsafe) / 2
    if @could_clip(samples, middle) { unsafe = middle } else { safe = middle }
  }

  prove every higher in safe + 1..unity {
    if @is_valid() { any_could_clip(samples, higher, @target_bits) }
  } by {
    more_gain_still_clips(samples, unsafe, higher, @target_bits)
  }

  safe
}

fn Album.finish_track(self, number: Int, gain: Int) -> FinishedTrack {
  claim if @is_valid() and 1 <= number <= @tracks.size { @has_finished(number - 1, gain, result) }

  samples = @samples(@tracks[number - 1])
  seed = @seed_for(@tracks[number - 1])
  var levels = List<Int>(), errors = List<Int>()
  for position, sample in samples {
    invariant levels.size == position
    invariant if @is_valid() { @has_levels(number - 1, gain, levels) }

    if sample.is_dithered(gain) {
      wanted = times(sample.level, gain)
      rounded = @round(wanted + @noise(seed, number, position))
      levels.push(rounded)
      errors.push(((rounded - wanted).abs() * 256 + @step() / 2) / @step())
    } else {
      levels.push(sample.level)
    }
  }

  prove every i in 0..levels.size {
    if @is_valid() {
      model.round_down(levels[i], 8 * ((@target_bits + 7) / 8)) == levels[i]
    }
  } by {
    model.undithered_word_is_exact(
      @in_model(@tracks[number - 1], number),
      @tracks[number - 1].bytes,
      gain,
      @target_bits,
      i,
    )
    model.packing_keeps_steps(levels[i], @target_bits)
  }

  FinishedTrack { bytes: @finished_format(@tracks[number - 1]).encode(levels), errors }
}

pub fn Album.finish(self) -> FinishedAlbum {
  // It has the model's gain and samples, as the program does.
  claim if @is_valid() {
    @has_gain(result.gain)
      and result.tracks.size == @tracks.size
      and every index, track in result.tracks { @has_finished(index, result.gain, track) }
  }

  gain = if @asked_cut is some(cut) { gain_of_cut(cut) } else { @highest_gain() }
  FinishedAlbum { gain, tracks: List.filled_by(@tracks.size, i => @finish_track(i + 1, gain)) }
}
