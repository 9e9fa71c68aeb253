// The first pass over a track, which finds out what it needs.
part proofs/survey

import cpu/simd512
import ./fades
import ./level { Extremes, Factor, Word }
import ./model
import ./pcm { Depth, Encoding, IntegerEncoding, WideWord }
import ./silence
import ./spans { Span }
import ./tracks { Track }

// What was found in some consecutive frames.
pub data Survey {
  set_bits: u32 = 0,                     // Each bit that's set in any word, before the fades.
  absolute_sum: u64 = 0,                 // Of all the words, before the fades, modulo 2^64.
  before_fades: Extremes = Extremes {},  // Of all the words, as they were stored.
  after_fades: Extremes = Extremes {},   // Of all the words, with the fades applied.
  inside_fades: Extremes = Extremes {},  // Of just the words that were faded.
  silent_runs: List<Span> = [],
} where after_fades.covers(inside_fades)

// The survey has the true depth, sum, extremes and silences of `bytes`, which are the frames from
// `first_frame` on.
pub spec fn Survey.describes(self, track: Track, bytes: [u8], first_frame: Int) -> Bool {
  opaque

  are_bits_of(@set_bits, model.words(bytes, track.format.encoding))
    and @absolute_sum == model.absolute_sum(model.words(bytes, track.format.encoding))
    and @before_fades.are_those_of(model.words(bytes, track.format.encoding))
    and @after_fades.are_those_of(model.levels(track, bytes, first_frame))
    and @inside_fades.are_those_of(model.fading_levels(track, bytes, first_frame))
    and silence.are_runs_of(
      @silent_runs,
      model.silent_frames(bytes, track.format),
      track.format.rate,
      first_frame,
    )
}

// What one pass over some stored samples finds, before any fade.
data Scan { set_bits: u32, absolute_sum: u64, extremes: Extremes }

spec fn Scan.describes(self, words: [Int]) -> Bool {
  are_bits_of(@set_bits, words)
    and @absolute_sum == model.absolute_sum(words)
    and @extremes.are_those_of(words)
}

inline fn scan_as(bytes: [u8], encoding: IntegerEncoding) -> Scan {
  claim result.describes(model.words(bytes, encoding))

  spec words = model.words(bytes, encoding)
  var set_bits: u32 = 0, low: i32 = 0, high: i32 = 0, absolute_sum: u64 = 0
  for i in 0..bytes.size / encoding.width {
    word = pcm.word_at(bytes, encoding, i)
    proof bits_of_one(word)
    proof bits_of_both(set_bits, u32.wrap(word), words[..i], [word])
    set_bits |= u32.wrap(word)
    low = min(low, word)
    high = max(high, word)
    absolute_sum +%= u64(word.abs())
  }

  Scan { set_bits, absolute_sum, extremes: Extremes { low, high } }
}

// Floats of one sign are in the same order as their bits, so this finds the extremes in 32-bit
// lanes, and only widens those two.
inline fn scan_floats(bytes: [u8]) -> Scan {
  claim result.describes(model.words(bytes, :float32))

  spec words = model.words(bytes, :float32)
  var set_bits: u32 = 0, lowest: u32 = 1 << 31, highest: i32 = 0, absolute_sum: u64 = 0
  for i in 0..bytes.size / 4 {
    bits = bytes.load_le32(4 * i)
    word = pcm.float_word(bits)
    prove word == words[i]
    proof floats_are_in_order(bits, lowest)
    proof floats_are_in_order(lowest, bits)
    proof floats_are_in_order(bits, u32(highest))
    proof floats_are_in_order(u32(highest), bits)
    proof bits_of_both(set_bits, u32.wrap(word), words[..i], [word])
    set_bits |= u32.wrap(word)
    lowest = max(lowest, bits)
    highest = max(highest, i32.wrap(bits))

    // Dropping the sign bit is quicker than `word.abs()`, which takes 64-bit lanes.
    absolute_sum +%= u64.wrap(pcm.float_word(bits & 0x7fff_ffff))
  }

  extremes = Extremes { low: pcm.float_word(lowest), high: pcm.float_word(u32(highest)) }
  Scan { set_bits, absolute_sum, extremes }
}

// This is quicker than unpacking the samples, since it doesn't keep their words.
simd fn scan(bytes: [u8], encoding: Encoding) -> Scan {
  claim result.describes(model.words(bytes, encoding))

  simd512.enable()
  match encoding {
    :unsigned8 => scan_as(bytes, :unsigned8)
    :signed8 => scan_as(bytes, :signed8)
    :signed16 => scan_as(bytes, :signed16)
    :signed24 => scan_as(bytes, :signed24)
    :signed32 => scan_as(bytes, :signed32)
    :float32 => scan_floats(bytes)
  }
}

// The extremes of those of a tile's words that are in `fade_spans`.
fn extremes_in<W: Word>(track: Track, fade_spans: [Span], tile: Span, words: [W]) -> Extremes {
  proved require words.size == tile.size() * track.format.channels
  claim every i in 0..words.size {
    if spans.has_frame(fade_spans, tile.start + i / track.format.channels) {
      result.low <= words[i].value() <= result.high
    }
  }

  claim is_zero_or_in(result.low, track, fade_spans, tile, words.map(word => word.value())),
    is_zero_or_in(result.high, track, fade_spans, tile, words.map(word => word.value()))

  var found = Extremes {}
  for span in fade_spans {
    part = span.overlap(tile) else continue
    (from, to) = track.word_range(part, tile)
    found = found.merged(W.extremes(words[from..to]))
  }

  found
}

// The extremes of a tile once it's faded: of all its words, and of just those that were faded.
data FadedExtremes { after_fades: Extremes, inside_fades: Extremes }

// Fades a tile's words, and returns their extremes.
fn faded_extremes<W: Word>(
  track: Track,
  fade_spans: [Span],
  tile: Span,
  edit words: [W],
) -> FadedExtremes {
  proved require words.size == tile.size() * track.format.channels
  claim every i in 0..words.size {
    words[i].value()
      == model.faded(track, tile.start + i / track.format.channels, (old words)[i].value())
  }

  claim result.are_those_of(track, fade_spans, tile, words.map(word => word.value()))

  fades.apply(track, tile, edit words)
  FadedExtremes {
    after_fades: W.extremes(words),
    inside_fades: extremes_in(track, fade_spans, tile, words),
  }
}

// The same for a tile's samples.
fn tile_extremes(track: Track, fade_spans: [Span], tile: Span, samples: [u8]) -> FadedExtremes {
  claim result.are_those_of(track, fade_spans, tile, model.levels(track, samples, tile.start))

  encoding = track.format.encoding
  count = tile.size() * track.format.channels
  if encoding is :float32 {
    var wide = [WideWord(0); pcm.tile_size]
    pcm.unpack_floats(samples, edit wide[..count])
    return faded_extremes(track, fade_spans, tile, edit wide[..count])
  }

  var words = [i32(0); pcm.tile_size]
  pcm.unpack(samples, encoding, edit words[..count])
  faded_extremes(track, fade_spans, tile, edit words[..count])
}

pub fn Survey.of_block(track: Track, block: [u8], first_frame: Size) -> Survey {
  require block.size % track.format.frame_bytes() == 0
  claim result.describes(track, block, first_frame)

  Scan { set_bits, absolute_sum, extremes: before_fades } = scan(block, track.format.encoding)
  found = Survey {
    set_bits,
    absolute_sum,
    before_fades,
    silent_runs: silence.runs_in_block(track, block, first_frame),
  }

  whole = Span { start: first_frame, end: first_frame + block.size / track.format.frame_bytes() }
  spec channels = track.format.channels
  spec levels = model.levels(track, block, first_frame)
  spec fading = model.fading_levels(track, block, first_frame)
  prove levels.size == whole.size() * channels
  if not fades.touch(track, whole) {
    prove levels == model.words(block, track.format.encoding)
    return Survey { ..found, after_fades: before_fades }
  }

  var after_fades = Extremes {}, inside_fades = Extremes {}
  fade_spans = fades.spans(track)
  track.each_tile(block, first_frame, (start, end, samples) => {
    invariant after_fades.are_those_of(levels[..(start - first_frame) * channels])

    tile = Span { start, end }
    spec from = (start - first_frame) * channels
    spec to = (end - first_frame) * channels
    faded = tile_extremes(track, fade_spans, tile, samples)
    proof model.levels_of_slice(track, block, first_frame, start, from, to)
    prove faded.inside_fades.are_those_of(fading[from..to])
    after_fades = after_fades.merged(faded.after_fades)
    inside_fades = inside_fades.merged(faded.inside_fades)
  })

  Survey { ..found, after_fades, inside_fades }
}

pub spec fn Survey.joins(self, first: Survey, next: Survey) -> Bool {
  @set_bits == (first.set_bits | next.set_bits)
    and @absolute_sum == first.absolute_sum +% next.absolute_sum
    and @before_fades == first.before_fades.merged(next.before_fades)
    and @after_fades == first.after_fades.merged(next.after_fades)
    and @inside_fades == first.inside_fades.merged(next.inside_fades)
    and @silent_runs == first.silent_runs + next.silent_runs
}

// Adds the survey of the frames that come next.
pub fn Survey.append(edit self, next: Survey) {
  claim @joins(old self, next)

  @set_bits |= next.set_bits
  @absolute_sum +%= next.absolute_sum
  @before_fades = @before_fades.merged(next.before_fades)
  @after_fades = @after_fades.merged(next.after_fades)
  @inside_fades = @inside_fades.merged(next.inside_fades)
  @silent_runs.extend(next.silent_runs)
}

// The smallest depth whose steps every sample is on. It's 0 for a silent track.
pub fn Survey.bits_used(self) -> Int {
  claim every bits in 0..33 { (result <= bits) == (@set_bits % model.step(bits) == 0) } by {
    cases bits
  }

  32 - @set_bits.trailing_zeros()
}

pub fn Survey.has_over(self) -> Bool { @before_fades.has_over() }

// Whether any sample isn't a number, or is too loud to be accepted.
pub fn Survey.has_wild_sample(self) -> Bool {
  @before_fades.low < -pcm.loudest_word or @before_fades.high > pcm.loudest_word
}

pub fn Survey.fits(self, depth: Depth) -> Bool { @bits_used() <= depth and not @has_over() }

// Any gain below unity moves samples off their steps, just as a fade does.
pub fn Survey.needs_dither_throughout(self, gain: Factor, depth: Depth) -> Bool {
  gain < level.unity or not @fits(depth)
}
