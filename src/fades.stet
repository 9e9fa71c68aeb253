// Straight-line fades. A frame's level depends only on its distance from the track's silent end.
import cpu/simd512
import ./level { Word }
import ./model
import ./pcm
import ./spans { Span }
import ./tracks { Channels, Track }

// A ramp has 32 more bits than a Factor, so that a long fade still reaches its full level.
const ramp_top = level.unity << 32

type TileIndex = u32 where it < pcm.tile_size

// Vectors can't divide, so this multiplies by a reciprocal.
inline fn frame_of(index: TileIndex, channels: Channels) -> u32 {
  claim result == index / channels

  (index * u32((1 << 20).ceil_div(channels))) >> 20
}

// Both ends of the ramp are checked, so the wraps and the mask change nothing. They only stand in
// for guards, which would keep the loop from being vectorized.
simd fn apply_ramp<W: Word>(
  edit words: [W],
  channels: Channels,
  first: Int,
  change_per_frame: Int,
) {
  require words.size <= pcm.tile_size
  require 0 <= first < ramp_top
  require 0 <= first + (words.size / channels - 1) * change_per_frame < ramp_top
  proved require words.size % channels == 0
  claim every i in 0..words.size {
    words[i].value()
      == model.times((old words)[i].value(), (first + i / channels * change_per_frame) / (1 << 32))
  }

  simd512.enable()
  for i in 0..words.size {
    ramp = first +% Int(frame_of(u32(i), channels)) *% change_per_frame
    words[i] = words[i].scaled(i32((ramp >> 32) & (level.unity - 1)))
  }
}

fn fade_in_span(track: Track) -> Span { Span { start: 0, end: track.fade_in } }

fn fade_out_span(track: Track) -> Span {
  Span { start: track.frames - track.fade_out, end: track.frames }
}

// The frames that fades change, in order.
pub fn spans(track: Track) -> List<Span> {
  claim spans.is_in_order(result)
  claim every frame: Size {
    spans.has_frame(result, frame) == model.is_in_fade(track, frame)
  }

  spans.joined([fade_in_span(track), fade_out_span(track)].filter(span => span.size() > 0))
}

// Whether the fades change any frame of `span`.
pub fn touch(track: Track, span: Span) -> Bool {
  claim result or every frame in span.start..span.end { not model.is_in_fade(track, frame) }

  fade_in_span(track).overlap(span) is not none or fade_out_span(track).overlap(span) is not none
}

// Fades a tile's words. Where the two fades overlap, both apply.
pub fn apply<W: Word>(track: Track, tile: Span, edit words: [W]) {
  require words.size == tile.size() * track.format.channels
  claim every i in 0..words.size {
    words[i].value()
      == model.faded(track, tile.start + i / track.format.channels, (old words)[i].value())
  }

  channels = track.format.channels
  if fade_in_span(track).overlap(tile) is some(part) {
    slope = ramp_top / track.fade_in
    (from, to) = track.word_range(part, tile)
    apply_ramp(edit words[from..to], channels, part.start * slope, slope)
    prove every i in 0..words.size {
      words[i].value()
        == model.fade((old words)[i].value(), tile.start + i / channels, track.fade_in)
    } by {
      tracks.word_is_in_part(track, part, tile, i)
    }
  }

  spec faded_in = words
  prove every i in 0..words.size {
    words[i].value() == model.fade((old words)[i].value(), tile.start + i / channels, track.fade_in)
  }

  if fade_out_span(track).overlap(tile) is some(part) {
    slope = ramp_top / track.fade_out
    frames_left = track.frames - 1 - part.start
    (from, to) = track.word_range(part, tile)
    apply_ramp(edit words[from..to], channels, frames_left * slope, -slope)
    prove every i in 0..words.size {
      words[i].value() == model.fade(
        faded_in[i].value(),
        track.frames - 1 - (tile.start + i / channels),
        track.fade_out,
      )
    } by {
      tracks.word_is_in_part(track, part, tile, i)
    }
  }

  prove every i in 0..words.size {
    words[i].value() == model.fade(
      faded_in[i].value(),
      track.frames - 1 - (tile.start + i / channels),
      track.fade_out,
    )
  }
}
