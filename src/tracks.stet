// What the musician says about a track, before any of it has been read.
part proofs/tracks

import ./pcm { Depth, Encoding, IntegerEncoding }

pub type Channels = Int where 1 <= it <= 255

// Frames a second, in the 32 bits that audio formats give them.
pub type Rate = Int where 1 <= it < 1 << 32

// How samples are laid out. A frame holds one sample of each channel.
pub data Format { encoding: Encoding, channels: Channels, rate: Rate }

pub fn Format.frame_bytes(self) -> Size { @encoding.width * @channels }

// The kind of file that a track comes in, and is finished in. A raw track has no header.
pub type Container = raw | wav

// How a container stores samples of this width.
pub fn Container.encoding(self, width: pcm.Width) -> IntegerEncoding {
  claim result.width == width, (result is :unsigned8) == (self is :wav and width == 1)

  if self is :wav and width == 1 { :unsigned8 } else { pcm.signed(width) }
}

// `number` counts from 1, in the album's order. The fades' lengths are in frames.
pub data Track {
  number: Size,
  container: Container = :raw,
  format: Format,
  frames: Size,
  fade_in: Size = 0,
  fade_out: Size = 0,
} where fade_in <= frames, fade_out <= frames

// The frames from `start` up to, but not including, `end`.
pub data Span { start: Size, end: Size } where start <= end

pub fn Span.size(self) -> Size { @end - @start }

pub fn Span.overlap(self, other: Span) -> Span? {
  start = max(@start, other.start)
  end = min(@end, other.end)
  if start < end { Span { start, end } } else { none }
}

// Cuts this span into pieces of `frames` frames, the last of which may be shorter. An empty span is
// one empty piece.
pub fn Span.pieces(self, frames: Int) -> List<Span> {
  require frames > 0
  claim result.size > 0, result[0].start == @start, result[result.size - 1].end == @end
  claim every i in 1..result.size { result[i].start == result[i - 1].end }
  claim every piece in result { @start <= piece.start and piece.end <= @end }
  claim result.size == 1 or every piece in result { piece.start < piece.end }

  List.filled_by(max(@size().ceil_div(frames), 1), index => {
    start = @start + index * frames
    Span { start, end: start + min(frames, @end - start) }
  })
}

pub spec fn is_in_order(spans: [Span]) -> Bool {
  every j in 0..spans.size {
    every i in 0..j { spans[i].end <= spans[j].start }
  }
}

pub spec fn has_frame(spans: [Span], frame: Int) -> Bool {
  any i in 0..spans.size { spans[i].start <= frame < spans[i].end }
}

pub spec fn is_clear_of(span: Span, holes: [Span]) -> Bool {
  every hole in holes { max(span.start, hole.start) >= min(span.end, hole.end) }
}

// Takes spans in the order of their starts, and joins those that touch or overlap.
pub fn joined(spans: [Span]) -> List<Span> {
  spec are_sorted = every j in 0..spans.size {
    every i in 0..j { spans[i].start <= spans[j].start }
  }

  claim is_in_order(result)
  claim every i in 1..result.size { result[i - 1].end < result[i].start }
  claim if are_sorted {
    every frame: Size { has_frame(result, frame) == has_frame(spans, frame) }
  }

  var all = List<Span>()
  for index, span in spans {
    invariant not are_sorted
      or all.is_empty()
      or (index > 0 and all[all.size - 1].start <= spans[index - 1].start)

    if edit all.last() is some(last) and span.start <= last.end {
      last.end = max(last.end, span.end)
    } else {
      all.push(span)
    }
  }

  all
}

// The parts of this span that are in none of `holes`, which are in order.
pub fn Span.without(self, holes: [Span]) -> List<Span> {
  proved require is_in_order(holes)
  claim every part in result { is_clear_of(part, holes) }
  claim is_in_order(result), every part in result { @start <= part.start < part.end <= @end }
  claim every frame: Size {
    has_frame(result, frame) == (@start <= frame < @end and not has_frame(holes, frame))
  }

  var parts = List<Span>(), start = @start
  for index, hole in holes {
    invariant @start <= start <= @end
    invariant every frame in @start..start { has_frame(parts, frame) or has_frame(holes, frame) }
    invariant every earlier in holes[..index] {
      earlier.overlap(self) is none or min(earlier.end, @end) <= start
    }

    cut = hole.overlap(self) else continue
    if start < cut.start { parts.push(Span { start, end: cut.start }) }
    start = max(start, cut.end)
  }

  if start < @end { parts.push(Span { start, end: @end }) }
  parts
}

// `stored` is a track's samples as its file stores them, without a WAV's head or tail.
pub spec fn Track.has_size_of(self, stored: [u8]) -> Bool {
  stored.size == @frames * @format.frame_bytes()
}

pub fn Track.finished_encoding(self, depth: Depth) -> IntegerEncoding {
  @container.encoding(pcm.width_for(depth))
}

pub fn Track.whole(self) -> Span { Span { start: 0, end: @frames } }

// Where the words of `part` start and end, among those of `tile`.
pub fn Track.word_range(self, part: Span, tile: Span) -> (Size, Size) {
  require tile.start <= part.start, part.end <= tile.end

  ((part.start - tile.start) * @format.channels, (part.end - tile.start) * @format.channels)
}

// Passes a block to `handle` a tile of whole frames at a time, as the tile's first frame, its end
// and its samples.
pub inline fn Track.each_tile<E>(
  self,
  block: [u8],
  first_frame: Size,
  handle: fn(Int, Int, [u8]) fails E,
) {
  require block.size % @format.frame_bytes() == 0

  encoding = @format.encoding
  frames = block.size / @format.frame_bytes()
  frames_per_tile = pcm.tile_size / @format.channels
  var start: Int = first_frame
  while start < first_frame + frames {
    invariant first_frame <= start <= first_frame + frames

    end = min(start + frames_per_tile, first_frame + frames)
    from = (start - first_frame) * @format.channels
    to = (end - first_frame) * @format.channels
    handle(start, end, block[from * encoding.width..to * encoding.width])
    start = end
  }
}
