// What's known of a track before its samples are read: its format, its length and its fades.
part proofs/tracks

import ./pcm { Depth, Encoding, IntegerEncoding }
import ./spans { Span }

pub type Channels = Int where 1 <= it <= 255

// Frames a second, in the 32 bits that audio formats give them.
pub type Rate = Int where 1 <= it < 1 << 32

// How samples are laid out. A frame holds one sample of each channel.
pub data Format { encoding: Encoding, channels: Channels, rate: Rate }

pub fn Format.frame_bytes(self) -> Size { @encoding.width * @channels }

// The kind of file that a track comes in, and is finished in. A raw track has no header.
pub type Container = raw | wav

// How a container stores samples of this width.
pub fn Container.encoding(self, width: pcm.Width) -> IntegerEncoding {
  claim result.width == width, (result is :unsigned8) == (self is :wav and width == 1)

  if self is :wav and width == 1 { :unsigned8 } else { pcm.signed(width) }
}

// `number` counts from 1, in the album's order. The fades' lengths are in frames.
pub data Track {
  number: Size,
  container: Container = :raw,
  format: Format,
  frames: Size,
  fade_in: Size = 0,
  fade_out: Size = 0,
} where fade_in <= frames, fade_out <= frames

// `stored` is a track's samples as its file stores them, without a WAV's head or tail.
pub spec fn Track.has_size_of(self, stored: [u8]) -> Bool {
  stored.size == @frames * @format.frame_bytes()
}

pub fn Track.finished_encoding(self, depth: Depth) -> IntegerEncoding {
  @container.encoding(pcm.width_for(depth))
}

pub fn Track.whole(self) -> Span { Span { start: 0, end: @frames } }

// Where the words of `part` start and end, among those of `tile`.
pub fn Track.word_range(self, part: Span, tile: Span) -> (Size, Size) {
  require tile.start <= part.start, part.end <= tile.end

  ((part.start - tile.start) * @format.channels, (part.end - tile.start) * @format.channels)
}

// Passes a block to `handle` a tile of whole frames at a time, as the tile's first frame, its end
// and its samples.
pub inline fn Track.each_tile<E>(
  self,
  block: [u8],
  first_frame: Size,
  handle: fn(Int, Int, [u8]) fails E,
) {
  require block.size % @format.frame_bytes() == 0

  encoding = @format.encoding
  frames = block.size / @format.frame_bytes()
  frames_per_tile = pcm.tile_size / @format.channels
  var start: Int = first_frame
  while start < first_frame + frames {
    invariant first_frame <= start <= first_frame + frames

    end = min(start + frames_per_tile, first_frame + frames)
    from = (start - first_frame) * @format.channels
    to = (end - first_frame) * @format.channels
    handle(start, end, block[from * encoding.width..to * encoding.width])
    start = end
  }
}
