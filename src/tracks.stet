// What the musician says about a track, before any of it has been read.
import ./pcm

pub type Channels = Int where 1 <= it <= 255

// How samples are laid out. A frame holds one sample of each channel.
pub data Format { width: pcm.Width, channels: Channels }

pub fn Format.frame_bytes(self) -> Size { @width * @channels }

// `number` counts from 1, in the album's order.
pub data Track { number: Size, format: Format, frames: Size }

// The frames from `start` up to, but not including, `end`.
pub data Span { start: Size, end: Size } where start <= end

pub fn Span.size(self) -> Size { @end - @start }

pub fn Span.overlap(self, other: Span) -> Span? {
  start = max(@start, other.start)
  end = min(@end, other.end)
  if start < end { Span { start, end } } else { none }
}

pub fn Track.whole(self) -> Span { Span { start: 0, end: @frames } }

// Passes a block to `handle` as words, a tile of whole frames at a time.
pub inline fn Track.each_tile<E>(
  self,
  block: [u8],
  first_frame: Size,
  handle: fn(Span, edit [i32]) fails E,
) {
  require block.size % @format.frame_bytes() == 0

  frames_per_tile = pcm.tile_size / @format.channels
  var scratch = [i32(0); pcm.tile_size], start = first_frame
  for bytes in block.chunks(frames_per_tile * @format.frame_bytes()) {
    samples = bytes.size / @format.width
    tile = Span { start, end: start + samples / @format.channels }
    pcm.unpack(bytes, @format.width, edit scratch[..samples])
    handle(tile, edit scratch[..samples])
    start = tile.end
  }
}
