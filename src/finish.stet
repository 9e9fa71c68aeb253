// The second pass over a track, which carries out its plan.
import ./dither { Residue }
import ./fades
import ./noise
import ./pcm
import ./plans { Plan }
import ./tracks { Span }

// `size` is the number of bytes that were written.
pub data Finished { size: Size, residue: Residue }

fn dither_tile(plan: Plan, seed: u64, tile: Span, edit words: [i32]) -> Residue {
  stream = noise.Stream { seed, track_number: plan.track.number }
  channels = plan.track.format.channels
  var residue = Residue {}
  for span in plan.dithered[plan.dithered.partition_point(span => span.end <= tile.start)..] {
    part = span.overlap(tile) else break
    (from, to) = plan.track.word_range(part, tile)
    left = dither.apply(edit words[from..to], part.start * channels, stream, plan.gain, plan.depth)
    residue = residue.merged(left)
  }

  residue
}

// Finishes the frames in `block`, into the start of `bytes`. They don't depend on any others, so
// blocks can be of any size, and be finished in any order.
pub fn finish_block(
  plan: Plan,
  seed: u64,
  block: [u8],
  first_frame: Size,
  edit bytes: [u8],
) -> Finished {
  require block.size % plan.track.format.frame_bytes() == 0
  require bytes.size >= block.size / plan.track.format.width * pcm.width_for(plan.depth)

  // There's one finished sample for each raw one.
  claim if succeeds {
    result.size == block.size / plan.track.format.width * pcm.width_for(plan.depth)
  }

  width = pcm.width_for(plan.depth)
  edit finished = bytes[..block.size / plan.track.format.width * width]
  var residue = Residue {}, at: Size = 0
  plan.track.each_tile(block, first_frame, (start, end, edit words) => {
    tile = Span { start, end }
    fades.apply(plan.track, tile, edit words)
    residue = residue.merged(dither_tile(plan, seed, tile, edit words))
    pcm.pack(words, width, edit finished[at..at + words.size * width])
    at += words.size * width
  })

  Finished { size: finished.size, residue }
}
