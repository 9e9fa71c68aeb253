// The second pass over a track, which carries out its plan.
part proofs/finish

import ./dither { Residue }
import ./fades
import ./gains
import ./level { Factor }
import ./model
import ./noise
import ./pcm { WideWord }
import ./plans { Plan }
import ./spans { Span }
import ./tracks { Track }

// `size` is the number of bytes that were written.
pub data Finished { size: Size, residue: Residue }

// `block` has the frames of `stored` from `first_frame` on, and the plan is right for `stored`.
pub spec fn is_block_of(plan: Plan, stored: [u8], block: [u8], first_frame: Int) -> Bool {
  plan.is_right_for(stored)
    and appears_at(stored, block, first_frame * plan.track.format.frame_bytes())
}

// `bytes` are those of the model's finished track, from `first_frame` on.
pub spec fn are_finished(plan: Plan, stored: [u8], bytes: [u8], first_frame: Int) -> Bool {
  opaque

  encoding = plan.finished_encoding()
  position = first_frame * plan.track.format.channels
  every i in 0..bytes.size / encoding.width {
    model.word(bytes, encoding, i)
      == model.finished_word(plan.track, stored, plan.gain, plan.depth, plan.seed, position + i)
  }
}

spec fn model_errors(plan: Plan, stored: [u8], start: Int, end: Int) -> [Int?] {
  (from, to) = (start * plan.track.format.channels, end * plan.track.format.channels)
  model.errors(plan.track, stored, plan.gain, plan.depth, plan.seed, from, to)
}

// The model's errors in the dithered samples of these frames.
pub spec fn errors_in(plan: Plan, stored: [u8], start: Int, end: Int) -> [Int] {
  model.present(model_errors(plan, stored, start, end))
}

// `gain` is what the words still need of the plan's.
fn dither_tile(plan: Plan, gain: Factor, tile: Span, edit words: [i32]) -> Residue {
  proved require words.size == tile.size() * plan.track.format.channels
  claim if succeeds { words == planned(plan, gain, old words, tile.start) }
  claim if succeeds {
    result.measures(model.present(planned_errors(plan, gain, old words, tile.start)))
  }

  claim if has_headroom(plan, gain, old words, tile.start) { succeeds }

  stream = noise.Stream { seed: plan.seed, track_number: plan.track.number }
  channels = plan.track.format.channels
  var residue = Residue {}
  first = plan.dithered.partition_point(span => span.end <= tile.start)
  spec wanted = planned(plan, gain, words, tile.start)
  spec errors = planned_errors(plan, gain, words, tile.start)
  spec var done = 0
  for index in first..plan.dithered.size {
    invariant residue.measures(model.present(errors[..done]))
    invariant words[..done] == wanted[..done], words[done..] == (old words)[done..]
    invariant every i in done..words.size {
      not spans.has_frame(plan.dithered[..index], tile.start + i / channels)
    }

    part = plan.dithered[index].overlap(tile) else break
    (from, to) = plan.track.word_range(part, tile)

    prove done <= from
    prove every i in done..from {
      not spans.has_frame(plan.dithered, tile.start + i / channels)
    }

    prove every i in from..to { spans.has_frame(plan.dithered, tile.start + i / channels) }

    left = dither.apply(edit words[from..to], part.start * channels, stream, gain, plan.depth)
    spec these =
      dither.errors((old words)[from..to], part.start * channels, stream, gain, plan.depth)
    proof model.all_are_present(errors[from..to], these)
    proof skips_none(errors, done, from)
    spec before = residue
    residue = residue.merged(left)
    proof measures_more(residue, before, left, errors, from, to)
    spec done = to
  }

  proof skips_none(errors, done, errors.size)
  residue
}

// Floating point only fits in words once it has had its fades and the gain.
fn scale_floats(plan: Plan, tile: Span, samples: [u8], edit words: [i32]) {
  proved require plan.track.format.encoding is :float32
  spec levels = model.levels(plan.track, samples, tile.start)
  claim if succeeds { are_scaled(words, levels, plan.gain) }
  claim if every word in levels { not model.is_over(model.times(word, plan.gain)) } { succeeds }

  var scratch = [WideWord(0); pcm.tile_size]
  edit wide = scratch[..words.size]
  pcm.unpack_floats(samples, edit wide)
  fades.apply(plan.track, tile, edit wide)
  if not level.scale_to_fit(wide, plan.gain, edit words) { fail dither.NoHeadroom {} }
}

// Fills `words` with a tile's finished samples.
fn finish_tile(plan: Plan, tile: Span, samples: [u8], edit words: [i32]) -> Residue {
  proved require words.size == tile.size() * plan.track.format.channels
  spec levels = model.levels(plan.track, samples, tile.start)
  claim if succeeds and rest_is_exact(plan, levels, tile.start) {
    words == planned(plan, plan.gain, levels, tile.start)
  }

  claim if succeeds {
    result.measures(model.present(planned_errors(plan, plan.gain, levels, tile.start)))
  }

  claim if has_headroom(plan, plan.gain, levels, tile.start)
      and rest_is_exact(plan, levels, tile.start) {
    succeeds
  }

  encoding = plan.track.format.encoding
  if encoding is :float32 {
    scale_floats(plan, tile, samples, edit words)
    proof gain_may_come_first(plan, levels, words, tile.start)
    return dither_tile(plan, level.unity, tile, edit words)
  }

  pcm.unpack(samples, encoding, edit words)
  fades.apply(plan.track, tile, edit words)
  prove words == levels
  dither_tile(plan, plan.gain, tile, edit words)
}

inline fn finish_tiles(plan: Plan, block: [u8], first_frame: Size, edit bytes: [u8]) -> Residue {
  require block.size % plan.track.format.frame_bytes() == 0
  proved require bytes.size
    == block.size / plan.track.format.encoding.width * pcm.width_for(plan.depth)
  spec levels = model.levels(plan.track, block, first_frame)
  spec is_exact = rest_is_exact(plan, levels, first_frame)
  claim if succeeds and is_exact {
    model.are_packed(bytes, plan.finished_encoding(), planned(plan, plan.gain, levels, first_frame))
  }

  claim if succeeds {
    result.measures(model.present(planned_errors(plan, plan.gain, levels, first_frame)))
  }

  claim if has_headroom(plan, plan.gain, levels, first_frame) and is_exact { succeeds }

  encoding = plan.finished_encoding()
  width = encoding.width
  channels = plan.track.format.channels
  spec wanted = planned(plan, plan.gain, levels, first_frame)
  spec errors = planned_errors(plan, plan.gain, levels, first_frame)
  prove levels.size == block.size / plan.track.format.frame_bytes() * channels
  var residue = Residue {}, scratch = [i32(0); pcm.tile_size]
  plan.track.each_tile(block, first_frame, (start, end, samples) => {
    invariant not is_exact
      or model.are_packed(
        bytes[..(start - first_frame) * channels * width],
        encoding,
        wanted[..(start - first_frame) * channels],
      )

    tile = Span { start, end }
    from = (start - first_frame) * channels
    to = (end - first_frame) * channels
    edit words = scratch[..to - from]
    proof model.levels_of_slice(plan.track, block, first_frame, start, from, to)
    proof plan_of_slice(plan, levels, first_frame, start, from, to)
    left = finish_tile(plan, tile, samples, edit words)
    spec before = residue
    residue = residue.merged(left)
    proof measures_more(residue, before, left, errors, from, to)
    spec packed = bytes[..from * width]
    pcm.pack(words, encoding, edit bytes[from * width..to * width])
    proof if is_exact {
      model.packed_join(packed, bytes[from * width..to * width], encoding, wanted[..from], words)
    }
  })

  residue
}

// Finishes the frames in `block`, into the start of `bytes`. They don't depend on any others, so
// blocks can be of any size, and be finished in any order.
pub fn finish_block(plan: Plan, block: [u8], first_frame: Size, edit bytes: [u8]) -> Finished {
  require block.size % plan.track.format.frame_bytes() == 0
  require bytes.size >= block.size / plan.track.format.encoding.width * pcm.width_for(plan.depth)

  // There's one finished sample for each stored one.
  claim if succeeds {
    result.size == block.size / plan.track.format.encoding.width * pcm.width_for(plan.depth)
  }

  // Each of them is the model's, whatever was in `bytes` before, and the rest is left alone.
  claim every stored: List<u8> {
    if succeeds and is_block_of(plan, stored, block, first_frame) {
      are_finished(plan, stored, bytes[..result.size], first_frame)
        and result.residue.measures(
          errors_in(
            plan,
            stored,
            first_frame,
            first_frame + block.size / plan.track.format.frame_bytes(),
          )
        )
    }
  }

  claim if succeeds { bytes[result.size..] == (old bytes)[result.size..] }

  // The check for headroom can only fail if the track has changed since the gain was chosen.
  claim every stored: List<u8> {
    if is_block_of(plan, stored, block, first_frame)
        and not model.could_clip(plan.track, stored, plan.gain, plan.depth) {
      succeeds
    }
  }

  width = pcm.width_for(plan.depth)
  size = block.size / plan.track.format.encoding.width * width
  spec levels = model.levels(plan.track, block, first_frame)
  prove every stored: List<u8> {
    if is_block_of(plan, stored, block, first_frame)
        and not model.could_clip(plan.track, stored, plan.gain, plan.depth) {
      has_headroom(plan, plan.gain, levels, first_frame)
    }
  } by {
    block_has_headroom(plan, stored, block, first_frame)
  }

  prove every stored: List<u8> {
    if is_block_of(plan, stored, block, first_frame) { rest_is_exact(plan, levels, first_frame) }
  } by {
    rest_of_block_is_exact(plan, stored, block, first_frame)
  }

  residue = finish_tiles(plan, block, first_frame, edit bytes[..size])
  prove every stored: List<u8> {
    if is_block_of(plan, stored, block, first_frame) {
      are_finished(plan, stored, bytes[..size], first_frame)
        and residue.measures(
          errors_in(
            plan,
            stored,
            first_frame,
            first_frame + block.size / plan.track.format.frame_bytes(),
          )
        )
    }
  } by {
    planned_is_finished(plan, stored, block, first_frame, bytes[..size])
    planned_errors_are_models(plan, stored, block, first_frame)
  }

  Finished { size, residue }
}
