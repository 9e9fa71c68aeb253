// The terms and lemmas that tie the second pass to the model.
part of finish

spec fn planned_word(plan: Plan, gain: Factor, faded: Int, first_frame: Int, i: Int) -> Int {
  channels = plan.track.format.channels
  if not spans.has_frame(plan.dithered, first_frame + i / channels) { return faded }
  draws = model.draws(plan.seed, plan.track.number, first_frame * channels + i)
  model.dithered(model.times(faded, gain), draws, plan.depth)
}

// What the plan makes of the faded words that start at `first_frame`.
spec fn planned(plan: Plan, gain: Factor, levels: [Int], first_frame: Int) -> [Int] {
  opaque

  claim result.size == levels.size
  claim every i in 0..levels.size {
    result[i] == planned_word(plan, gain, levels[i], first_frame, i)
  }

  range_list(0, levels.size).map(i => planned_word(plan, gain, levels[i], first_frame, i))
}

spec fn planned_error(plan: Plan, gain: Factor, faded: Int, first_frame: Int, i: Int) -> Int? {
  channels = plan.track.format.channels
  if not spans.has_frame(plan.dithered, first_frame + i / channels) { return none }
  draws = model.draws(plan.seed, plan.track.number, first_frame * channels + i)
  model.error(model.times(faded, gain), draws, plan.depth)
}

spec fn planned_errors(plan: Plan, gain: Factor, levels: [Int], first_frame: Int) -> [Int?] {
  opaque

  claim result.size == levels.size
  claim every i in 0..levels.size {
    result[i] == planned_error(plan, gain, levels[i], first_frame, i)
  }

  range_list(0, levels.size).map(i => planned_error(plan, gain, levels[i], first_frame, i))
}

proof fn skips_none(errors: [Int?], from: Int, to: Int) {
  require 0 <= from <= to <= errors.size, every i in from..to { errors[i] is none }
  claim model.present(errors[..to]) == model.present(errors[..from])
}

proof fn measures_more(
  all: Residue,
  before: Residue,
  next: Residue,
  errors: [Int?],
  from: Int,
  to: Int,
) {
  require 0 <= from <= to <= errors.size, all.joins(before, next)
  require before.measures(model.present(errors[..from])),
    next.measures(model.present(errors[from..to]))
  claim all.measures(model.present(errors[..to]))
}

spec fn has_headroom(plan: Plan, gain: Factor, levels: [Int], first_frame: Int) -> Bool {
  every i in 0..levels.size {
    if spans.has_frame(plan.dithered, first_frame + i / plan.track.format.channels) {
      level.is_safe(model.times(levels[i], gain), plan.depth)
    }
  }
}

// The words that get no dither are within full scale, and the gain wouldn't change them.
spec fn rest_is_exact(plan: Plan, levels: [Int], first_frame: Int) -> Bool {
  every i in 0..levels.size {
    spans.has_frame(plan.dithered, first_frame + i / plan.track.format.channels)
      or (model.times(levels[i], plan.gain) == levels[i] and not model.is_over(levels[i]))
  }
}

spec fn are_scaled(scaled: [Int], levels: [Int], gain: Factor) -> Bool {
  scaled.size == levels.size
    and every i in 0..levels.size { scaled[i] == model.times(levels[i], gain) }
}

// It makes no difference if a whole tile gets the gain, and is then dithered at unity.
proof fn gain_may_come_first(plan: Plan, levels: [Int], scaled: [Int], first_frame: Int) {
  require are_scaled(scaled, levels, plan.gain)
  claim if rest_is_exact(plan, levels, first_frame) {
    planned(plan, level.unity, scaled, first_frame) == planned(plan, plan.gain, levels, first_frame)
  }

  claim planned_errors(plan, level.unity, scaled, first_frame)
    == planned_errors(plan, plan.gain, levels, first_frame)
  claim has_headroom(plan, level.unity, scaled, first_frame)
    == has_headroom(plan, plan.gain, levels, first_frame)
}

proof fn plan_of_slice(
  plan: Plan,
  levels: [Int],
  first_frame: Int,
  start: Int,
  from: Int,
  to: Int,
) {
  spec channels = plan.track.format.channels

  require 0 <= from <= to <= levels.size, from == (start - first_frame) * channels

  claim planned(plan, plan.gain, levels[from..to], start)
    == planned(plan, plan.gain, levels, first_frame)[from..to]
  claim planned_errors(plan, plan.gain, levels[from..to], start)
    == planned_errors(plan, plan.gain, levels, first_frame)[from..to]
  claim if has_headroom(plan, plan.gain, levels, first_frame) {
    has_headroom(plan, plan.gain, levels[from..to], start)
  }

  claim if rest_is_exact(plan, levels, first_frame) { rest_is_exact(plan, levels[from..to], start) }

  prove every i in 0..to - from { first_frame + (from + i) / channels == start + i / channels }
}

// Where a block's words lie in their track.
proof fn block_is_in_track(track: Track, stored: [u8], block: [u8], first_frame: Int) {
  spec (encoding, channels) = (track.format.encoding, track.format.channels)
  spec width = encoding.width
  spec position = first_frame * channels

  require track.has_size_of(stored),
    0 <= first_frame,
    appears_at(stored, block, first_frame * track.format.frame_bytes())

  claim 0 <= position, position + block.size / width <= stored.size / width
  claim every i in 0..block.size / width {
    (position + i) / channels == first_frame + i / channels < track.frames
      and model.word(block, encoding, i) == model.word(stored, encoding, position + i)
  }
}

proof fn block_has_headroom(plan: Plan, stored: [u8], block: [u8], first_frame: Size) {
  require is_block_of(plan, stored, block, first_frame),
    not model.could_clip(plan.track, stored, plan.gain, plan.depth)
  claim has_headroom(plan, plan.gain, model.levels(plan.track, block, first_frame), first_frame)

  spec levels = model.levels(plan.track, block, first_frame)
  block_is_in_track(plan.track, stored, block, first_frame)
  prove every i in 0..levels.size {
    if spans.has_frame(plan.dithered, first_frame + i / plan.track.format.channels) {
      level.is_safe(model.times(levels[i], plan.gain), plan.depth)
    }
  } by {
    gains.safe_is_not_too_loud(model.times(levels[i], plan.gain), plan.depth)
  }
}

proof fn rest_of_block_is_exact(plan: Plan, stored: [u8], block: [u8], first_frame: Size) {
  spec levels = model.levels(plan.track, block, first_frame)

  require is_block_of(plan, stored, block, first_frame)

  claim rest_is_exact(plan, levels, first_frame)

  spec channels = plan.track.format.channels
  block_is_in_track(plan.track, stored, block, first_frame)
  prove every i in 0..levels.size {
    spans.has_frame(plan.dithered, first_frame + i / channels)
      or (model.times(levels[i], plan.gain) == levels[i] and not model.is_over(levels[i]))
  } by {
    model.undithered_word_is_exact(
      plan.track,
      stored,
      plan.gain,
      plan.depth,
      first_frame * channels + i,
    )
  }
}

proof fn planned_is_finished(
  plan: Plan,
  stored: [u8],
  block: [u8],
  first_frame: Size,
  bytes: [u8],
) {
  spec encoding = plan.finished_encoding()
  spec wanted = planned(plan, plan.gain, model.levels(plan.track, block, first_frame), first_frame)

  require is_block_of(plan, stored, block, first_frame), model.are_packed(bytes, encoding, wanted)

  claim are_finished(plan, stored, bytes, first_frame)

  spec position = first_frame * plan.track.format.channels
  block_is_in_track(plan.track, stored, block, first_frame)
  prove every i in 0..wanted.size {
    model.word(bytes, encoding, i)
      == model.finished_word(plan.track, stored, plan.gain, plan.depth, plan.seed, position + i)
  } by {
    model.undithered_word_is_exact(plan.track, stored, plan.gain, plan.depth, position + i)
    prove wanted[i]
      == model.finished_word(plan.track, stored, plan.gain, plan.depth, plan.seed, position + i)
    model.packing_keeps_steps(wanted[i], plan.depth)
  }
}

proof fn planned_errors_are_models(plan: Plan, stored: [u8], block: [u8], first_frame: Size) {
  spec format = plan.track.format
  spec end = first_frame + block.size / format.frame_bytes()
  spec levels = model.levels(plan.track, block, first_frame)

  require is_block_of(plan, stored, block, first_frame), block.size % format.frame_bytes() == 0

  claim planned_errors(plan, plan.gain, levels, first_frame)
    == model_errors(plan, stored, first_frame, end)

  block_is_in_track(plan.track, stored, block, first_frame)
}

pub spec fn is_done(
  plan: Plan,
  stored: [u8],
  bytes: [u8],
  residue: Residue,
  start: Int,
  end: Int,
) -> Bool {
  are_finished(plan, stored, bytes, start) and residue.measures(errors_in(plan, stored, start, end))
}

pub proof fn nothing_is_done(plan: Plan, stored: [u8], start: Int) {
  claim is_done(plan, stored, [], Residue {}, start, start)
}

pub proof fn bytes_join(plan: Plan, stored: [u8], a: [u8], b: [u8], start: Int, middle: Int) {
  spec encoding = plan.finished_encoding()
  spec width = encoding.width

  require a.size == (middle - start) * (width * plan.track.format.channels)
  require are_finished(plan, stored, a, start), are_finished(plan, stored, b, middle)

  claim are_finished(plan, stored, a + b, start)

  spec position = start * plan.track.format.channels
  spec count = (middle - start) * plan.track.format.channels

  prove every i in 0..count + b.size / width {
    model.word(a + b, encoding, i)
      == model.finished_word(plan.track, stored, plan.gain, plan.depth, plan.seed, position + i)
  }
}

pub proof fn residues_join(
  plan: Plan,
  stored: [u8],
  all: Residue,
  a: Residue,
  b: Residue,
  start: Int,
  middle: Int,
  end: Int,
) {
  require start <= middle <= end, all.joins(a, b)
  require a.measures(errors_in(plan, stored, start, middle)),
    b.measures(errors_in(plan, stored, middle, end))
  claim all.measures(errors_in(plan, stored, start, end))

  spec first = model_errors(plan, stored, start, middle)
  spec next = model_errors(plan, stored, middle, end)
  prove model_errors(plan, stored, start, end) == first + next
}
